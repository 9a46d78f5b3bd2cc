// The cells at every zoom, and how a change reaches one of them at each.
//
// A home that's alone in a cell is alone at every deeper zoom, where its cells would all be the
// same. So only the first is stored, and it stands for the rest. In other words, the table has the
// cells at zoom 0, and the occupied quarters of each crowded cell.

part proofs/pyramid

import ./cell { Cell, Listing, Totals, never_splits, totals_of }
import ./grid {
  CellKey, Zoom, ancestor, ancestors_are_parents, ancestors_compose, are_siblings, contains,
  deepest_zoom, level, levels_are_zooms, outer_key, outer_keys_are_ancestors, where_paths_part,
  zoom_of, zooms_to_meet,
}
import ./hash { Hash }
import ./homes {
  Homes, a_home_is_added, a_home_is_taken_away, a_lone_home_stands_for_the_rest,
  an_inner_cell_has_no_more,
}
import ./locate { last_key_of }
import ./rosters { Rosters }
import ./tile { Tile, TileKey, has_spot, siblings_of, spot_bit, spot_of, tile_below, tile_of }
import ./tile_table { TileTable, tiles_describe_cells }

// The zooms before this one have too few tiles to leave the cache.
const first_zoom_to_prefetch = 8

pub type Pyramid {
  pub readonly max_zoom: Zoom,
  pub readonly cells: TileTable,
  pub readonly rosters: Rosters,

  // The occupied cells over all zooms, including those that another stands for.
  pub readonly cell_count: Size,

  // The homes that the cells have been told of.
  pub readonly homes: ProofOnly<Homes>,
}

// The table has just the cells that it should, and each has the totals of the homes inside it.
pub spec fn Pyramid.is_valid(self) -> Bool {
  opaque

  claim if result { @homes.max_zoom == @max_zoom and @cells.is_valid() }

  @homes.max_zoom == @max_zoom and is_right(@cells, @homes)
}

spec fn is_right(cells: TileTable, homes: Homes) -> Bool {
  cells.is_valid() and every key: CellKey { shows(cells, key, expected(homes, key)) }
}

// What the table should have for a key.
spec fn expected(homes: Homes, key: CellKey) -> Totals? {
  opaque

  claim result is none or (result == homes.totals(key) and homes.count(key) > 0)

  if homes.count(key) > 0 and (level(key) == 0 or homes.count(key / 4) > 1) {
    homes.totals(key)
  } else {
    none
  }
}

// Where a change's cells are. It goes through crowded cells from zoom 0, and ends at an empty cell,
// at a lone home's, or beyond max_zoom.
pub type Route {
  places: [u32; deepest_zoom + 1] = [0; deepest_zoom + 1],
  end_zoom: Int where 0 <= it <= deepest_zoom + 1 = 0,
  end_tile: Tile = Tile {},
}

pub fn Route.new() -> Route { Route {} }

// Whether the route is still the one for this home.
pub spec fn Route.fits(self, cells: TileTable, last_key: CellKey) -> Bool {
  opaque

  claim if result { @end_zoom <= level(last_key) + 1 }

  end_key = ancestor(last_key, @end_zoom)
  @end_zoom <= level(last_key) + 1
    and (every zoom in 0..@end_zoom {
      is_crowded_at(cells, ancestor(last_key, zoom), @places[zoom])
    })
    and (@end_zoom > level(last_key)
      or (@end_tile == cells.tile_at(tile_of(end_key))
        and not has_spot(@end_tile.crowded, spot_of(end_key))))
}

spec fn is_crowded_at(cells: TileTable, key: CellKey, place: Int) -> Bool {
  has_spot(cells.tile_at(tile_of(key)).crowded, spot_of(key)) and cells.place_of(key) == place
}

pub spec fn is_tile_shared(a_last_key: CellKey, b_last_key: CellKey, zoom: Zoom) -> Bool {
  tile_of(ancestor(a_last_key, zoom)) == tile_of(ancestor(b_last_key, zoom))
}

// After a change, a route still fits unless it shares the change's tile at the zoom that's given.
pub spec fn keeps_routes(
  now: TileTable,
  earlier: TileTable,
  last_key: CellKey,
  changed_zoom: Zoom?,
) -> Bool {
  every other: CellKey, route: Route {
    if route.fits(earlier, other) and level(other) == level(last_key) {
      route.fits(now, other)
        or (changed_zoom is some(zoom) and is_tile_shared(other, last_key, zoom))
    }
  }
}

pub fn Pyramid.new(max_zoom: Zoom, hash: Hash) -> Pyramid {
  claim result.is_valid() and result.max_zoom == max_zoom and result.homes.listings.is_empty()

  Pyramid {
    max_zoom,
    cells: TileTable.new(hash),
    rosters: Rosters.new(hash),
    cell_count: 0,
    homes: proof_only(Homes { max_zoom }),
  }
}

// Starts to fetch the tiles that `trace` will read.
pub inline fn Pyramid.prefetch_tiles(self, last_key: CellKey) {
  for zoom in first_zoom_to_prefetch..=@max_zoom {
    @cells.prefetch_tile(tile_of(@key_at(last_key, zoom)))
  }
}

pub inline fn Pyramid.share_a_tile(
  self,
  a_last_key: CellKey,
  b_last_key: CellKey,
  zoom: Zoom,
) -> Bool {
  claim if level(a_last_key) == @max_zoom and level(b_last_key) == @max_zoom {
    result == is_tile_shared(a_last_key, b_last_key, zoom)
  }

  tile_of(@key_at(a_last_key, zoom)) == tile_of(@key_at(b_last_key, zoom))
}

// The last key is that of the home's cell at max_zoom. This also starts to fetch the cells that the
// change will touch.
pub inline fn Pyramid.trace(self, last_key: CellKey, edit route: Route) {
  claim if @is_valid() and level(last_key) == @max_zoom { route.fits(@cells, last_key) }

  for zoom in 0..@max_zoom + 1 {
    // The route has the place of each crowded cell so far.
    invariant if @is_valid() and level(last_key) == @max_zoom {
      every done in 0..zoom {
        is_crowded_at(@cells, ancestor(last_key, done), route.places[done])
      }
    }

    key = @key_at(last_key, zoom)
    tile = @cells.tile(tile_of(key))
    if not tile.is_crowded(key) {
      @prefetch_end(key, tile)
      (route.end_zoom, route.end_tile) = (zoom, tile)
      return
    }

    place = tile.place_of(spot_of(key))
    @cells.prefetch_cell(place)
    route.places[zoom] = u32(place)
  }

  route.end_zoom = @max_zoom + 1
}

// A change at the end of its route moves the tile's run. With a second home, it also needs cells in
// the tile below, which is already there if a sibling is crowded.
inline fn Pyramid.prefetch_end(self, key: CellKey, tile: Tile) {
  @cells.prefetch_run(tile)
  @cells.prefetch_tile_to_edit(tile_of(key))
  @cells.prefetch_tile_to_edit(tile_below(key))
  if tile.has(key) & (tile.crowded & siblings_of(key) != 0) {
    @cells.prefetch_run(@cells.tile(tile_below(key)))
  }
}

// Returns the first zoom at which it changed a tile, if it did, since any route through that tile
// is then out of date.
pub inline fn Pyramid.add(edit self, listing: Listing, last_key: CellKey, route: Route) -> Zoom? {
  proved require @is_valid() and last_key == @homes.key_of(listing) and route.fits(@cells, last_key)
  claim @is_valid() and identical(@homes, (old @homes).plus(listing))
  claim keeps_routes(@cells, old @cells, last_key, result)

  spec (earlier, fewer, more) = (@cells, @homes, @homes.plus(listing))
  proof {
    a_route_ends_with_the_crowds(self, route, last_key)
    a_home_is_added(fewer, listing)
  }

  @homes = proof_only(more)
  @add_to_crowds(proof_only(fewer), listing, last_key, route)
  if route.end_zoom > @max_zoom {
    proof a_flat_changes_only_crowds(@cells, more, fewer, listing, true)
    @rosters.add(last_key, listing.number)
    return none
  }

  proof the_end_of_a_route(@cells, fewer, more, route, last_key)
  if route.end_tile.has(@key_at(last_key, route.end_zoom)) {
    @add_second_home(proof_only(fewer), listing, last_key, route)
  } else {
    @add_first_home(proof_only(fewer), listing, last_key, route)
  }

  @finish(proof_only(earlier), last_key, route.end_zoom)
}

// The result is as for `add`.
pub inline fn Pyramid.remove(
  edit self,
  listing: Listing,
  last_key: CellKey,
  route: Route,
) -> Zoom? {
  proved require @is_valid() and last_key == @homes.key_of(listing) and route.fits(@cells, last_key)
  proved require @homes.listings.has(listing)
  claim @is_valid() and identical(@homes, (old @homes).minus(listing))
  claim keeps_routes(@cells, old @cells, last_key, result)

  spec (earlier, more, fewer) = (@cells, @homes, @homes.minus(listing))
  proof {
    a_route_ends_with_the_crowds(self, route, last_key)
    a_home_is_taken_away(more, listing)
  }

  @homes = proof_only(fewer)
  still_crowded = @remove_from_crowds(proof_only(more), listing, last_key, route)
  proof routes_follow_tiles(@cells, earlier, last_key)
  if route.end_zoom > @max_zoom {
    @rosters.remove(last_key, listing.number)
    if still_crowded == route.end_zoom {
      proof a_flat_changes_only_crowds(@cells, more, fewer, listing, false)
      return none
    }
  }

  if still_crowded < route.end_zoom {
    @leave_one_home(proof_only(more), proof_only(listing), last_key, route, still_crowded)
  } else {
    @remove_only_home(proof_only(more), proof_only(listing), last_key, route)
  }

  @finish(proof_only(earlier), last_key, still_crowded)
}

// Ends a change that altered the tiles on its path from a zoom on. If the cells are packed again,
// every route is out of date, and they all share the tile at zoom 0.
inline fn Pyramid.finish(
  edit self,
  earlier: ProofOnly<TileTable>,
  last_key: CellKey,
  changed_zoom: Zoom,
) -> Zoom {
  proved require is_right(@cells, @homes) and changed_zoom <= level(last_key)
  proved require keeps_tiles_off_path(@cells, earlier, last_key, changed_zoom)
  claim is_right(@cells, @homes) and keeps_routes(@cells, earlier, last_key, result)

  zoom: Zoom = if @cells.tidy() { 0 } else { changed_zoom }
  proof other_routes_still_fit(@cells, earlier, last_key, zoom)
  zoom
}

inline fn Pyramid.key_at(self, last_key: CellKey, zoom: Zoom) -> CellKey {
  claim zoom <= @max_zoom
  claim if level(last_key) == @max_zoom {
    result == ancestor(last_key, zoom)
      and every first in 0..zoom + 1 { is_on_path(tile_of(result), last_key, first) }
  } by {
    outer_keys_are_ancestors(last_key, @max_zoom - zoom)
  }

  outer_key(last_key, @max_zoom - zoom)
}

inline fn Pyramid.add_to_crowds(
  edit self,
  fewer: ProofOnly<Homes>,
  listing: Listing,
  last_key: CellKey,
  route: Route,
) {
  proved require is_change(@homes, fewer, listing, last_key)
    and is_end(fewer, last_key, route.end_zoom)
  proved require is_right(@cells, fewer) and route.fits(@cells, last_key)
  claim is_changed_to(@cells, fewer, @homes, last_key, route.end_zoom)
    and @cells.keeps_tiles(old @cells)

  proof a_route_has_its_cells(@cells, route, last_key)
  for zoom, place in route.places[..route.end_zoom] {
    // The cells before this zoom count the new home, and the rest don't yet.
    invariant is_changed_to(@cells, fewer, @homes, last_key, zoom)

    spec key = ancestor(last_key, zoom)
    var cell = @cells.cell(place)
    cell.add(listing)
    @cells.set_cell(proof_only(key), place, cell)
  }
}

// Returns how many of the cells are still crowded.
inline fn Pyramid.remove_from_crowds(
  edit self,
  more: ProofOnly<Homes>,
  listing: Listing,
  last_key: CellKey,
  route: Route,
) -> Int {
  proved require is_change(more, @homes, listing, last_key)
    and is_end(more, last_key, route.end_zoom)
  proved require is_right(@cells, more) and route.fits(@cells, last_key)
  claim is_changed_to(@cells, more, @homes, last_key, route.end_zoom)
    and @cells.keeps_tiles(old @cells)
  claim result <= route.end_zoom and is_end(@homes, last_key, result)

  spec earlier = @cells
  proof a_route_has_its_cells(@cells, route, last_key)
  var still_crowded = 0
  for zoom, place in route.places[..route.end_zoom] {
    invariant is_changed_to(@cells, more, @homes, last_key, zoom) and @cells.keeps_tiles(earlier)
    invariant 0 <= still_crowded <= zoom and every done in 0..zoom {
      (@homes.count(ancestor(last_key, done)) > 1) == (done < still_crowded)
    }

    spec key = ancestor(last_key, zoom)
    proof crowds_are_stored(more, key)
    proof counts_fall_along_a_path(@homes, last_key, still_crowded, zoom)
    prove @cells.has(key) and @cells.place_of(key) == place and shows(@cells, key, more.totals(key))
    prove more.totals(key) == @homes.totals(key).plus(listing)
    var cell = @cells.cell(place)
    cell.remove(listing)
    @cells.set_cell(proof_only(key), place, cell)
    still_crowded += Int(cell.count > 1)
  }

  still_crowded
}

inline fn Pyramid.add_first_home(
  edit self,
  fewer: ProofOnly<Homes>,
  listing: Listing,
  last_key: CellKey,
  route: Route,
) {
  proved require is_change(@homes, fewer, listing, last_key) and @is_at_end(fewer, last_key, route)
  proved require fewer.count(ancestor(last_key, route.end_zoom)) == 0
  claim is_right(@cells, @homes)
    and keeps_tiles_off_path(@cells, old @cells, last_key, route.end_zoom)

  key = @key_at(last_key, route.end_zoom)
  if (route.end_tile.occupied & siblings_of(key)).count_ones() == 1 {
    @move_split(last_key, route, u8(route.end_zoom))
  }

  spec before = @cells
  @cells.insert(key, Cell.of(listing))
  proof an_only_home_has_one_cell(@cells, before, @homes, fewer, listing, route.end_zoom, true)
  @cell_count += @max_zoom + 1 - route.end_zoom
}

// The two homes now need cells of their own, down to the zoom at which they part.
inline fn Pyramid.add_second_home(
  edit self,
  fewer: ProofOnly<Homes>,
  listing: Listing,
  last_key: CellKey,
  route: Route,
) {
  proved require is_change(@homes, fewer, listing, last_key) and @is_at_end(fewer, last_key, route)
  proved require fewer.count(ancestor(last_key, route.end_zoom)) == 1
  claim is_right(@cells, @homes)
    and keeps_tiles_off_path(@cells, old @cells, last_key, route.end_zoom)

  spec before = @cells
  proof the_end_of_a_route(@cells, fewer, @homes, route, last_key)
  key = @key_at(last_key, route.end_zoom)
  place = route.end_tile.place_of(spot_of(key))
  var cell = @cells.cell(place)
  neighbor = cell.sums().only_listing()
  neighbor_key = last_key_of(neighbor.position, @max_zoom)
  zooms_apart = zooms_to_meet(last_key, neighbor_key)
  last_shared_zoom = @max_zoom - zooms_apart
  proof {
    where_paths_part(last_key, neighbor_key, @max_zoom)
    a_second_home(@homes, fewer, neighbor, listing, route.end_zoom, last_shared_zoom)
  }

  cell.add(listing)
  cell.splits_at = if zooms_apart == 0 { never_splits } else { u8(last_shared_zoom + 1) }
  @cells.set_cell(proof_only(key), place, cell)
  @cells.toggle_crowded(key)
  proof a_lone_cell_is_crowded(@cells, before, @homes, fewer, listing, route.end_zoom)
  @cell_count += zooms_apart

  @add_shared_cells(
    proof_only(neighbor),
    proof_only(listing),
    last_key,
    route.end_zoom,
    last_shared_zoom,
    cell,
  )
  if zooms_apart == 0 {
    @rosters.add(last_key, neighbor.number)
    @rosters.add(last_key, listing.number)
  } else {
    @add_pair(
      neighbor,
      neighbor_key,
      listing,
      last_key,
      proof_only(route.end_zoom),
      last_shared_zoom + 1,
    )
  }
}

inline fn Pyramid.add_shared_cells(
  edit self,
  neighbor: ProofOnly<Listing>,
  listing: ProofOnly<Listing>,
  last_key: CellKey,
  end_zoom: Int,
  last_shared_zoom: Int,
  cell: Cell,
) {
  proved require @homes.max_zoom == @max_zoom and last_key == @homes.key_of(listing)
  proved require needs_a_pair(@homes, neighbor, listing, end_zoom, last_shared_zoom)
  proved require cell.totals() == totals_of(neighbor).plus(listing)
    and is_built_to(@cells, @homes, last_key, end_zoom)
  claim is_built_to(@cells, @homes, last_key, last_shared_zoom)
    and keeps_tiles_off_path(@cells, old @cells, last_key, end_zoom)

  spec earlier = @cells
  for zoom in end_zoom + 1..last_shared_zoom + 1 {
    invariant is_built_to(@cells, @homes, last_key, zoom - 1)
      and keeps_tiles_off_path(@cells, earlier, last_key, end_zoom)

    proof the_quarters_at(last_key, zoom)
    @cells.insert(@key_at(last_key, zoom), cell)
  }
}

inline fn Pyramid.add_pair(
  edit self,
  neighbor: Listing,
  neighbor_key: CellKey,
  listing: Listing,
  last_key: CellKey,
  end_zoom: ProofOnly<Int>,
  zoom: Zoom,
) {
  proved require @homes.max_zoom == @max_zoom
    and last_key == @homes.key_of(listing)
    and neighbor_key == @homes.key_of(neighbor)
  proved require needs_a_pair(@homes, neighbor, listing, end_zoom, zoom - 1)
    and is_built_to(@cells, @homes, last_key, zoom - 1)
  claim is_right(@cells, @homes) and keeps_tiles_off_path(@cells, old @cells, last_key, end_zoom)

  (key, neighbors) = (@key_at(last_key, zoom), @key_at(neighbor_key, zoom))
  proof {
    the_quarters_at(last_key, zoom)
    ancestors_are_parents(last_key, zoom)
  }

  @cells.insert_pair(key, Cell.of(listing), neighbors, Cell.of(neighbor))
}

inline fn Pyramid.remove_only_home(
  edit self,
  more: ProofOnly<Homes>,
  listing: ProofOnly<Listing>,
  last_key: CellKey,
  route: Route,
) {
  proved require is_change(more, @homes, listing, last_key) and @is_at_end(more, last_key, route)
  proved require is_end(@homes, last_key, route.end_zoom)
  claim is_right(@cells, @homes)
    and keeps_tiles_off_path(@cells, old @cells, last_key, route.end_zoom)

  key = @key_at(last_key, route.end_zoom)
  others = route.end_tile.occupied & siblings_of(key) & ~spot_bit(key)
  if others.count_ones() == 1 {
    // Its parent now has just the other quarter's homes, and splits when they do.
    split_zoom = @cells.cell(route.end_tile.place_of(others.trailing_zeros())).splits_at
    @move_split(last_key, route, split_zoom)
  }

  spec before = @cells
  @cells.remove(key)
  proof an_only_home_has_one_cell(@cells, before, more, @homes, listing, route.end_zoom, false)
  @cell_count -= @max_zoom + 1 - route.end_zoom
}

// The totals of the cell at this zoom now name the home that's left, so the cells inside it go.
inline fn Pyramid.leave_one_home(
  edit self,
  more: ProofOnly<Homes>,
  listing: ProofOnly<Listing>,
  last_key: CellKey,
  route: Route,
  zoom: Zoom,
) {
  proved require is_change(more, @homes, listing, last_key) and @is_at_end(more, last_key, route)
  proved require is_end(@homes, last_key, zoom) and zoom < route.end_zoom
  claim is_right(@cells, @homes) and keeps_tiles_off_path(@cells, old @cells, last_key, zoom)

  key = @key_at(last_key, zoom)
  @set_split(proof_only(key), route.places[zoom], never_splits)
  spec before = @cells
  @cells.toggle_crowded(key)
  proof a_crowd_is_gone(@cells, before, more, @homes, listing, zoom, route.end_zoom)

  last_zoom = min(route.end_zoom, @max_zoom)
  for inner_zoom in zoom + 1..last_zoom + 1 {
    invariant is_right_to(@cells, @homes, last_key, inner_zoom - 1)
      and is_empty_under(@cells, last_key, last_zoom)

    proof the_quarters_at(last_key, inner_zoom)
    @cells.remove_with_siblings(@key_at(last_key, inner_zoom))
  }

  @cell_count -= @max_zoom + 1 - route.end_zoom
}

// Sets the zoom at which a route's last crowded cell splits, and likewise for each larger cell that
// has just the same homes. Those are the ones that didn't split before the route's end.
inline fn Pyramid.move_split(edit self, last_key: CellKey, route: Route, split_zoom: u8) {
  proved require @cells.is_valid() and route.fits(@cells, last_key)
  claim keeps_totals(@cells, old @cells)

  for zoom, place in reverse route.places[..route.end_zoom] {
    if @cells.cell(place).splits_at < route.end_zoom { return }
    @set_split(proof_only(ancestor(last_key, zoom)), place, split_zoom)
  }
}

inline fn Pyramid.set_split(edit self, key: ProofOnly<CellKey>, place: Int, split_zoom: u8) {
  proved require @cells.is_valid() and @cells.has(key) and @cells.place_of(key) == place
  claim keeps_totals(@cells, old @cells)

  var cell = @cells.cell(place)
  cell.splits_at = split_zoom
  @cells.set_cell(key, place, cell)
}

// Any cell, which may be empty or have another stand for it.
pub fn Pyramid.cell(self, key: CellKey) -> Cell {
  spec is_sound = @is_valid() and 0 <= level(key) <= @max_zoom
  claim if is_sound { result.totals() == @homes.totals(key) }

  zoom = zoom_of(key)
  proof if is_sound { levels_are_zooms(key, level(key)) }
  for zooms_out in 0..zoom + 1 {
    invariant if is_sound and zooms_out > 0 {
      expected(@homes, ancestor(key, zoom - zooms_out + 1)) is none
    }

    outer = outer_key(key, zooms_out)
    proof if is_sound { outer_keys_are_ancestors(key, zooms_out) }
    prove if is_sound { shows(@cells, outer, expected(@homes, outer)) }
    cell = @cells.get(outer) else continue
    if zooms_out == 0 { return cell }
    proof if is_sound { the_nearest_stored_cell(@homes, key, zoom - zooms_out) }
    if cell.count != 1 { return Cell.empty() }

    home = cell.sums().only_listing()
    proof if is_sound { a_lone_home_stands_for_the_rest(@homes, outer, key, home) }
    is_here = @key_at(last_key_of(home.position, @max_zoom), zoom) == key
    return if is_here { cell } else { Cell.empty() }
  }

  proof an_inner_cell_has_no_more(@homes, ancestor(key, 0), key)
  Cell.empty()
}
