// The cells at every zoom, and how a change reaches one of them at each.
//
// A home that's alone in a cell is alone at every deeper zoom, where its cells would all be the
// same. So only the first is stored, and it stands for the rest. In other words, the table has the
// cells at zoom 0, and the occupied quarters of each crowded cell.

import ./cell { Cell, Listing, never_splits }
import ./grid { CellKey, Zoom, deepest_zoom, outer_key, zoom_of, zooms_to_meet }
import ./locate { locate }
import ./rosters { Rosters }
import ./tile { Tile, siblings_of, spot_bit, spot_of, tile_below, tile_of }
import ./tile_table { TileTable }

pub type Pyramid {
  pub readonly max_zoom: Zoom,
  pub readonly cells: TileTable,
  pub readonly rosters: Rosters,

  // The occupied cells over all zooms, including those that another stands for.
  pub readonly cell_count: Size,
}

// Where a change's cells are. It goes through crowded cells from zoom 0, and ends at an empty cell,
// at a lone home's, or beyond max_zoom.
pub type Route {
  places: [u32; deepest_zoom + 1] = [0; deepest_zoom + 1],
  end_zoom: Int where 0 <= it <= deepest_zoom + 1 = 0,
  end_tile: Tile = Tile {},
}

pub fn Route.new() -> Route { Route {} }

pub fn Pyramid.new(max_zoom: Zoom) -> Pyramid {
  Pyramid { max_zoom, cells: TileTable.new(), rosters: Rosters.new(), cell_count: 0 }
}

// Starts to fetch the tiles that `trace` will read. The first few zooms have too few to leave the
// cache.
pub inline fn Pyramid.prefetch_tiles(self, last_key: CellKey) {
  for zoom in 8..=@max_zoom { @cells.prefetch_tile(tile_of(@key_at(last_key, zoom))) }
}

pub inline fn Pyramid.share_a_tile(
  self,
  a_last_key: CellKey,
  b_last_key: CellKey,
  zoom: Zoom,
) -> Bool {
  tile_of(@key_at(a_last_key, zoom)) == tile_of(@key_at(b_last_key, zoom))
}

// The last key is that of the home's cell at max_zoom. This also starts to fetch the cells that the
// change will touch.
pub inline fn Pyramid.trace(self, last_key: CellKey, edit route: Route) {
  for zoom in 0..=@max_zoom {
    key = @key_at(last_key, zoom)
    tile = @cells.tile(tile_of(key))
    if not tile.is_crowded(key) {
      @prefetch_end(key, tile)
      (route.end_zoom, route.end_tile) = (zoom, tile)
      return
    }

    place = tile.place_of(spot_of(key))
    @cells.prefetch_cell(place)
    route.places[zoom] = u32(place)
  }

  route.end_zoom = @max_zoom + 1
}

// A change at the end of its route moves the tile's run. With a second home, it also needs cells in
// the tile below, which is already there if a sibling is crowded.
inline fn Pyramid.prefetch_end(self, key: CellKey, tile: Tile) {
  @cells.prefetch_run(tile)
  @cells.prefetch_tile_to_edit(tile_of(key))
  @cells.prefetch_tile_to_edit(tile_below(key))
  if tile.has(key) & (tile.crowded & siblings_of(key) != 0) {
    @cells.prefetch_run(@cells.tile(tile_below(key)))
  }
}

// Returns the first zoom at which it changed a tile, if it did, since any route through that tile
// is then out of date.
pub inline fn Pyramid.add(edit self, listing: Listing, last_key: CellKey, route: Route) -> Zoom? {
  for zoom, place in route.places[..route.end_zoom] {
    var cell = @cells.cell(place)
    cell.add(listing)
    @cells.set_cell(proof_only(@key_at(last_key, zoom)), place, cell)
  }

  if route.end_zoom > @max_zoom {
    @rosters.add(last_key, listing.number)
    return none
  }

  if route.end_tile.has(@key_at(last_key, route.end_zoom)) {
    @add_second_home(listing, last_key, route)
  } else {
    @add_first_home(listing, last_key, route)
  }

  if @cells.tidy() { 0 } else { route.end_zoom }
}

// The listing has to be one that was added, with the same position. The result is as for `add`.
pub inline fn Pyramid.remove(
  edit self,
  listing: Listing,
  last_key: CellKey,
  route: Route,
) -> Zoom? {
  var still_crowded = 0
  for zoom, place in route.places[..route.end_zoom] {
    var cell = @cells.cell(place)
    cell.remove(listing)
    @cells.set_cell(proof_only(@key_at(last_key, zoom)), place, cell)
    still_crowded += Int(cell.count > 1)
  }

  if route.end_zoom > @max_zoom {
    @rosters.remove(last_key, listing.number)
    if still_crowded == route.end_zoom { return none }
  }

  if still_crowded < route.end_zoom {
    @leave_one_home(last_key, route, still_crowded)
  } else {
    @remove_only_home(last_key, route)
  }

  if @cells.tidy() { 0 } else { still_crowded }
}

inline fn Pyramid.key_at(self, last_key: CellKey, zoom: Zoom) -> CellKey {
  outer_key(last_key, @max_zoom - zoom)
}

inline fn Pyramid.add_first_home(edit self, listing: Listing, last_key: CellKey, route: Route) {
  key = @key_at(last_key, route.end_zoom)
  @cells.insert(key, Cell.of(listing))
  @cell_count += @max_zoom + 1 - route.end_zoom
  if (route.end_tile.occupied & siblings_of(key)).count_ones() == 1 {
    @move_split(last_key, route, u8(route.end_zoom))
  }
}

// The two homes now need cells of their own, down to the zoom at which they part.
inline fn Pyramid.add_second_home(edit self, listing: Listing, last_key: CellKey, route: Route) {
  key = @key_at(last_key, route.end_zoom)
  place = route.end_tile.place_of(spot_of(key))
  var cell = @cells.cell(place)
  neighbor = cell.only_listing()
  neighbor_key = locate(neighbor.position, @max_zoom)
  zooms_apart = zooms_to_meet(last_key, neighbor_key)
  last_shared_zoom = @max_zoom - zooms_apart
  cell.add(listing)
  cell.splits_at = if zooms_apart == 0 { never_splits } else { u8(last_shared_zoom + 1) }
  @cells.set_cell(proof_only(key), place, cell)
  @cells.toggle_crowded(key)
  @cell_count += zooms_apart

  for zoom in route.end_zoom + 1..=last_shared_zoom { @cells.insert(@key_at(last_key, zoom), cell) }
  if zooms_apart == 0 {
    @rosters.add(last_key, neighbor.number)
    @rosters.add(last_key, listing.number)
  } else {
    @cells.insert_pair(
      @key_at(last_key, last_shared_zoom + 1),
      Cell.of(listing),
      @key_at(neighbor_key, last_shared_zoom + 1),
      Cell.of(neighbor),
    )
  }
}

inline fn Pyramid.remove_only_home(edit self, last_key: CellKey, route: Route) {
  key = @key_at(last_key, route.end_zoom)
  others = route.end_tile.occupied & siblings_of(key) & ~spot_bit(key)
  if others.count_ones() == 1 {
    // Its parent now has just the other quarter's homes, and splits when they do.
    @move_split(
      last_key,
      route,
      @cells.cell(route.end_tile.place_of(others.trailing_zeros())).splits_at,
    )
  }

  @cells.remove(key)
  @cell_count -= @max_zoom + 1 - route.end_zoom
}

// The totals of the cell at this zoom now name the home that's left, so the cells inside it go.
inline fn Pyramid.leave_one_home(edit self, last_key: CellKey, route: Route, zoom: Zoom) {
  @set_split(proof_only(@key_at(last_key, zoom)), route.places[zoom], never_splits)
  @cells.toggle_crowded(@key_at(last_key, zoom))
  for inner_zoom in zoom + 1..=min(route.end_zoom, @max_zoom) {
    @cells.remove_with_siblings(@key_at(last_key, inner_zoom))
  }

  @cell_count -= @max_zoom + 1 - route.end_zoom
}

// Sets the zoom at which a route's last crowded cell splits, and likewise for each larger cell that
// has just the same homes. Those are the ones that didn't split before the route's end.
inline fn Pyramid.move_split(edit self, last_key: CellKey, route: Route, split_zoom: u8) {
  for zoom, place in reverse route.places[..route.end_zoom] {
    if @cells.cell(place).splits_at < route.end_zoom { return }
    @set_split(proof_only(@key_at(last_key, zoom)), place, split_zoom)
  }
}

inline fn Pyramid.set_split(edit self, key: ProofOnly<CellKey>, place: Int, split_zoom: u8) {
  var cell = @cells.cell(place)
  cell.splits_at = split_zoom
  @cells.set_cell(key, place, cell)
}

// The totals of any cell, which may be empty.
pub fn Pyramid.cell(self, key: CellKey) -> Cell {
  zoom = zoom_of(key)
  for zooms_out in 0..=zoom {
    cell = @cells.get(outer_key(key, zooms_out)) else continue
    is_here =
      zooms_out == 0 or (cell.count == 1 and locate(cell.only_listing().position, zoom) == key)
    return if is_here { cell } else { Cell.empty() }
  }

  Cell.empty()
}
