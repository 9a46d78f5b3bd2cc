// Why a change leaves every cell right. It only alters the cells on its home's path and their
// quarters, so each lemma says what those should become.

part of pyramid

spec fn totals_in(cells: TileTable, key: CellKey) -> Totals? {
  if cells.stored(key) is some(cell) { cell.totals() } else { none }
}

spec fn shows(cells: TileTable, key: CellKey, totals: Totals?) -> Bool {
  totals_in(cells, key) == totals
    and cells.is_crowded(key) == (totals is some(found) and found.count > 1)
}

spec fn keeps_totals(now: TileTable, earlier: TileTable) -> Bool {
  now.is_valid() and now.keeps_tiles(earlier) and every key: CellKey {
    totals_in(now, key) == totals_in(earlier, key)
      and now.is_crowded(key) == earlier.is_crowded(key)
  }
}

// Whether the cell is a quarter of one on a home's path, and is deeper than this zoom.
spec fn is_under(key: CellKey, last_key: CellKey, zoom: Int) -> Bool {
  level(key) > zoom and contains(key / 4, last_key)
}

// The home's path goes through crowded cells until this zoom, and no further.
spec fn is_end(homes: Homes, last_key: CellKey, end_zoom: Int) -> Bool {
  level(last_key) == homes.max_zoom
    and 0 <= end_zoom <= homes.max_zoom + 1
    and every zoom in 0..homes.max_zoom + 1 {
      (homes.count(ancestor(last_key, zoom)) > 1) == (zoom < end_zoom)
    }
}

// A change has reached the crowded cells on its path before this zoom, and no others.
spec fn is_changed_to(
  cells: TileTable,
  before: Homes,
  after: Homes,
  last_key: CellKey,
  zoom: Int,
) -> Bool {
  cells.is_valid() and every key: CellKey {
    if contains(key, last_key) and level(key) < zoom {
      totals_in(cells, key) == after.totals(key) and cells.is_crowded(key)
    } else {
      shows(cells, key, expected(before, key))
    }
  }
}

spec fn is_right_to(cells: TileTable, homes: Homes, last_key: CellKey, zoom: Int) -> Bool {
  cells.is_valid() and every key: CellKey {
    is_under(key, last_key, zoom) or shows(cells, key, expected(homes, key))
  }
}

spec fn is_empty_under(cells: TileTable, last_key: CellKey, zoom: Int) -> Bool {
  every key: CellKey {
    if is_under(key, last_key, zoom) { shows(cells, key, none) }
  }
}

spec fn needs_nothing_under(homes: Homes, last_key: CellKey, zoom: Int) -> Bool {
  every key: CellKey {
    if is_under(key, last_key, zoom) { expected(homes, key) is none }
  }
}

spec fn is_built_to(cells: TileTable, homes: Homes, last_key: CellKey, zoom: Int) -> Bool {
  is_right_to(cells, homes, last_key, zoom) and is_empty_under(cells, last_key, zoom)
}

spec fn is_change(more: Homes, fewer: Homes, listing: Listing, last_key: CellKey) -> Bool {
  more.is_one_more_than(fewer, listing) and last_key == fewer.key_of(listing)
}

// A change has gone through the crowded cells of its route.
spec fn Pyramid.is_at_end(self, before: Homes, last_key: CellKey, route: Route) -> Bool {
  before.max_zoom == @max_zoom
    and route.fits(@cells, last_key)
    and is_end(before, last_key, route.end_zoom)
    and is_changed_to(@cells, before, @homes, last_key, route.end_zoom)
}

proof fn a_route_has_its_cells(cells: TileTable, route: Route, last_key: CellKey) {
  require cells.is_valid(), route.fits(cells, last_key)
  claim every zoom in 0..route.end_zoom {
    cells.has(ancestor(last_key, zoom))
      and cells.place_of(ancestor(last_key, zoom)) == route.places[zoom]
  }
}

proof fn routes_follow_tiles(now: TileTable, earlier: TileTable, last_key: CellKey) {
  require now.keeps_tiles(earlier)
  claim keeps_routes(now, earlier, last_key, none)
}

proof fn a_route_ends_with_the_crowds(pyramid: Pyramid, route: Route, last_key: CellKey) {
  require pyramid.is_valid(),
    level(last_key) == pyramid.max_zoom,
    route.fits(pyramid.cells, last_key)
  claim is_end(pyramid.homes, last_key, route.end_zoom)

  prove every zoom in 0..pyramid.max_zoom + 1 {
    (pyramid.homes.count(ancestor(last_key, zoom)) > 1) == (zoom < route.end_zoom)
  } by {
    crowds_are_stored(pyramid.homes, ancestor(last_key, zoom))
    tiles_describe_cells(pyramid.cells, ancestor(last_key, zoom))
    counts_fall_along_a_path(pyramid.homes, last_key, route.end_zoom, zoom)
  }
}

proof fn crowds_are_stored(homes: Homes, key: CellKey) {
  claim (homes.count(key) > 1) == (expected(homes, key) is some(totals) and totals.count > 1)

  an_inner_cell_has_no_more(homes, key / 4, key)
}

pub proof fn counts_fall_along_a_path(homes: Homes, last_key: CellKey, outer_zoom: Int, zoom: Int) {
  claim if 0 <= outer_zoom <= zoom <= level(last_key) {
    homes.count(ancestor(last_key, zoom)) <= homes.count(ancestor(last_key, outer_zoom))
  }

  an_inner_cell_has_no_more(homes, ancestor(last_key, outer_zoom), ancestor(last_key, zoom))
}

// A cell on a path is a quarter of the one before it.
proof fn a_path_has_its_parents(key: CellKey, last_key: CellKey) {
  claim (level(key) > 0) == (level(key / 4) >= 0)
  claim if level(key) > 0 { level(key / 4) == level(key) - 1 }
  claim if level(key) > 0 and contains(key, last_key) { contains(key / 4, last_key) }
}

proof fn nothing_is_under_the_end(homes: Homes, last_key: CellKey, end_zoom: Int) {
  require is_end(homes, last_key, end_zoom)
  claim needs_nothing_under(homes, last_key, end_zoom)
}

// How one more home alters the cells that aren't under the end of its path.
spec fn differ_on_the_path(
  more: Homes,
  fewer: Homes,
  last_key: CellKey,
  end_zoom: Int,
  key: CellKey,
) -> Bool {
  if is_under(key, last_key, end_zoom) { return true }
  if not contains(key, last_key) { return expected(more, key) == expected(fewer, key) }
  level(key) <= end_zoom
    and expected(more, key) == more.totals(key)
    and expected(fewer, key) == if fewer.count(key) > 0 { some(fewer.totals(key)) } else { none }
}

proof fn one_more_home(more: Homes, fewer: Homes, listing: Listing, end_zoom: Int) {
  spec last_key = fewer.key_of(listing)

  require more.is_one_more_than(fewer, listing), is_end(fewer, last_key, end_zoom)

  claim every key: CellKey { differ_on_the_path(more, fewer, last_key, end_zoom, key) } by {
    a_path_has_its_parents(key, last_key)
  }
}

proof fn a_first_home(more: Homes, fewer: Homes, listing: Listing, end_zoom: Int) {
  spec last_key = fewer.key_of(listing)

  require more.is_one_more_than(fewer, listing), is_end(fewer, last_key, end_zoom)
  require end_zoom > fewer.max_zoom or fewer.count(ancestor(last_key, end_zoom)) == 0

  claim needs_nothing_under(more, last_key, end_zoom)

  prove every key: CellKey {
    if is_under(key, last_key, end_zoom) { expected(more, key) is none }
  } by {
    counts_fall_along_a_path(fewer, last_key, end_zoom, level(key) - 1)
  }
}

// What's under the cell of two homes, which are together until the last shared zoom.
spec fn expected_of_pair(
  homes: Homes,
  neighbor: Listing,
  listing: Listing,
  last_shared_zoom: Int,
  key: CellKey,
) -> Totals? {
  if level(key) > last_shared_zoom + 1 { return none }
  if level(key) <= last_shared_zoom {
    return if contains(key, homes.key_of(listing)) {
      totals_of(neighbor).plus(listing)
    } else {
      none
    }
  }

  if contains(key, homes.key_of(listing)) { return totals_of(listing) }
  if contains(key, homes.key_of(neighbor)) { totals_of(neighbor) } else { none }
}

spec fn part_after(a: CellKey, b: CellKey, last_shared_zoom: Int) -> Bool {
  every zoom in 0..level(a) + 1 {
    (ancestor(a, zoom) == ancestor(b, zoom)) == (zoom <= last_shared_zoom)
  }
}

spec fn needs_a_pair(
  homes: Homes,
  neighbor: Listing,
  listing: Listing,
  end_zoom: Int,
  last_shared_zoom: Int,
) -> Bool {
  0 <= end_zoom <= last_shared_zoom <= homes.max_zoom
    and part_after(homes.key_of(listing), homes.key_of(neighbor), last_shared_zoom)
    and every key: CellKey {
      if is_under(key, homes.key_of(listing), end_zoom) {
        expected(homes, key) == expected_of_pair(homes, neighbor, listing, last_shared_zoom, key)
      }
    }
}

proof fn a_second_home(
  more: Homes,
  fewer: Homes,
  neighbor: Listing,
  listing: Listing,
  end_zoom: Int,
  last_shared_zoom: Int,
) {
  spec last_key = fewer.key_of(listing)
  spec end_key = ancestor(last_key, end_zoom)

  require more.is_one_more_than(fewer, listing),
    0 <= end_zoom <= fewer.max_zoom,
    last_shared_zoom <= fewer.max_zoom
  require fewer.totals(end_key) == totals_of(neighbor)
  require part_after(last_key, fewer.key_of(neighbor), last_shared_zoom)

  claim needs_a_pair(more, neighbor, listing, end_zoom, last_shared_zoom)

  prove every key: CellKey {
    if is_under(key, last_key, end_zoom) {
      expected(more, key) == expected_of_pair(more, neighbor, listing, last_shared_zoom, key)
    }
  } by {
    ancestors_compose(last_key, level(key) - 1, end_zoom)
    ancestors_compose(key, level(key) - 1, end_zoom)
    a_lone_home_stands_for_the_rest(fewer, end_key, key / 4, neighbor)
    a_lone_home_stands_for_the_rest(fewer, end_key, key, neighbor)
  }
}

// The cells that are under one zoom and not under the next are the quarters of one cell.
proof fn the_quarters_at(last_key: CellKey, zoom: Int) {
  require 0 < zoom <= level(last_key)
  claim every key: CellKey {
    are_siblings(key, ancestor(last_key, zoom))
      == (is_under(key, last_key, zoom - 1) and level(key) == zoom)
  }
}

// Whether just this cell differs between two tables.
spec fn differs_only_at(now: TileTable, earlier: TileTable, key: CellKey) -> Bool {
  now.is_valid() and every other: CellKey { other == key or now.keeps_cell(earlier, other) }
}

proof fn the_end_of_a_route(
  cells: TileTable,
  before: Homes,
  after: Homes,
  route: Route,
  last_key: CellKey,
) {
  spec key = ancestor(last_key, route.end_zoom)

  require is_changed_to(cells, before, after, last_key, route.end_zoom), route.fits(cells, last_key)
  require is_end(before, last_key, route.end_zoom), route.end_zoom <= before.max_zoom

  claim route.end_tile == cells.tile_at(tile_of(key)) and before.count(key) == Int(cells.has(key))
  claim if cells.has(key) { shows(cells, key, before.totals(key)) }

  tiles_describe_cells(cells, key)
  ancestors_are_parents(last_key, route.end_zoom)
}

proof fn a_flat_changes_only_crowds(
  cells: TileTable,
  more: Homes,
  fewer: Homes,
  listing: Listing,
  is_add: Bool,
) {
  spec (last_key, end_zoom) = (fewer.key_of(listing), fewer.max_zoom + 1)
  spec before = if is_add { fewer } else { more }
  spec after = if is_add { more } else { fewer }

  require more.is_one_more_than(fewer, listing), is_end(fewer, last_key, end_zoom)
  require is_changed_to(cells, before, after, last_key, end_zoom)

  claim is_right(cells, after)

  one_more_home(more, fewer, listing, end_zoom)
}

proof fn an_only_home_has_one_cell(
  now: TileTable,
  earlier: TileTable,
  more: Homes,
  fewer: Homes,
  listing: Listing,
  end_zoom: Int,
  is_add: Bool,
) {
  spec last_key = fewer.key_of(listing)
  spec end_key = ancestor(last_key, end_zoom)
  spec before = if is_add { fewer } else { more }
  spec after = if is_add { more } else { fewer }

  require more.is_one_more_than(fewer, listing), is_end(fewer, last_key, end_zoom)
  require end_zoom <= fewer.max_zoom, fewer.count(end_key) == 0
  require is_changed_to(earlier, before, after, last_key, end_zoom),
    differs_only_at(now, earlier, end_key)
  require shows(now, end_key, if is_add { some(totals_of(listing)) } else { none })

  claim is_right(now, after)

  one_more_home(more, fewer, listing, end_zoom)
  nothing_is_under_the_end(fewer, last_key, end_zoom)
  a_first_home(more, fewer, listing, end_zoom)
  prove every key: CellKey { shows(now, key, expected(after, key)) } by {
    prove differ_on_the_path(more, fewer, last_key, end_zoom, key)
    cases is_add, contains(key, last_key), key == end_key
  }
}

proof fn a_lone_cell_is_crowded(
  now: TileTable,
  earlier: TileTable,
  more: Homes,
  fewer: Homes,
  listing: Listing,
  end_zoom: Int,
) {
  spec last_key = fewer.key_of(listing)
  spec end_key = ancestor(last_key, end_zoom)

  require more.is_one_more_than(fewer, listing),
    is_end(fewer, last_key, end_zoom),
    end_zoom <= fewer.max_zoom
  require is_changed_to(earlier, fewer, more, last_key, end_zoom),
    differs_only_at(now, earlier, end_key)
  require shows(now, end_key, fewer.totals(end_key).plus(listing))

  claim is_built_to(now, more, last_key, end_zoom)

  one_more_home(more, fewer, listing, end_zoom)
  nothing_is_under_the_end(fewer, last_key, end_zoom)
  prove every key: CellKey {
    is_under(key, last_key, end_zoom) or shows(now, key, expected(more, key))
  }
}

proof fn a_crowd_is_gone(
  now: TileTable,
  earlier: TileTable,
  more: Homes,
  fewer: Homes,
  listing: Listing,
  zoom: Int,
  end_zoom: Int,
) {
  spec last_key = fewer.key_of(listing)
  spec lone_key = ancestor(last_key, zoom)

  require more.is_one_more_than(fewer, listing),
    is_end(fewer, last_key, zoom),
    is_end(more, last_key, end_zoom),
    zoom < end_zoom
  require is_changed_to(earlier, more, fewer, last_key, end_zoom),
    differs_only_at(now, earlier, lone_key)
  require now.stored(lone_key) == earlier.stored(lone_key),
    now.is_crowded(lone_key) != earlier.is_crowded(lone_key)

  claim is_right_to(now, fewer, last_key, zoom)
    and is_empty_under(now, last_key, min(end_zoom, fewer.max_zoom))
  claim needs_nothing_under(fewer, last_key, zoom)

  one_more_home(more, fewer, listing, zoom)
  nothing_is_under_the_end(more, last_key, end_zoom)
}

// Whether a tile is one that the home's path goes through, from a zoom on.
spec fn is_on_path(tile: TileKey, last_key: CellKey, first_zoom: Int) -> Bool {
  opaque
  any zoom in first_zoom..level(last_key) + 1 { tile == tile_of(ancestor(last_key, zoom)) }
}

spec fn keeps_tiles_off_path(
  now: TileTable,
  earlier: TileTable,
  last_key: CellKey,
  first_zoom: Int,
) -> Bool {
  every tile: TileKey {
    is_on_path(tile, last_key, first_zoom) or now.tile_at(tile) == earlier.tile_at(tile)
  }
}

pub proof fn a_tile_has_one_zoom(a: CellKey, b: CellKey) {
  require tile_of(a) == tile_of(b)
  claim level(a) == level(b)
  decreases a

  if a >= 64 { a_tile_has_one_zoom(a / 4, b / 4) }
}

proof fn paths_stay_apart(a: CellKey, b: CellKey, first_zoom: Int, zoom: Int) {
  require level(a) == level(b), 0 <= first_zoom <= level(a), 0 <= zoom <= level(a)
  require tile_of(ancestor(a, first_zoom)) != tile_of(ancestor(b, first_zoom))
  claim not is_on_path(tile_of(ancestor(a, zoom)), b, first_zoom)
}

proof fn other_routes_still_fit(now: TileTable, earlier: TileTable, last_key: CellKey, zoom: Zoom) {
  require zoom <= level(last_key), zoom == 0 or keeps_tiles_off_path(now, earlier, last_key, zoom)
  claim keeps_routes(now, earlier, last_key, zoom)

  prove every other: CellKey, route: Route {
    if route.fits(earlier, other)
        and level(other) == level(last_key)
        and not is_tile_shared(other, last_key, zoom) {
      route.fits(now, other)
    }
  } by {
    prove every at in 0..level(last_key) + 1 {
      now.tile_at(tile_of(ancestor(other, at))) == earlier.tile_at(tile_of(ancestor(other, at)))
    } by {
      paths_stay_apart(other, last_key, zoom, at)
    }
  }
}

// What the first stored cell at or around a key says about it.
proof fn the_nearest_stored_cell(homes: Homes, key: CellKey, zoom: Int) {
  spec outer = ancestor(key, zoom)

  require 0 <= zoom < level(key), expected(homes, ancestor(key, zoom + 1)) is none

  claim if homes.count(outer) != 1 { homes.count(key) == 0 }

  ancestors_are_parents(key, zoom + 1)
  an_inner_cell_has_no_more(homes, ancestor(key, zoom + 1), key)
  an_inner_cell_has_no_more(homes, outer, key)
}

// All that a reader of the table needs to know about a cell.
pub proof fn what_is_stored(pyramid: Pyramid, key: CellKey) {
  spec (cells, homes) = (pyramid.cells, pyramid.homes)

  require pyramid.is_valid()

  claim cells.has(key) == (homes.count(key) > 0 and (level(key) == 0 or homes.count(key / 4) > 1))
  claim has_spot(cells.tile_at(tile_of(key)).crowded, spot_of(key)) == (homes.count(key) > 1)
  claim if cells.has(key) {
    cells.stored(key) is some(cell) and cell.totals() == homes.totals(key)
  }

  tiles_describe_cells(cells, key)
  crowds_are_stored(homes, key)
}
