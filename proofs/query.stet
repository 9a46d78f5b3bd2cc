// Why a query finds each marker once. Every occupied cell in the window has one *source*, which is
// the stored cell that stands for it. The survey sights each source's tile once, and the visit of a
// source adds its cell's marker.

part of query

spec data Query { pyramid: Pyramid, window: Window, zoom: Zoom }

spec fn Query.is_sound(self) -> Bool {
  @pyramid.is_valid()
    and @zoom <= @pyramid.max_zoom
    and @window.has(@window.first)
    and level(@window.first) == @zoom
    and level(@window.last) == @zoom
}

spec fn Query.count(self, key: CellKey) -> Int { @pyramid.homes.count(key) }

spec fn Query.wants(self, key: CellKey) -> Bool {
  opaque
  is_wanted(key, @pyramid.homes, @window, @zoom)
}

spec fn Query.tally(self, markers: [Marker], key: CellKey) -> Int {
  tally(markers, key, @zoom, @pyramid.max_zoom)
}

// Whether the window overlaps a cell at its own zoom or further out.
spec fn Query.sees(self, key: CellKey) -> Bool {
  opaque
  0 <= level(key) <= @zoom and @window.outer(@zoom - level(key)).has(key)
}

spec fn Query.overlaps(self, tile: TileKey, tile_zoom: Int) -> Bool {
  opaque
  0 <= tile_zoom <= @zoom
    and tile < 1 << 60
    and level(16 * tile) == tile_zoom
    and @window.outer(@zoom - tile_zoom).outer(2).has(tile)
}

// The first zoom, from this one on, at which a cell's path isn't crowded, or else the cell's own.
spec fn source_zoom(homes: Homes, key: CellKey, from: Int) -> Int {
  opaque

  decreases max(level(key) - from, 0)
  claim from <= result <= max(from, level(key))
  claim every zoom in from..result { homes.count(ancestor(key, zoom)) > 1 }
  claim result >= level(key) or homes.count(ancestor(key, result)) <= 1

  if from >= level(key) or homes.count(ancestor(key, from)) <= 1 {
    from
  } else {
    source_zoom(homes, key, from + 1)
  }
}

spec fn Query.source_zoom(self, key: CellKey) -> Int { source_zoom(@pyramid.homes, key, 0) }

spec fn Query.source(self, key: CellKey) -> CellKey { ancestor(key, @source_zoom(key)) }

spec fn Sighting.has(self, pass: Pass, spot: Int) -> Bool {
  has_spot(@in_view, spot) and has_spot(@tile.crowded, spot) == (pass is :bubbles)
}

spec fn Sighting.needs(self, quarter: Int) -> Bool {
  @has(:bubbles, 4 * quarter)
    or @has(:bubbles, 4 * quarter + 1)
    or @has(:bubbles, 4 * quarter + 2)
    or @has(:bubbles, 4 * quarter + 3)
}

spec fn Sighting.zoom(self) -> Int {
  if @key < 1 << 60 { level(16 * @key) } else { -1 }
}

spec fn Query.is_accurate(self, sighting: Sighting, tile_zoom: Int) -> Bool {
  opaque

  claim if result {
    sighting.key < 1 << 60 and sighting.zoom() == tile_zoom and 0 <= tile_zoom <= @zoom
  }

  sighting.key < 1 << 60
    and sighting.zoom() == tile_zoom
    and 0 <= tile_zoom <= @zoom
    and sighting.tile == @pyramid.cells.tile_at(sighting.key)
    and every spot in 0..16 {
      has_spot(sighting.in_view, spot)
        == (has_spot(sighting.tile.occupied, spot) and @sees(u64(16 * sighting.key + spot)))
    }
}

spec fn are_distinct(sightings: [Sighting]) -> Bool {
  every b in 0..sightings.size, a in 0..b { sightings[a].key != sightings[b].key }
}

spec fn are_in_order(sightings: [Sighting]) -> Bool {
  every b in 0..sightings.size, a in 0..b { sightings[a].key < sightings[b].key }
}

spec fn is_rising(keys: [TileKey]) -> Bool {
  every b in 0..keys.size, a in 0..b { keys[a] < keys[b] }
}

spec fn has_tile_of(sightings: [Sighting], key: CellKey) -> Bool {
  any sighting in sightings { sighting.key == tile_of(key) }
}

// The survey has been through the zooms before this one.
spec fn Query.has_passed(self, outer: [Sighting], tile_zoom: Int) -> Bool {
  are_distinct(outer)
    and (every sighting in outer {
      sighting.zoom() < tile_zoom and @is_accurate(sighting, sighting.zoom())
    })
    and every key: CellKey {
      if @wants(key) and @source_zoom(key) < tile_zoom { has_tile_of(outer, @source(key)) }
    }
}

// The keys are those of the tiles that it needs at this zoom.
spec fn Query.is_ready(self, outer: [Sighting], keys: [TileKey], tile_zoom: Int) -> Bool {
  opaque

  claim if result {
    0 <= tile_zoom <= @zoom and every key in keys { @overlaps(key, tile_zoom) }
  }

  0 <= tile_zoom <= @zoom
    and @has_passed(outer, tile_zoom)
    and is_rising(keys)
    and (every key in keys { @overlaps(key, tile_zoom) })
    and every key: CellKey {
      if @wants(key) and @source_zoom(key) >= tile_zoom {
        keys.has(tile_of(ancestor(key, tile_zoom)))
      }
    }
}

// It has looked those tiles up.
spec fn Query.has_found(self, outer: [Sighting], inner: [Sighting], tile_zoom: Int) -> Bool {
  opaque

  claim if result { are_in_order(inner) }
  claim if result and tile_zoom == @zoom {
    @suits(outer, :outer_pins) and @suits(inner, :pins) and @suits(inner, :bubbles)
  }

  0 <= tile_zoom
    and @has_passed(outer, tile_zoom)
    and are_in_order(inner)
    and (every sighting in inner { @is_accurate(sighting, tile_zoom) })
    and every key: CellKey {
      if @wants(key) and @source_zoom(key) >= tile_zoom {
        has_tile_of(inner, ancestor(key, tile_zoom))
      }
    }
}

spec fn Query.suits_one(self, sighting: Sighting, pass: Pass) -> Bool {
  @is_accurate(sighting, sighting.zoom()) and (sighting.zoom() < @zoom) == (pass is :outer_pins)
}

spec fn Query.suits(self, sightings: [Sighting], pass: Pass) -> Bool {
  every sighting in sightings { @suits_one(sighting, pass) }
}

spec fn Query.can_start_at(self, first_zoom: Int) -> Bool {
  0 <= first_zoom <= @zoom
    and (first_zoom == 0 or every key: CellKey {
      if @wants(key) {
        @source_zoom(key) >= first_zoom
          and ancestor(key, first_zoom - 1) == ancestor(@window.first, first_zoom - 1)
      }
    })
}

// How many times a cell is among the sightings' cells for a pass.
spec fn visits(sightings: [Sighting], pass: Pass, key: CellKey) -> Int {
  sightings.count(sighting => sighting.key == tile_of(key) and sighting.has(pass, spot_of(key)))
}

spec fn Query.has_added(
  self,
  now: [Marker],
  before: [Marker],
  sightings: [Sighting],
  pass: Pass,
) -> Bool {
  every key: CellKey {
    @tally(now, key)
      == @tally(before, key) + if @wants(key) { visits(sightings, pass, @source(key)) } else { 0 }
  }
}

proof fn a_query_is_sound(query: Query) {
  require query.pyramid.is_valid(),
    query.window.is_at(query.zoom),
    query.zoom <= query.pyramid.max_zoom
  claim query.is_sound()

  levels_are_zooms(query.window.first, query.zoom)
  levels_are_zooms(query.window.last, query.zoom)
}

// Up to its source, a wanted cell's path is stored and in view.
proof fn the_way_to_a_source(query: Query, key: CellKey, zoom: Int) {
  spec outer = ancestor(key, zoom)

  require query.is_sound(), query.wants(key), 0 <= zoom <= query.source_zoom(key)

  claim level(key) == query.zoom
    and level(outer) == zoom
    and query.pyramid.cells.has(outer)
    and query.sees(outer)

  what_is_stored(query.pyramid, outer)
  ancestors_are_parents(key, zoom)
  counts_fall_along_a_path(query.pyramid.homes, key, zoom, query.zoom)
  outer_keys_are_ancestors(key, query.zoom - zoom)
  outer_windows_have_outer_cells(query.window, key, query.zoom - zoom)
}

proof fn what_a_sighting_says(query: Query, sighting: Sighting, key: CellKey) {
  require query.is_sound(),
    query.is_accurate(sighting, sighting.zoom()),
    sighting.key == tile_of(key)
  claim level(key) == sighting.zoom() and sighting.tile == query.pyramid.cells.tile_at(tile_of(key))
  claim has_spot(sighting.in_view, spot_of(key))
    == (query.pyramid.cells.has(key) and query.sees(key))
  claim has_spot(sighting.tile.crowded, spot_of(key)) == (query.count(key) > 1)

  what_is_stored(query.pyramid, key)
}

proof fn a_stored_quarter_shows_a_crowd(pyramid: Pyramid, key: CellKey) {
  spec tile = pyramid.cells.tile_at(tile_of(key))

  require pyramid.is_valid(), level(key) > 0, tile.occupied & siblings_of(key) != 0

  claim pyramid.homes.count(key / 4) > 1

  spots = tile.occupied & siblings_of(key)
  sibling = u64(16 * tile_of(key) + spots.trailing_zeros())
  what_is_stored(pyramid, sibling)
}

proof fn a_crowd_around_the_window(query: Query, first_zoom: Int) {
  spec window = query.window

  require query.is_sound(), 0 < first_zoom <= query.zoom
  require first_zoom - 1 <= query.zoom - zooms_to_meet(window.first, window.last)
  require query.count(ancestor(window.first, first_zoom) / 4) > 1

  claim query.can_start_at(first_zoom)

  zooms = query.zoom - first_zoom + 1
  ancestors_are_parents(window.first, first_zoom)
  where_paths_part(window.first, window.last, query.zoom)
  outer_keys_are_ancestors(window.first, zooms)
  outer_keys_are_ancestors(window.last, zooms)
  prove every key: CellKey {
    if query.wants(key) {
      query.source_zoom(key) >= first_zoom
        and ancestor(key, first_zoom - 1) == ancestor(window.first, first_zoom - 1)
    }
  } by {
    outer_keys_are_ancestors(key, zooms)
    outer_windows_have_outer_cells(window, key, zooms)
    one_cell_has_only_itself(window.outer(zooms), outer_key(key, zooms))
    counts_fall_along_a_path(query.pyramid.homes, key, query.source_zoom(key), first_zoom - 1)
  }
}

proof fn the_first_tile_is_enough(query: Query, first_zoom: Int, keys: [TileKey]) {
  require query.is_sound(), query.can_start_at(first_zoom)
  require keys == [tile_of(outer_key(query.window.first, query.zoom - first_zoom))]
  claim query.is_ready([], keys, first_zoom)

  zooms = query.zoom - first_zoom
  corner = ancestor(query.window.first, first_zoom)
  outer_keys_are_ancestors(query.window.first, zooms)
  outer_windows_have_outer_cells(query.window, query.window.first, zooms)
  outer_windows_have_outer_cells(query.window.outer(zooms), corner, 2)
  a_tile_has_one_zoom(corner, 16 * tile_of(corner))
  prove every key: CellKey {
    if query.wants(key) {
      query.source_zoom(key) >= first_zoom and tile_of(ancestor(key, first_zoom)) == tile_of(corner)
    }
  } by {
    ancestors_are_parents(key, first_zoom)
  }
}

proof fn a_sighting_is_accurate(query: Query, sighting: Sighting, spots: Spots, tile_zoom: Zoom) {
  require query.overlaps(sighting.key, tile_zoom), tile_zoom <= query.zoom
  require sighting.tile == query.pyramid.cells.tile_at(sighting.key),
    sighting.in_view == sighting.tile.occupied & spots
  require spots == query.window.outer(query.zoom - tile_zoom).spots_in(sighting.key)
  claim query.is_accurate(sighting, tile_zoom)

  bits_are_spots(sighting.tile.occupied, spots)
  prove every spot in 0..16 {
    has_spot(spots, spot) == query.sees(u64(16 * sighting.key + spot))
  } by {
    a_tile_has_one_zoom(key_in(sighting.key, spot), 16 * sighting.key)
  }
}

// The keys are those of the quarters with a bubble, before this quarter of this sighting.
spec fn are_inner_tiles(
  keys: [TileKey],
  sightings: [Sighting],
  end: Int,
  end_quarter: Int,
) -> Bool {
  opaque

  claim if keys.size == 0 and end == 0 and end_quarter == 0 { result }

  is_rising(keys) and every key: TileKey {
    keys.has(key) == any at in 0..sightings.size {
      sightings[at].key == key / 4
        and sightings[at].needs(key % 4)
        and (at < end or (at == end and key % 4 < end_quarter))
    }
  }
}

proof fn one_more_quarter(
  now: [TileKey],
  before: [TileKey],
  sightings: [Sighting],
  at: Int,
  quarter: Int,
) {
  require 0 <= at < sightings.size,
    0 <= quarter < 4,
    are_in_order(sightings),
    are_inner_tiles(before, sightings, at, quarter)
  require now.size == before.size + Int(sightings[at].needs(quarter)), now[..before.size] == before
  require now.size == before.size or now[before.size] == 4 * sightings[at].key + quarter
  claim are_inner_tiles(now, sightings, at, quarter + 1)
}

proof fn a_seen_cell_has_its_tile_below(query: Query, key: CellKey) {
  require query.sees(key), level(key) < query.zoom
  claim query.overlaps(key / 4, level(key) + 1)

  zooms = query.zoom - level(key)
  levels_are_zooms(key, level(key))
  outer_windows_have_outer_cells(query.window.outer(zooms), key, 1)
  outer_windows_compose(query.window, zooms)
}

proof fn a_needed_quarter_is_in_view(
  query: Query,
  sighting: Sighting,
  tile_zoom: Int,
  key: TileKey,
) {
  require query.is_sound(), query.is_accurate(sighting, tile_zoom), tile_zoom < query.zoom
  require sighting.key == key / 4, sighting.needs(key % 4)
  claim query.overlaps(key, tile_zoom + 1)

  first = 4 * (key % 4)
  spot = if sighting.has(:bubbles, first) {
    first
  } else if sighting.has(:bubbles, first + 1) {
    first + 1
  } else if sighting.has(:bubbles, first + 2) {
    first + 2
  } else {
    first + 3
  }

  bubble = u64(16 * sighting.key + spot)
  what_a_sighting_says(query, sighting, bubble)
  a_seen_cell_has_its_tile_below(query, bubble)
}

proof fn a_path_goes_in(
  query: Query,
  inner: [Sighting],
  keys: [TileKey],
  tile_zoom: Int,
  key: CellKey,
) {
  spec bubble = ancestor(key, tile_zoom)

  require query.is_sound(), query.wants(key), 0 <= tile_zoom < query.source_zoom(key)
  require has_tile_of(inner, bubble),
    every sighting in inner { query.is_accurate(sighting, tile_zoom) }
  require are_inner_tiles(keys, inner, inner.size, 0)

  claim keys.has(tile_of(ancestor(key, tile_zoom + 1)))

  the_way_to_a_source(query, key, tile_zoom)
  ancestors_are_parents(key, tile_zoom + 1)
  if inner.find_where(sighting => sighting.key == tile_of(bubble)) is some(at) {
    what_a_sighting_says(query, inner[at], bubble)
  }
}

proof fn the_survey_goes_in(
  query: Query,
  outer: [Sighting],
  inner: [Sighting],
  keys: [TileKey],
  tile_zoom: Int,
) {
  require query.is_sound(), query.has_found(outer, inner, tile_zoom), tile_zoom < query.zoom
  require are_inner_tiles(keys, inner, inner.size, 0)
  claim query.is_ready(outer + inner, keys, tile_zoom + 1)

  prove every key in keys { query.overlaps(key, tile_zoom + 1) } by {
    if inner.find_where(sighting => sighting.key == key / 4 and sighting.needs(key % 4))
        is some(at) {
      a_needed_quarter_is_in_view(query, inner[at], tile_zoom, key)
    }
  }

  prove every key: CellKey {
    if query.wants(key) and query.source_zoom(key) > tile_zoom {
      keys.has(tile_of(ancestor(key, tile_zoom + 1)))
    }
  } by {
    a_path_goes_in(query, inner, keys, tile_zoom, key)
  }
}

// The bytes that name a group's cells for a pass, below this one.
spec fn bytes_before(group: [Sighting], pass: Pass, end: Int) -> [u8] {
  opaque

  claim every byte in result { byte < end and is_listed(group, pass, byte) }

  if end <= 0 { return [] }
  rest = bytes_before(group, pass, end - 1)
  if end <= 256 and is_listed(group, pass, end - 1) { rest + [u8(end - 1)] } else { rest }
}

spec fn is_listed(group: [Sighting], pass: Pass, byte: Int) -> Bool {
  0 <= byte < 16 * group.size and group[byte / 16].has(pass, byte % 16)
}

// How many of the bytes name this cell.
spec fn hits(bytes: [u8], group: [Sighting], key: CellKey) -> Int {
  bytes.count(byte => byte / 16 < group.size and 16 * group[byte / 16].key + byte % 16 == key)
}

proof fn bytes_name_a_cell(group: [Sighting], pass: Pass, end: Int, key: CellKey) {
  require 0 <= end <= 16 * group.size, group.size <= 16
  claim hits(bytes_before(group, pass, end), group, key)
    == visits(group[..end / 16], pass, key) + Int(
      spot_of(key) < end % 16
        and group[end / 16].key == tile_of(key)
        and group[end / 16].has(pass, spot_of(key))
    )
  decreases end

  unfold bytes_before(group, pass, end)
  if end > 0 {
    bytes_name_a_cell(group, pass, end - 1, key)
    if end % 16 == 0 {
      prove group[..end / 16] == group[..(end - 1) / 16] + [group[(end - 1) / 16]]
    }
  }
}

proof fn bytes_name_the_cells(group: [Sighting], pass: Pass, end: Int) {
  require end == 16 * group.size, group.size <= 16
  claim every key: CellKey {
    hits(bytes_before(group, pass, end), group, key) == visits(group, pass, key)
  } by {
    bytes_name_a_cell(group, pass, end, key)
  }
}

// Each set bit's number is at its rank among the word's bytes.
spec fn lists_bits(word: u64, bits: Spots, first: Int) -> Bool {
  every bit in 0..8 {
    if has_spot(bits, bit) { byte_of(word, rank(bits, bit)) == first + bit }
  }
}

proof fn a_word_lists_its_bits(spots: Spots, at: Int, half: Int) {
  spec bits = u8.wrap(spots >> (8 * half))

  require 0 <= at < 16, 0 <= half < 2

  claim lists_bits(
    set_bits[bits] | (u64(16 * at + 8 * half) * 0x0101_0101_0101_0101),
    u16(bits),
    16 * at + 8 * half,
  )
  claim every bit in 0..8 { has_spot(u16(bits), bit) == has_spot(spots, 8 * half + bit) } by bits
  claim rank(u16(bits), 8) == bits.count_ones()

  ranks_count_bits(u16(bits), 8)
  prove (u32(bits) & 0xff).count_ones() == bits.count_ones() by bits
}

proof fn a_half_is_listed(
  listed: [u8],
  count: Int,
  group: [Sighting],
  pass: Pass,
  first: Int,
  bits: Spots,
  word: u64,
  end: Int,
) {
  require 0 <= end <= 8, 0 <= first <= 248, 0 <= count, count + 8 <= listed.size
  require listed[..count] == bytes_before(group, pass, first), lists_bits(word, bits, first)
  require every at in 0..8 { listed[count + at] == byte_of(word, at) }
  require every bit in 0..8 { has_spot(bits, bit) == is_listed(group, pass, first + bit) }
  claim listed[..count + rank(bits, end)] == bytes_before(group, pass, first + end)
  decreases end

  if end > 0 {
    a_half_is_listed(listed, count, group, pass, first, bits, word, end - 1)
  }
}

proof fn a_sighted_cell(query: Query, sighting: Sighting, spot: Int, pass: Pass, key: CellKey) {
  spec cells = query.pyramid.cells

  require query.is_sound(),
    query.suits_one(sighting, pass),
    0 <= spot < 16,
    sighting.has(pass, spot),
    key == 16 * sighting.key + spot

  claim cells.has(key)
    and cells.place_of(key) == sighting.tile.start + rank(sighting.tile.occupied, spot)
  claim cells.stored(key) is some(cell) and cell.totals() == query.pyramid.homes.totals(key)
  claim (query.count(key) > 1) == (pass is :bubbles) and 0 <= level(key) <= query.zoom
  claim pass is :outer_pins or (level(key) == query.zoom and query.window.has(key))

  what_a_sighting_says(query, sighting, key)
  what_is_stored(query.pyramid, key)
}

// A stored cell is the source of the wanted cells inside it, unless it's crowded further out.
proof fn a_stored_cell_is_a_source(query: Query, stored: CellKey, key: CellKey) {
  require query.is_sound(), query.pyramid.cells.has(stored), level(key) == query.zoom
  require query.count(stored) == 1 or level(stored) == query.zoom
  claim (query.source(key) == stored) == contains(stored, key)

  what_is_stored(query.pyramid, stored)
  ancestors_are_parents(key, level(stored))
  counts_fall_along_a_path(query.pyramid.homes, key, query.source_zoom(key), level(stored) - 1)
}

proof fn a_pin_is_one_source(query: Query, stored: CellKey, listing: Listing) {
  spec homes = query.pyramid.homes
  spec pin_key = ancestor(homes.key_of(listing), query.zoom)

  require query.is_sound(),
    query.pyramid.cells.has(stored),
    level(stored) <= query.zoom,
    homes.totals(stored) == totals_of(listing)

  claim Marker.pin(listing).shows(homes.totals(pin_key))
    and (level(stored) < query.zoom or pin_key == stored)
  claim every key: CellKey {
    (query.wants(key) and query.source(key) == stored) == (key == pin_key and query.window.has(key))
  } by {
    if level(key) == query.zoom { a_stored_cell_is_a_source(query, stored, key) }
    a_lone_home_stands_for_the_rest(homes, stored, key, listing)
  }

  a_lone_home_stands_for_the_rest(homes, stored, pin_key, listing)
  ancestors_compose(homes.key_of(listing), query.zoom, level(stored))
}

proof fn a_bubble_is_its_own_source(query: Query, stored: CellKey) {
  require query.is_sound(),
    query.pyramid.cells.has(stored),
    is_wanted(stored, query.pyramid.homes, query.window, query.zoom)
  claim every key: CellKey {
    (query.wants(key) and query.source(key) == stored) == (key == stored)
  } by {
    if level(key) == query.zoom { a_stored_cell_is_a_source(query, stored, key) }
  }
}

proof fn distinct_tiles_visit_once(query: Query, sightings: [Sighting], pass: Pass, key: CellKey) {
  require query.is_sound(), query.pyramid.cells.has(key), query.sees(key), are_distinct(sightings)
  require every sighting in sightings { query.is_accurate(sighting, sighting.zoom()) }
  claim visits(sightings, pass, key)
    == Int(has_tile_of(sightings, key) and (query.count(key) > 1) == (pass is :bubbles))
  claim if has_tile_of(sightings, key) {
    any sighting in sightings { sighting.zoom() == level(key) }
  }

  decreases sightings.size

  if sightings.last() is some(last) {
    rest = sightings[..sightings.size - 1]
    distinct_tiles_visit_once(query, rest, pass, key)
    if last.key == tile_of(key) { what_a_sighting_says(query, last, key) }
  }
}

proof fn each_source_is_visited_once(query: Query, outer: [Sighting], inner: [Sighting]) {
  require query.is_sound(), query.has_found(outer, inner, query.zoom)
  claim every key: CellKey {
    if query.wants(key) {
      visits(outer, :outer_pins, query.source(key))
          + visits(inner, :pins, query.source(key))
          + visits(inner, :bubbles, query.source(key))
        == 1
    }
  } by {
    the_way_to_a_source(query, key, query.source_zoom(key))
    distinct_tiles_visit_once(query, outer, :outer_pins, query.source(key))
    distinct_tiles_visit_once(query, inner, :pins, query.source(key))
    distinct_tiles_visit_once(query, inner, :bubbles, query.source(key))
  }
}
