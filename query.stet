// Finds the markers in a window. Its survey of the tiles begins a few zooms out and follows the
// crowded cells down, so its cost depends on the homes in view, and not on the empty land between
// them.
//
// Most of what it reads isn't in the cache. So it goes a whole zoom at a time, and asks for each
// tile and cell well before it needs it.

part proofs/query

import ./backlog { max_backlog }
import ./cell { Listing, totals_of }
import ./grid {
  CellKey, Zoom, ancestor, ancestors_are_parents, ancestors_compose, contains, level,
  levels_are_zooms, outer_key, outer_keys_are_ancestors, quarter_key, where_paths_part,
  zooms_to_meet,
}
import ./homes { Homes, a_lone_home_stands_for_the_rest }
import ./locate { last_key_of }
import ./marker { Bubble, Marker }
import ./pyramid { Pyramid, a_tile_has_one_zoom, counts_fall_along_a_path, what_is_stored }
import ./tile {
  Spots, Tile, TileKey, bits_are_spots, has_spot, key_in, rank, ranks_count_bits, siblings_of,
  spot_count, spot_of, tile_of,
}
import ./window {
  Window, one_cell_has_only_itself, outer_windows_compose, outer_windows_have_outer_cells,
}

// Enough for a large screen, so that the lists seldom grow.
const usual_tile_count = 96

// A tile, and which of its cells are in view.
data Sighting { key: TileKey, tile: Tile, in_view: Spots }

// The tiles that overlap a window, from the outermost zoom that was surveyed to the window's own.
data Survey { sightings: List<Sighting> = [], outer_count: Size = 0, most_markers: Size = 0 }

// How many of the markers stand for a cell.
pub spec fn tally(markers: [Marker], key: CellKey, zoom: Int, max_zoom: Zoom) -> Int {
  markers.count(marker => marker.cell_key(zoom, max_zoom) == key)
}

// Whether a cell should have a marker.
pub spec fn is_wanted(key: CellKey, homes: Homes, window: Window, zoom: Int) -> Bool {
  level(key) == zoom and window.has(key) and homes.count(key) > 0
}

pub spec fn show_their_cells(markers: [Marker], homes: Homes, zoom: Int) -> Bool {
  every marker in markers {
    marker.shows(homes.totals(marker.cell_key(zoom, homes.max_zoom)))
  }
}

// Each occupied cell in the window has one marker, which shows its totals, and there are no others.
pub spec fn are_markers_in_window(
  markers: [Marker],
  homes: Homes,
  window: Window,
  zoom: Int,
) -> Bool {
  show_their_cells(markers, homes, zoom) and every key: CellKey {
    tally(markers, key, zoom, homes.max_zoom) == Int(is_wanted(key, homes, window, zoom))
  }
}

pub simd fn markers_in(pyramid: Pyramid, window: Window, zoom: Zoom) -> List<Marker> {
  require window.is_at(zoom), zoom <= pyramid.max_zoom
  proved require pyramid.is_valid()
  claim are_markers_in_window(result, pyramid.homes, window, zoom)

  spec query = Query { pyramid, window, zoom }
  proof a_query_is_sound(query)
  Survey { sightings, outer_count, most_markers } = survey(pyramid, window, zoom)
  var found = List<Marker>()

  // Each change in the backlog may add one more, which shouldn't make a large list move.
  found.reserve(most_markers + max_backlog)

  // With the pins first, a caller's match on each marker is easy to predict.
  add_markers(pyramid, window, zoom, sightings[..outer_count], :outer_pins, edit found)
  add_markers(pyramid, window, zoom, sightings[outer_count..], :pins, edit found)
  add_markers(pyramid, window, zoom, sightings[outer_count..], :bubbles, edit found)
  proof each_source_is_visited_once(query, sightings[..outer_count], sightings[outer_count..])
  found
}

inline fn survey(pyramid: Pyramid, window: Window, zoom: Zoom) -> Survey {
  spec query = Query { pyramid, window, zoom }
  proved require query.is_sound()
  claim result.outer_count <= result.sightings.size
  claim query.has_found(
    result.sightings[..result.outer_count],
    result.sightings[result.outer_count..],
    zoom,
  )

  first_zoom = first_zoom_to_survey(pyramid, window, zoom)
  var found = Survey {}, keys = List<TileKey>()
  found.sightings.reserve(usual_tile_count)
  keys.reserve(usual_tile_count)
  keys.push(tile_of(outer_key(window.first, zoom - first_zoom)))
  proof the_first_tile_is_enough(query, first_zoom, keys)
  for tile_zoom in first_zoom..zoom {
    invariant query.is_ready(found.sightings, keys, tile_zoom)

    found.sight(pyramid, window, zoom, keys, tile_zoom)
    spec (outer, inner) =
      (found.sightings[..found.outer_count], found.sightings[found.outer_count..])
    find_inner_tiles(found.sightings[found.outer_count..], edit keys)
    proof the_survey_goes_in(query, outer, inner, keys, tile_zoom)
    prove found.sightings == outer + inner
    for key in keys { pyramid.cells.prefetch_tile(key) }
    found.most_markers += prefetch(pyramid, found.sightings[found.outer_count..], only_pins: true)
  }

  found.sight(pyramid, window, zoom, keys, zoom)
  found.most_markers += prefetch(pyramid, found.sightings[found.outer_count..], only_pins: false)
  found
}

// Looks up the tiles of the next zoom.
inline fn Survey.sight(
  edit self,
  pyramid: Pyramid,
  window: Window,
  zoom: Zoom,
  keys: [TileKey],
  tile_zoom: Zoom,
) {
  spec query = Query { pyramid, window, zoom }
  proved require query.is_sound() and query.is_ready(@sightings, keys, tile_zoom)
  claim @outer_count <= @sightings.size
  claim query.has_found(@sightings[..@outer_count], @sightings[@outer_count..], tile_zoom)

  spec outer = @sightings
  outer_window = window.outer(zoom - tile_zoom)
  @outer_count = @sightings.size
  for at, key in keys {
    invariant @sightings.size == outer.size + at and @sightings[..outer.size] == outer
    invariant every done in 0..at {
      @sightings[outer.size + done].key == keys[done]
        and query.is_accurate(@sightings[outer.size + done], tile_zoom)
    }

    tile = pyramid.cells.tile(key)
    spots = outer_window.spots_in(key)
    sighting = Sighting { key, tile, in_view: tile.occupied & spots }
    proof a_sighting_is_accurate(query, sighting, spots, tile_zoom)
    @sightings.push(sighting)
  }
}

// Starts to fetch the cells that will be read, and returns how many there are.
inline fn prefetch(pyramid: Pyramid, sightings: [Sighting], only_pins: Bool) -> Size {
  var count: Size = 0
  for sighting in sightings {
    shown = if only_pins { sighting.spots(:pins) } else { sighting.in_view }
    count += shown.count_ones()
    pyramid.cells.prefetch_cells(sighting.tile, shown)
  }

  count
}

// The markers are added in three passes over the tiles. An outer pin is a home that's alone further
// out than the query's zoom.
type Pass = outer_pins | pins | bubbles

inline fn Sighting.spots(self, pass: Pass) -> Spots {
  claim every spot in 0..16 { has_spot(result, spot) == @has(pass, spot) }

  match pass {
    :outer_pins | :pins => @in_view & ~@tile.crowded
    :bubbles => @in_view & @tile.crowded
  }
}

// Each quarter of a tile is a whole tile at the next zoom, which is needed if it has a bubble.
inline fn find_inner_tiles(sightings: [Sighting], edit keys: List<TileKey>) {
  claim if are_in_order(sightings) { are_inner_tiles(keys, sightings, sightings.size, 0) }

  keys.grow_to(4 * sightings.size, 0)
  var count = 0
  for at, sighting in sightings {
    invariant 0 <= count <= keys.size

    for quarter in 0..4 {
      invariant if are_in_order(sightings) {
        are_inner_tiles(keys[..count], sightings, at, quarter)
      }

      spec before = keys[..count]
      keys[count] = quarter_key(sighting.key, quarter)
      count += Int(sighting.has_bubble_in(quarter))
      proof if are_in_order(sightings) {
        one_more_quarter(keys[..count], before, sightings, at, quarter)
      }
    }
  }

  keys.truncate(count)
}

inline fn Sighting.has_bubble_in(self, quarter: Int) -> Bool {
  require 0 <= quarter < 4
  claim result == @needs(quarter)

  bubbles = @spots(:bubbles)
  (bubbles >> (4 * quarter)) & 0b1111 != 0
}

// One byte can name any cell of this many tiles.
const group_size = 256 / spot_count

// The bytes are written a whole word at a time, so the last write can reach beyond the last cell's.
const bytes_per_word = 8
const listed_size = group_size * spot_count + bytes_per_word

type Listed = [u8; listed_size]

// Adds one pass's markers. A loop for each tile would be mispredicted as it ended, so this lists
// the cells of a group of tiles first, as a byte each, and then visits them all.
inline fn add_markers(
  pyramid: Pyramid,
  window: Window,
  zoom: Zoom,
  sightings: [Sighting],
  pass: Pass,
  edit found: List<Marker>,
) {
  spec query = Query { pyramid, window, zoom }
  proved require query.is_sound()
    and query.suits(sightings, pass)
    and show_their_cells(found, pyramid.homes, zoom)
  claim show_their_cells(found, pyramid.homes, zoom)
    and query.has_added(found, old found, sightings, pass)

  var listed: Listed = [u8(0); listed_size], done = 0
  while done < sightings.size {
    invariant query.has_added(found, old found, sightings[..done], pass)

    group = sightings[done..min(done + group_size, sightings.size)]
    count = list_cells(group, pass, edit listed)
    bytes = listed[..count]
    spec before = found
    proof bytes_name_the_cells(group, pass, 16 * group.size)
    for at, byte in bytes {
      invariant every key: CellKey {
        query.tally(found, key)
          == query.tally(before, key)
            + if query.wants(key) { hits(bytes[..at], group, query.source(key)) } else { 0 }
      }

      add_marker(pyramid, window, zoom, group[byte >> 4], byte & 15, pass, edit found)
    }

    done += group.size
  }
}

// A byte has a cell's tile in its high half, and its spot in its low half. Returns how many there
// are.
inline fn list_cells(group: [Sighting], pass: Pass, edit listed: Listed) -> Int {
  proved require group.size <= group_size
  claim 0 <= result <= group_size * spot_count
    and listed[..result] == bytes_before(group, pass, 16 * group.size)

  var count = 0
  for at, sighting in group {
    // The bytes so far name just the cells of the earlier tiles.
    invariant 0 <= count <= 16 * at and listed[..count] == bytes_before(group, pass, 16 * at)

    for half in 0..2 {
      invariant 0 <= count <= 16 * at + 8 * half
        and listed[..count] == bytes_before(group, pass, 16 * at + 8 * half)

      spots = sighting.spots(pass)
      bits = u8.wrap(spots >> (8 * half))
      word = set_bits[bits] | (u64(16 * at + 8 * half) * 0x0101_0101_0101_0101)
      listed.store_le64(count, word)
      proof {
        a_word_lists_its_bits(spots, at, half)
        a_half_is_listed(listed[..], count, group, pass, 16 * at + 8 * half, u16(bits), word, 8)
      }

      count += bits.count_ones()
    }
  }

  count
}

inline fn add_marker(
  pyramid: Pyramid,
  window: Window,
  zoom: Zoom,
  sighting: Sighting,
  spot: Int,
  pass: Pass,
  edit found: List<Marker>,
) {
  spec query = Query { pyramid, window, zoom }
  proved require query.is_sound()
    and query.suits_one(sighting, pass)
    and 0 <= spot < 16
    and sighting.has(pass, spot)
  proved require show_their_cells(found, pyramid.homes, zoom)
  claim show_their_cells(found, pyramid.homes, zoom)
  claim every key: CellKey {
    query.tally(found, key)
      == query.tally(old found, key)
        + Int(query.wants(key) and query.source(key) == 16 * sighting.key + spot)
  }

  key = key_in(sighting.key, spot)
  proof a_sighted_cell(query, sighting, spot, pass, key)
  cell = pyramid.cells.cell(sighting.tile.place_of(spot))
  match pass {
    // A home that's alone further out is alone here too, but its smaller cell may be out of view.
    :outer_pins => {
      listing = cell.sums().only_listing()
      last_key = last_key_of(listing.position, pyramid.max_zoom)
      proof {
        outer_keys_are_ancestors(last_key, pyramid.max_zoom - zoom)
        a_pin_is_one_source(query, key, listing)
      }

      if window.has(outer_key(last_key, pyramid.max_zoom - zoom)) { found.push(:pin(listing)) }
    }
    :pins => {
      listing = cell.sums().only_listing()
      proof a_pin_is_one_source(query, key, listing)
      found.push(:pin(listing))
    }
    :bubbles => {
      proof a_bubble_is_its_own_source(query, key)
      found.push(:bubble(Bubble(cell, key)))
    }
  }
}

// For each byte, the numbers of its set bits, a byte each from the lowest up.
const set_bits: List<u64> = List.filled_by(256, byte => set_bits_of(byte))

fn set_bits_of(byte: Int) -> u64 {
  var numbers: u64 = 0
  for bit in reverse 0..8 {
    if (byte >> bit) & 1 == 1 { numbers = (numbers << 8) | u64(bit) }
  }

  numbers
}

// The deepest zoom at which the window is within the quarters of one crowded cell. No home in the
// window is stored further out than that.
inline fn first_zoom_to_survey(pyramid: Pyramid, window: Window, zoom: Zoom) -> Zoom {
  spec query = Query { pyramid, window, zoom }
  proved require query.is_sound()
  claim query.can_start_at(result)

  deepest = min(zoom + 1 - zooms_to_meet(window.first, window.last), zoom)
  for first_zoom in reverse 1..deepest + 1 {
    key = outer_key(window.first, zoom - first_zoom)
    tile = pyramid.cells.tile(tile_of(key))
    if tile.occupied & siblings_of(key) != 0 {
      proof {
        outer_keys_are_ancestors(window.first, zoom - first_zoom)
        a_stored_quarter_shows_a_crowd(pyramid, key)
        a_crowd_around_the_window(query, first_zoom)
      }

      return first_zoom
    }
  }

  0
}
