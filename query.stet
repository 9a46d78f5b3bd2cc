// Finds the markers in a window. The search begins a few zooms out and follows the crowded cells
// down, so its cost depends on the homes in view, and not on the empty land between them.
//
// Most of what it reads isn't in the cache. So it goes a whole zoom at a time, and asks for each
// tile and cell well before it needs it.

import ./grid { CellKey, Zoom, outer_key, quarter_key, zooms_to_meet }
import ./locate { locate }
import ./marker { Bubble, Marker }
import ./tile { Spots, Tile, TileKey, key_in, siblings_of, tile_of }
import ./tile_table { TileTable }
import ./window { Window }

// Enough for a large screen, so that the lists seldom grow.
const usual_tile_count = 96

// A tile, and which of its cells are in view.
data Sighting { key: TileKey, tile: Tile, in_view: Spots }

// The tiles that overlap a window, from the outermost zoom that was searched to the window's own.
data Search { sightings: List<Sighting> = [], outer_count: Size = 0, most_markers: Size = 0 }

pub simd fn add_markers(cells: TileTable, window: Window, zoom: Zoom, edit found: List<Marker>) {
  Search { sightings, outer_count, most_markers } = search(cells, window, zoom)
  found.reserve(most_markers)

  // A home that's alone further out is alone here too, but its smaller cell may be out of view.
  for_each_cell(sightings[..outer_count], :pins, (_, place) => {
    listing = cells.cell(place).only_listing()
    if window.has(locate(listing.position, zoom)) { found.push(:pin(listing)) }
  })

  // With the pins first, a caller's match on each marker is easy to predict.
  for_each_cell(sightings[outer_count..], :pins, (_, place) => {
    found.push(:pin(cells.cell(place).only_listing()))
  })

  for_each_cell(sightings[outer_count..], :bubbles, (key, place) => {
    found.push(:bubble(Bubble(cells.cell(place), key)))
  })
}

inline fn search(cells: TileTable, window: Window, zoom: Zoom) -> Search {
  first_zoom = first_zoom_to_search(cells, window, zoom)
  var found = Search {}, keys = List<TileKey>()
  found.sightings.reserve(usual_tile_count)
  keys.reserve(usual_tile_count)
  keys.push(tile_of(outer_key(window.first, zoom - first_zoom)))
  for tile_zoom in first_zoom..=zoom {
    outer_window = window.outer(zoom - tile_zoom)
    found.outer_count = found.sightings.size
    for key in keys {
      tile = cells.tile(key)
      in_view = tile.occupied & outer_window.spots_in(key)
      found.sightings.push(Sighting { key, tile, in_view })
    }

    if tile_zoom < zoom {
      find_inner_tiles(found.sightings[found.outer_count..], edit keys)
      for key in keys { cells.prefetch_tile(key) }
    }

    for sighting in found.sightings[found.outer_count..] {
      shown = if tile_zoom < zoom { sighting.spots(:pins) } else { sighting.in_view }
      found.most_markers += shown.count_ones()
      cells.prefetch_cells(sighting.tile, shown)
    }
  }

  found
}

type Kind = pins | bubbles

inline fn Sighting.spots(self, kind: Kind) -> Spots {
  match kind {
    :pins => @in_view & ~@tile.crowded
    :bubbles => @in_view & @tile.crowded
  }
}

// Each quarter of a tile is a whole tile at the next zoom, which is needed if it has a bubble.
inline fn find_inner_tiles(sightings: [Sighting], edit keys: List<TileKey>) {
  keys.grow_to(4 * sightings.size, 0)
  var count = 0
  for sighting in sightings {
    for quarter in 0..4 {
      keys[count] = quarter_key(sighting.key, quarter)
      count += Int((sighting.spots(:bubbles) >> (4 * quarter)) & 0b1111 != 0)
    }
  }

  keys.truncate(count)
}

// Visits the key and place of each cell of a kind. A loop for each tile would be mispredicted as it
// ended, so this lists the cells of 16 tiles first, as a byte each, and then visits them all.
inline fn for_each_cell(sightings: [Sighting], kind: Kind, visit: fn(CellKey, Int)) {
  var listed = [u8(0); 16 * 16 + 8]
  for group in sightings.chunks(16) {
    var count = 0
    for at, sighting in group {
      for half in 0..2 {
        bits = u8.wrap(sighting.spots(kind) >> (8 * half))
        listed.store_le64(count, set_bits[bits] | (u64(16 * at + 8 * half) * 0x0101_0101_0101_0101))
        count += bits.count_ones()
      }
    }

    for byte in listed[..count] {
      Sighting { key, tile, .. } = group[byte >> 4]
      visit(key_in(key, byte & 15), tile.place_of(byte & 15))
    }
  }
}

// For each byte, the numbers of its set bits, a byte each from the lowest up.
const set_bits: List<u64> = List.filled_by(256, byte => {
  var numbers: u64 = 0
  for bit in reverse 0..8 {
    if (byte >> bit) & 1 == 1 { numbers = (numbers << 8) | u64(bit) }
  }

  numbers
})

// The deepest zoom at which the window is within the quarters of one crowded cell. No home in the
// window is stored further out than that.
inline fn first_zoom_to_search(cells: TileTable, window: Window, zoom: Zoom) -> Zoom {
  deepest = min(zoom + 1 - zooms_to_meet(window.first, window.last), zoom)
  for first_zoom in reverse 1..deepest + 1 {
    key = outer_key(window.first, zoom - first_zoom)
    if cells.tile(tile_of(key)).occupied & siblings_of(key) != 0 { return first_zoom }
  }

  0
}
