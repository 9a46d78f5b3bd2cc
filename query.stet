// Finds the markers in a window. The search begins a few zooms out and follows the crowded cells
// down, so its cost depends on the homes in view, and not on the empty land between them.
//
// Most of what it reads isn't in the cache. So it goes a whole zoom at a time, and asks for each
// tile and cell well before it needs it.

import ./grid { Zoom, outer_key, quarter_key, zooms_to_meet }
import ./locate { locate }
import ./marker { Bubble, Marker }
import ./tile { Spot, Spots, Tile, TileKey, siblings_of, tile_of }
import ./tile_table { TileTable }
import ./window { Window }

// Some of the cells in a tile.
data Selection { key: TileKey, tile: Tile, spots: Spots }

pub simd fn add_markers(cells: TileTable, window: Window, zoom: Zoom, edit found: List<Marker>) {
  first_zoom = first_zoom_to_search(cells, window, zoom)
  var queue = List<TileKey>(), outer_pins = List<Int>(), done = 0
  queue.reserve(128)
  outer_pins.reserve(128)
  queue.push(tile_of(outer_key(window.first, zoom - first_zoom)))
  for outer_zoom in first_zoom..zoom {
    outer_window = window.outer(zoom - outer_zoom)
    end = queue.size
    for at in done..end {
      key = queue[at]
      tile = cells.tile(key)
      in_view = outer_window.spots_in(key)
      for_each_spot(tile.occupied & ~tile.crowded & in_view, spot => {
        cells.prefetch_cell(tile.place_of(spot))
        outer_pins.push(tile.place_of(spot))
      })

      for quarter in 0..4 {
        if ((tile.crowded & in_view) >> (4 * quarter)) & 15 != 0 {
          cells.prefetch_tile(quarter_key(key, quarter))
          queue.push(quarter_key(key, quarter))
        }
      }
    }

    done = end
  }

  var selections = List<Selection>(), count = outer_pins.size
  selections.reserve(queue.size - done)
  for key in queue[done..] {
    tile = cells.tile(key)
    spots = tile.occupied & window.spots_in(key)
    for_each_spot(spots, spot => cells.prefetch_cell(tile.place_of(spot)))
    selections.push(Selection { key, tile, spots })
    count += spots.count_ones()
  }

  found.reserve(count)
  for place in outer_pins {
    listing = cells.cell(place).only_listing()
    if window.has(locate(listing.position, zoom)) { found.push(:pin(listing)) }
  }

  for Selection { tile, spots, .. } in selections {
    for_each_spot(spots & ~tile.crowded, spot => {
      found.push(:pin(cells.cell(tile.place_of(spot)).only_listing()))
    })
  }

  for Selection { key, tile, spots } in selections {
    for_each_spot(spots & tile.crowded, spot => {
      found.push(:bubble(Bubble(cells.cell(tile.place_of(spot)), (key << 4) | u64(spot))))
    })
  }
}

inline fn for_each_spot(spots: Spots, visit: fn(Spot)) {
  var left = u32(spots)
  while left != 0 {
    visit(left.trailing_zeros() & 15)
    left &= left - 1
  }
}

// The deepest zoom at which the window is within the quarters of one crowded cell. No home in the
// window is stored further out than that.
inline fn first_zoom_to_search(cells: TileTable, window: Window, zoom: Zoom) -> Zoom {
  deepest = min(zoom + 1 - zooms_to_meet(window.first, window.last), zoom)
  for first_zoom in reverse 1..deepest + 1 {
    key = outer_key(window.first, zoom - first_zoom)
    if cells.tile(tile_of(key)).occupied & siblings_of(key) != 0 { return first_zoom }
  }

  0
}
