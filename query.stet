// Finds the markers in a viewport. The search begins a few zooms out and follows the occupied
// quarters down, so its cost depends on the homes in view, and not on the empty land between them.

import ./cell { Cell }
import ./cell_table { CellTable }
import ./grid { CellKey, Zoom, quarter_key }
import ./locate { locate }
import ./marker { Bubble, Marker }
import ./viewport { Viewport }

// The search begins by trying every cell of a window with at most this many.
const max_blind_lookups = 64

pub fn markers(cells: CellTable, viewport: Viewport, zoom: Zoom) -> List<Marker> {
  first_zoom = first_zoom_to_search(viewport, zoom)
  window = viewport.window(zoom)
  var found = List<Marker>(), keys = viewport.window(first_zoom).keys(), next_keys = List<CellKey>()
  for key in keys { cells.prefetch_slot(key) }

  for outer_zoom in first_zoom..zoom {
    next_window = viewport.window(outer_zoom + 1)
    for key in keys { cells.prefetch_cell(key) }
    for key in keys {
      cell = cells.get(key) else continue

      // A home that's alone now is alone at every deeper zoom.
      if cell.count == 1 {
        listing = cell.only_listing()
        if window.has(locate(listing.position, zoom)) { found.push(:pin(listing)) }
        continue
      }

      for quarter in 0..4 {
        next_key = quarter_key(key, quarter)
        if cell.has_quarter(quarter) and next_window.has(next_key) {
          cells.prefetch_slot(next_key)
          next_keys.push(next_key)
        }
      }
    }

    swap(edit keys, edit next_keys)
    next_keys.clear()
  }

  for key in keys { cells.prefetch_cell(key) }
  for key in keys {
    cell = cells.get(key) else continue
    found.push(
      if cell.count == 1 {
        :pin(cell.only_listing())
      } else {
        :bubble(Bubble(cell, split_zoom(cells, cell, zoom)))
      }
    )
  }

  found
}

// Follows a cell down for as long as its homes stay together. Most split at once, with no lookup.
fn split_zoom(cells: CellTable, start: Cell, start_zoom: Zoom) -> Zoom? {
  var cell = start, zoom = start_zoom
  while not cell.is_split() {
    quarter = try cell.only_quarter()
    cell = cells.get(quarter_key(cell.key, quarter)) else panic("a marked quarter has a cell")
    zoom += 1
  }

  zoom + 1
}

fn first_zoom_to_search(viewport: Viewport, zoom: Zoom) -> Zoom {
  var first = zoom
  while first > 0 and viewport.window(first).cell_count() > max_blind_lookups { first -= 1 }
  first
}
