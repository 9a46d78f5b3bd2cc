// Works out a bubble's cell as it would be if the map had only the homes that match a filter.

import ./cell { Cell, Listing }
import ./grid { CellKey, Zoom, zooms_to_meet }
import ./homes { last_key_of }

// The cell that has just these listings. They have to share a cell at zoom 0.
pub fn cell_of(listings: [Listing], max_zoom: Zoom) -> Cell {
  var cell = Cell.empty()
  first = listings.first() else return cell
  first_key = last_key_of(first.position, max_zoom)
  var zooms_apart = 0
  for listing in listings {
    cell.add(listing)
    zooms_apart =
      max(zooms_apart, zooms_to_meet(first_key, last_key_of(listing.position, max_zoom)))
  }

  if zooms_apart > 0 { cell.splits_at = u8(max_zoom + 1 - zooms_apart) }
  cell
}
