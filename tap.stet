// Finds the homes that are in a cell now. A tap on a bubble needs them, and so does a price limit.

import ./cell { Listing }
import ./filter { Filter }
import ./grid { CellKey, outer_key, zoom_of }
import ./locate { locate }
import ./tables { Tables }
import ./window { Window }

// Going through the table of listings in order costs several times less for each home than
// following the cells down and looking each home up. So that's how a cell is searched if it has
// more than one in this many of the map's homes.
const scan_ratio = 8

// The cell's homes that match a filter, in no particular order.
pub fn matching_listings(tables: Tables, key: CellKey, filter: Filter) -> List<Listing> {
  proved require tables.are_valid(tables.pyramid.max_zoom)
  claim every listing in result { filter.matches(tables.catalog.lookup(listing.number)) }

  var listings = all_listings(tables, key)
  tables.catalog.keep_matching(edit listings, filter)
  listings
}

simd fn all_listings(tables: Tables, key: CellKey) -> List<Listing> {
  proved require tables.backlog.is_valid(tables.pyramid)

  (zoom, max_zoom) = (zoom_of(key), tables.pyramid.max_zoom)

  // A bubble from another map may be for a smaller cell than this map has. Its homes are then among
  // those of the cell around it.
  searched = outer_key(key, max(zoom - max_zoom, 0))

  // Both ways find the same homes, so the choice needn't allow for the few changes in the backlog.
  var listings = List<Listing>()
  if tables.pyramid.cell(searched).count > tables.positions.size() / scan_ratio {
    tables.positions.for_each((number, position) => {
      if locate(position, zoom) == key { listings.push(Listing { number, position }) }
    })
  } else {
    window = Window.inside(searched, max_zoom - zoom_of(searched))
    candidates = tables.current().candidates_in(window)
    listings.reserve(candidates.size)
    tables.positions.for_each_of(candidates, (number, position) => {
      if locate(position, zoom) == key { listings.push(Listing { number, position }) }
    })
  }

  listings
}
