// What a query returns for one cell.

import ./cell { Cell, Listing, Totals, totals_of }
import ./filter { Filter, no_filter }
import ./grid { CellKey, Zoom, ancestor }
import ./locate { home_key }
import ./position { Position }

// A cell with one home is a pin, and a cell with several is a bubble.
pub type Marker = pin(Listing) | bubble(Bubble)

pub type Bubble {
  pub readonly count: Size,

  // The mean of its homes' positions.
  pub readonly position: Position,

  // The first zoom at which it's more than one marker. It's none if the homes still share a cell at
  // the map's last zoom, as flats in one building do.
  pub readonly splits_at: Zoom?,
  internal key: CellKey,

  // The filter of the query that returned it.
  internal filter: Filter,
}

// A pin has its home's exact number and position. A bubble has its count, and is at its mean.
internal spec fn Marker.shows(self, totals: Totals) -> Bool {
  opaque

  claim if result { totals.count > 0 }

  match self {
    :pin(listing) => totals == totals_of(listing)
    :bubble(bubble) => totals.count > 1
      and bubble.count == totals.count
      and bubble.position.latitude_e7 == totals.latitude_sum.floor_div(totals.count)
      and bubble.position.longitude_e7 == totals.longitude_sum.floor_div(totals.count)
  }
}

// The cell that a marker stands for, at the zoom of the query.
internal spec fn Marker.cell_key(self, zoom: Int, max_zoom: Zoom) -> CellKey {
  match self {
    :pin(listing) => ancestor(home_key(listing.position, max_zoom), zoom)
    :bubble(bubble) => bubble.key
  }
}

// Whether a bubble splits is hard to predict, so it's looked up without a branch. There's an entry
// for each u8.
const split_zooms: List<Zoom?> = List.filled_by(256, zoom => Zoom.of(zoom))

internal inline fn Bubble.new(cell: Cell, key: CellKey, filter: Filter = no_filter) -> Bubble {
  claim result.key == key and result.filter == filter
  claim cell.count < 2 or Marker.bubble(result).shows(cell.totals())

  splits_at = split_zooms[cell.splits_at]
  Bubble { count: cell.count, position: cell.sums().center(), splits_at, key, filter }
}

internal fn Marker.of(cell: Cell, key: CellKey, filter: Filter = no_filter) -> Marker? {
  claim (result is none) == (cell.count == 0)
  claim if result is some(marker) { marker.shows(cell.totals()) }
  claim if result is some(:pin(listing)) { cell.totals() == totals_of(listing) }
  claim if result is some(:bubble(bubble)) { bubble.key == key and bubble.filter == filter }

  match cell.count {
    0 => none
    1 => :pin(cell.sums().only_listing())
    else => :bubble(Bubble(cell, key, filter))
  }
}

pub fn Marker.count(self) -> Size {
  match self {
    :pin(_) => 1
    :bubble(bubble) => bubble.count
  }
}

pub fn Marker.position(self) -> Position {
  match self {
    :pin(listing) => listing.position
    :bubble(bubble) => bubble.position
  }
}
