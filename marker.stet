// What a query returns for one cell.

import ./cell { Cell, Listing }
import ./grid { CellKey, Zoom }
import ./position { Position }

// A cell with one home is a pin, and a cell with several is a bubble.
pub type Marker = pin(Listing) | bubble(Bubble)

pub type Bubble {
  pub readonly count: Size,

  // The mean of its homes' positions.
  pub readonly position: Position,

  // The first zoom at which it's more than one marker. It's none if the homes still share a cell at
  // the map's last zoom, as flats in one building do.
  pub readonly splits_at: Zoom?,
  internal key: CellKey,
}

// Whether a bubble splits is hard to predict, so it's looked up without a branch.
const split_zooms: List<Zoom?> = List.filled_by(256, zoom => Zoom.of(zoom))

internal inline fn Bubble.new(cell: Cell, key: CellKey) -> Bubble {
  Bubble { count: cell.count, position: cell.center(), splits_at: split_zooms[cell.splits_at], key }
}

internal fn Marker.of(cell: Cell, key: CellKey) -> Marker? {
  match cell.count {
    0 => none
    1 => :pin(cell.only_listing())
    else => :bubble(Bubble(cell, key))
  }
}

pub fn Marker.count(self) -> Size {
  match self {
    :pin(_) => 1
    :bubble(bubble) => bubble.count
  }
}

pub fn Marker.position(self) -> Position {
  match self {
    :pin(listing) => listing.position
    :bubble(bubble) => bubble.position
  }
}
