// What a query returns for one cell.

import ./cell { Listing }
import ./position { Position }

// A cell with one home is a pin, and a cell with several is a bubble.
pub type Marker = pin(Listing) | bubble(Bubble)

pub type Bubble {
  pub readonly count: Size,

  // The mean of its homes' positions.
  pub readonly position: Position,
}

internal fn Bubble.new(count: Size, position: Position) -> Bubble { Bubble { count, position } }

pub fn Marker.count(self) -> Size {
  match self {
    :pin(_) => 1
    :bubble(bubble) => bubble.count
  }
}

pub fn Marker.position(self) -> Position {
  match self {
    :pin(listing) => listing.position
    :bubble(bubble) => bubble.position
  }
}
