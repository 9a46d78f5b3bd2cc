// The plain version that the tests compare with. It keeps a list of homes and works every answer
// out from scratch, by a projection of its own.

import math { pi }
import ./cell { Listing }
import ./cheapest { DetailedListing }
import ./details { Details }
import ./grid { y_of }
import ./position { Position, full_turn, half_turn, quarter_turn }

// Rounding could put a home on either side of a border that's nearer than this, as a share of the
// map's height. It's under a thousandth of a millimeter.
const too_close_to_call = 1e-14

pub fn column_and_row(position: Position, zoom: Int) -> (Int, Int) {
  across = 4 * Int(2).pow(zoom)
  column = Int((i128(position.longitude_e7) + 1_800_000_000) * across / 3_600_000_000)
  (min(column, across - 1), row_of(position, across))
}

// The package only gets a say in which of two rows has a home that's on their border.
fn row_of(position: Position, across: Int) -> Int {
  from_north = (1.0 - position.latitude().to_radians().tan().asinh() / pi) / 2.0
  north = ((from_north - too_close_to_call) * F64(across)).to_int_clamped(0, across - 1)
  south = ((from_north + too_close_to_call) * F64(across)).to_int_clamped(0, across - 1)
  if north == south or position.latitude_e7 == 0 { return south }
  (Int(y_of(position.latitude_e7)) * across / (1 << 32)).clamp(north, south)
}

// The homes in each occupied cell.
pub fn groups(homes: [Listing], zoom: Int) -> List<List<Listing>> {
  homes.group_by(home => column_and_row(home.position, zoom)).values()
}

pub fn mean(homes: [Listing]) -> Position {
  Position {
    latitude_e7: i32(homes.sum(home => Int(home.position.latitude_e7)).floor_div(homes.size)),
    longitude_e7: i32(homes.sum(home => Int(home.position.longitude_e7)).floor_div(homes.size)),
  }
}

pub fn split_zoom(homes: [Listing], max_zoom: Int) -> Int? {
  for zoom in 0..=max_zoom {
    if groups(homes, zoom).size > 1 { return zoom }
  }

  none
}

// A viewport, as its corners. It crosses the antimeridian if its west edge is east of its east
// edge.
pub data Bounds { south_west: Position, north_east: Position }

// The bounds of a screen whose edges may be off the map. They're in a Position's units.
pub fn bounds_of_screen(west: Int, south: Int, east: Int, north: Int) -> Bounds {
  if east - west >= full_turn {
    return Bounds { south_west: corner(south, -half_turn), north_east: corner(north, half_turn) }
  }

  Bounds { south_west: corner(south, west), north_east: corner(north, east) }
}

// An edge beyond a pole counts as that pole. One that wraps onto the antimeridian counts as 180.
fn corner(latitude: Int, longitude: Int) -> Position {
  var wrapped = longitude
  while wrapped.abs() > half_turn { wrapped -= wrapped.sign() * full_turn }
  if wrapped != longitude and wrapped == -half_turn { wrapped = half_turn }
  Position {
    latitude_e7: i32(latitude.clamp(-quarter_turn, quarter_turn)),
    longitude_e7: i32(wrapped),
  }
}

pub fn Bounds.overlaps_cell_of(self, position: Position, zoom: Int) -> Bool {
  (west, south) = column_and_row(@south_west, zoom)
  (east, north) = column_and_row(@north_east, zoom)
  (column, row) = column_and_row(position, zoom)
  crosses = @south_west.longitude_e7 > @north_east.longitude_e7
  is_in_columns = if crosses { column >= west or column <= east } else { west <= column <= east }
  is_in_columns and north <= row <= south
}

// What a buyer asks for. Any of it may be left out.
pub data Search { kinds: List<Int>?, lowest_price: u64?, highest_price: u64? }

pub fn Search.is_refused(self) -> Bool {
  (@kinds is some(kinds) and kinds.any(kind => kind < 0 or kind > 63))
    or (@lowest_price is some(lowest) and @highest_price is some(highest) and lowest > highest)
}

pub fn Search.is_met_by(self, details: Details) -> Bool {
  if @kinds is some(kinds) and not kinds.has(details.kind) { return false }
  price = details.price else return @lowest_price is none and @highest_price is none
  if @lowest_price is some(lowest) and price < lowest { return false }
  if @highest_price is some(highest) and price > highest { return false }
  true
}

// The first few when all of the homes are sorted, with those that have no price last.
pub fn cheapest(homes: [DetailedListing], count: Int) -> List<DetailedListing> {
  in_order = homes.sorted_by(home => (home.price is none, home.price else 0, home.number))
  copy in_order[..min(count, homes.size)]
}
