// The part of the map that's on a screen, and the cells that it overlaps.

part proofs/viewport

import ./grid {
  CellKey, Point, Zoom, cell_bits, cells_across, column_bits, is_key_at, key_at, key_of,
  keys_keep_the_order, map_size, row_bits, x_of, y_of,
}
import ./position {
  CoordinateError, LatitudeE7, LongitudeE7, full_turn, half_turn, quarter_turn, to_e7,
}
import ./window { Window }

// The edges, in the units of a Point. If the viewport crosses the antimeridian, its right edge is
// beyond the map's.
pub type Viewport { left: u32, right: Int, top: u32, bottom: u32 }
  where left <= right <= 2 * map_size and top <= bottom

pub type ViewportError = bad_edge(CoordinateError) | south_above_north

ViewportError is Shown {
  fn text(self) -> Text {
    match self {
      :bad_edge(error) => "{error}"
      :south_above_north => "the viewport's south edge is north of its north edge"
    }
  }
}

// Takes the edges in the order of a GeoJSON bounding box. Map libraries have two ways to cross the
// antimeridian, and both are accepted: from 170 to -170, and from 170 to 190. A south or north
// edge that's beyond a pole counts as that pole, so a padded screen needs no clamping.
pub fn Viewport.from_degrees(west: F64, south: F64, east: F64, north: F64) -> Viewport
    fails ViewportError {
  // A screen is never refused for its height.
  claim if west.abs() <= 9e11 and east.abs() <= 9e11 and south.is_finite() and north.is_finite() {
    succeeds or south > north
  }

  west_e7 = to_e7(west).to_int() else fail :bad_edge(:bad_longitude(west))
  east_e7 = to_e7(east).to_int() else fail :bad_edge(:bad_longitude(east))
  south_e7 = edge_latitude(south)
  north_e7 = edge_latitude(north)
  if is_north_of(south, north) { fail :south_above_north }

  top = y_of(north_e7)
  bottom = y_of(south_e7)
  if i128(east_e7) - west_e7 >= full_turn {
    return Viewport { left: 0, right: map_size - 1, top, bottom }
  }

  left = x_of(wrapped(west_e7))
  right = Int(x_of(wrapped(east_e7)))
  Viewport { left, right: if right < left { right + map_size } else { right }, top, bottom }
}

pub fn Viewport.world() -> Viewport {
  Viewport { left: 0, right: map_size - 1, top: 0, bottom: map_size - 1 }
}

fn edge_latitude(degrees: F64) -> LatitudeE7 fails ViewportError {
  if not degrees.is_finite() { fail :bad_edge(:bad_latitude(degrees)) }
  i32(to_e7(degrees).to_int_clamped(-quarter_turn, quarter_turn))
}

// Edges that round to the same latitude are level. Beyond a pole they're compared as they were
// given, since the rounding can overflow.
fn is_north_of(a: F64, b: F64) -> Bool {
  a > b and (to_e7(a) != to_e7(b) or to_e7(a).abs() > F64(quarter_turn))
}

fn wrapped(longitude_e7: Int) -> LongitudeE7 {
  if -half_turn <= longitude_e7 <= half_turn { return i32(longitude_e7) }
  from_greenwich = longitude_e7.floor_mod(full_turn)
  i32(if from_greenwich > half_turn { from_greenwich - full_turn } else { from_greenwich })
}

// Whether a place is in the viewport or on its edge.
internal spec fn Viewport.includes(self, point: Point) -> Bool {
  @top <= point.y <= @bottom and (@left <= point.x <= @right or point.x + map_size <= @right)
}

// How many of its windows have a cell.
internal spec fn Viewport.windows_with(self, key: CellKey, zoom: Zoom) -> Int {
  (main, second) = @windows(zoom)
  Int(main.has(key)) + Int(second is some(window) and window.has(key))
}

// The cells that it overlaps. There's a second window if it crosses the antimeridian.
internal fn Viewport.windows(self, zoom: Zoom) -> (Window, Window?) {
  claim never panics

  bits = cell_bits(zoom)
  across = cells_across(zoom)
  (west, north, south) = (Int(@left >> bits), Int(@top >> bits), Int(@bottom >> bits))

  // A viewport that goes nearly all the way around can begin and end in the same column.
  east = min(@right >> bits, west + across - 1)
  main = Window {
    first: key_of(west, north, zoom),
    last: key_of(min(east, across - 1), south, zoom),
  }

  if east < across { return (main, none) }
  (main, Window { first: key_of(0, north, zoom), last: key_of(east - across, south, zoom) })
}
