// The part of the map that's on a screen, and the cells that it overlaps.

import ./grid {
  CellKey, Zoom, cell_bits, cells_across, column_of, key_of, map_size, row_of, x_of, y_of, zoom_of,
}
import ./position {
  CoordinateError, LongitudeE7, full_turn, half_turn, latitude_from_degrees, to_e7,
}

// The edges, in the units of a Point. If the viewport crosses the antimeridian, its right edge is
// beyond the map's.
pub type Viewport { left: u32, right: Int, top: u32, bottom: u32 }
  where left <= right <= 2 * map_size and top <= bottom

pub type ViewportError = bad_edge(CoordinateError) | south_above_north

ViewportError is Shown {
  fn text(self) -> Text {
    match self {
      :bad_edge(error) => "{error}"
      :south_above_north => "the viewport's south edge is north of its north edge"
    }
  }
}

// Takes the edges in the order of a GeoJSON bounding box. Map libraries have two ways to cross the
// antimeridian, and both are accepted: from 170 to -170, and from 170 to 190.
pub fn Viewport.from_degrees(west: F64, south: F64, east: F64, north: F64) -> Viewport
    fails ViewportError {
  west_e7 = to_e7(west).to_int() else fail :bad_edge(:bad_longitude(west))
  east_e7 = to_e7(east).to_int() else fail :bad_edge(:bad_longitude(east))
  (south_e7, north_e7) = (latitude_from_degrees(south), latitude_from_degrees(north)) catch error {
    fail :bad_edge(error)
  }

  if south_e7 > north_e7 { fail :south_above_north }

  top = y_of(north_e7)
  bottom = y_of(south_e7)
  if i128(east_e7) - west_e7 >= full_turn {
    return Viewport { left: 0, right: map_size - 1, top, bottom }
  }

  left = x_of(wrapped(west_e7))
  right = Int(x_of(wrapped(east_e7)))
  Viewport { left, right: if right < left { right + map_size } else { right }, top, bottom }
}

pub fn Viewport.world() -> Viewport {
  Viewport { left: 0, right: map_size - 1, top: 0, bottom: map_size - 1 }
}

internal fn Viewport.of_cell(key: CellKey) -> Viewport {
  zoom = zoom_of(key)
  width = 1 << cell_bits(zoom)
  left = column_of(key, zoom) * width
  top = row_of(key) * width
  Viewport { left: u32(left), right: left + width - 1, top: u32(top), bottom: u32(top + width - 1) }
}

fn wrapped(longitude_e7: Int) -> LongitudeE7 {
  if -half_turn <= longitude_e7 <= half_turn { return i32(longitude_e7) }
  from_greenwich = longitude_e7.floor_mod(full_turn)
  i32(if from_greenwich > half_turn { from_greenwich - full_turn } else { from_greenwich })
}

// A rectangle of cells at one zoom. Its columns go on from the map's last to its first.
pub type Window { zoom: Zoom, first_column: Int, columns: Int, first_row: Int, rows: Int }

internal fn Viewport.window(self, zoom: Zoom) -> Window {
  bits = cell_bits(zoom)
  first_column = Int(@left >> bits)
  first_row = Int(@top >> bits)

  // A viewport that goes nearly all the way around can begin and end in the same column.
  columns = min((@right >> bits) - first_column + 1, cells_across(zoom))
  Window { zoom, first_column, columns, first_row, rows: Int(@bottom >> bits) - first_row + 1 }
}

pub fn Window.cell_count(self) -> Int { @columns * @rows }

// The key has to be for this window's zoom.
pub fn Window.has(self, key: CellKey) -> Bool {
  columns_along = (column_of(key, @zoom) - @first_column) & (cells_across(@zoom) - 1)
  columns_along < @columns and @first_row <= row_of(key) < @first_row + @rows
}

pub fn Window.keys(self) -> List<CellKey> {
  var keys = List<CellKey>()
  for row in @first_row..@first_row + @rows {
    for column in @first_column..@first_column + @columns {
      keys.push(key_of(column % cells_across(@zoom), row, @zoom))
    }
  }

  keys
}
