// Finds a position's cell, usually without the projection's sine and logarithm. It estimates the
// row from a table, and only projects a position that's too near a border for the estimate to tell.

part proofs/locate

import ./grid {
  CellKey, Point, Zoom, cell_bits, is_key_at, key_at, keys_name_cells, level, levels_are_zooms,
  project, x_of, y_of,
}
import ./position { LatitudeE7, Position, quarter_turn }

// Nearer the poles than this, the projection curves too sharply for the table.
pub const table_limit = quarter_turn / 90 * 72

// An estimate is never further out than this. slow/projection.stet tries every latitude.
pub const max_error = 6

const step_bits = 19
const step = 1 << step_bits
const step_count = 2 * table_limit / step + 3

const samples: List<u32> = List.filled_by(step_count, at => y_of(i32(at * step - table_limit)))

// Whether the table is as good as `locate` takes it to be, at one latitude.
pub spec fn is_estimated_well(latitude: LatitudeE7) -> Bool {
  latitude.abs() > table_limit or (estimated_y(latitude) - y_of(latitude)).abs() <= max_error
}

pub inline fn locate(position: Position, zoom: Zoom) -> CellKey {
  claim never panics
  claim is_key_at(result, zoom)
  claim if is_estimated_well(position.latitude_e7) { result == key_at(project(position), zoom) }

  if -table_limit <= position.latitude_e7 <= table_limit {
    y = estimated_y(position.latitude_e7)
    if (y - max_error) >> cell_bits(zoom) == (y + max_error) >> cell_bits(zoom)
        and u32.of(y) is some(row) {
      estimate = Point { x: x_of(position.longitude_e7), y: row }
      proof {
        if is_estimated_well(position.latitude_e7) {
          a_row_has_no_holes(row, y_of(position.latitude_e7), zoom)
          keys_name_cells(estimate, zoom, project(position), zoom)
        }
      }

      return key_at(estimate, zoom)
    }
  }

  key_at(project(position), zoom)
}

// The key of a home's cell at a map's last zoom, as claims name it.
pub spec fn home_key(position: Position, max_zoom: Zoom) -> CellKey {
  opaque

  claim level(result) == max_zoom by { levels_are_zooms(result, max_zoom) }

  locate(position, max_zoom)
}

// The same key, for code to call.
pub inline fn last_key_of(position: Position, max_zoom: Zoom) -> CellKey {
  claim result == home_key(position, max_zoom)

  locate(position, max_zoom)
}

// Follows the parabola through the three nearest samples.
pub inline fn estimated_y(latitude: LatitudeE7) -> Int {
  require -table_limit <= latitude <= table_limit

  from_south = Int(latitude) + table_limit
  (at, past) = (from_south >> step_bits, from_south & (step - 1))
  (first, second, third) = (Int(samples[at]), Int(samples[at + 1]), Int(samples[at + 2]))
  bend = ((third - 2 * second + first) * (past - step)) >> (step_bits + 1)
  first + (((second - first + bend) * past) >> step_bits)
}
