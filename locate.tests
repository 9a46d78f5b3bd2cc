import ./grid { key_of }
import ./model
import ./position { half_turn }

test "a position is located in the cell that it projects to" (position: Position, zoom: Zoom) {
  expect locate(position, zoom) == key_at(project(position), zoom)
}

// A cell at zoom 20 spans under 900 units of latitude, so each of these runs crosses a border.
test "that holds across a cell's border, and at the table's ends" {
  middle = each(0, 515_007_000, -338_568_000, table_limit - 1000, table_limit, -table_limit)
  for latitude in middle - 1000..middle + 1000 {
    position = Position { latitude_e7: i32(latitude), longitude_e7: half_turn }
    for zoom in [0, 20, 26, 29] {
      expect locate(position, zoom) == key_at(project(position), zoom)
    }
  }
}

test "an estimate is close in the middle of every step" {
  for latitude in step / 2 - table_limit..table_limit by step {
    expect (estimated_y(i32(latitude)) - y_of(i32(latitude))).abs() <= max_error
  }
}

// slow/projection.stet tries them all, and this is here for a change that's made without it.
test "an estimate is close at latitudes all through each step" {
  for latitude in -table_limit..=table_limit by 9973 {
    expect (estimated_y(i32(latitude)) - y_of(i32(latitude))).abs() <= max_error
  }
}

fn is_in_the_models_cell(position: Position, zoom: Zoom) -> Bool {
  (column, row) = model.column_and_row(position, zoom)
  locate(position, zoom) == key_of(column, row, zoom)
}

test "a position is located in the model's cell" (position: Position, zoom: Zoom) {
  expect is_in_the_models_cell(position, zoom)
}

test "that holds from pole to pole, at the deepest zoom and the usual one" {
  for latitude in -quarter_turn..=quarter_turn by 45_000 {
    position = Position { latitude_e7: i32(latitude), longitude_e7: i32(2 * latitude) }
    expect is_in_the_models_cell(position, 29) and is_in_the_models_cell(position, 20)
  }
}

test "a home exactly on a border is in the cell to its east or south" {
  expect locate(Position.from_degrees(0.0, 90.0), 0) == key_of(3, 2, 0)
  expect locate(Position.from_degrees(0.0000001, 89.9999999), 0) == key_of(2, 1, 0)
}
