import ./position { half_turn }

test "a position is located in the cell that it projects to" (position: Position, zoom: Zoom) {
  expect locate(position, zoom) == key_at(project(position), zoom)
}

// A cell at zoom 20 spans under 900 units of latitude, so each of these runs crosses a border.
test "that holds across a cell's border, and at the table's ends" {
  middle = each(0, 515_007_000, -338_568_000, table_limit - 1000, table_limit, -table_limit)
  for latitude in middle - 1000..middle + 1000 {
    position = Position { latitude_e7: i32(latitude), longitude_e7: half_turn }
    for zoom in [0, 20, 26, 29] {
      expect locate(position, zoom) == key_at(project(position), zoom)
    }
  }
}

test "an estimate is close in the middle of every step" {
  for latitude in step / 2 - table_limit..table_limit by step {
    expect (estimated_y(i32(latitude)) - y_of(i32(latitude))).abs() <= max_error
  }
}
