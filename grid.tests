import ./position { quarter_turn }

// The column and row of the 256-pixel tile that holds a place.
fn tile(latitude: F64, longitude: F64, zoom: Zoom) -> (Int, Int) {
  point = project(Position.from_degrees(latitude, longitude))
  (Int(point.x) >> (32 - zoom), Int(point.y) >> (32 - zoom))
}

// These were worked out separately, by the usual formula for the names of map tiles.
test tile {
  0.0, 0.0, 1                 => (1, 1)
  51.5007, -0.1246, 16        => (32745, 21794)
  35.6590699, 139.7006793, 18 => (232798, 103246)
  -33.8568, 151.2153, 20      => (964734, 629200)
  -54.8019, -68.303, 12       => (1270, 2796)
  78.2232, 15.6267, 24        => (9116865, 2322731)
}

test "the poles and the antimeridian are in the outermost cells" {
  expect project(Position.from_degrees(90.0, -180.0)) == Point { x: 0, y: 0 }
  expect project(Position.from_degrees(-90.0, 180.0)) == Point { x: 0xffff_ffff, y: 0xffff_ffff }
}

// A viewport relies on this, since it projects only its edges.
test "a step north never moves down the map" (latitude: LatitudeE7) {
  if latitude < quarter_turn { expect y_of(latitude + 1) <= y_of(latitude) }
}

test "a step east always moves right" (longitude: LongitudeE7) {
  if longitude < half_turn { expect x_of(longitude + 1) > x_of(longitude) }
}

test "a key tells its zoom, and is that of its column and row" (point: Point, zoom: Zoom) {
  key = key_at(point, zoom)
  expect zoom_of(key) == zoom
  expect key == key_of(point.x >> (30 - zoom), point.y >> (30 - zoom), zoom)
  expect outer_key(key, zoom) == key_at(point, 0)
}
