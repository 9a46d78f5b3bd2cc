test "degrees are rounded to the nearest seventh place" {
  position = Position.from_degrees(51.50335346, -0.12769744)
  expect position == Position { latitude_e7: 515_033_535, longitude_e7: -1_276_974 }
  expect "{position}" == "51.5033535, -0.1276974"
}

test "a position survives being turned into degrees and back" (position: Position) {
  expect Position.from_degrees(position.latitude(), position.longitude()) == position
}

test "the poles and both sides of the antimeridian are on the Earth" {
  expect Position.from_degrees(each(-90.0, 90.0), each(-180.0, 180.0)) succeeds
}

test "a coordinate that isn't on the Earth is refused" {
  sign = each(-1.0, 1.0)
  beyond = each(0.0000001, 1e300, F64.infinity(), F64.nan())
  expect Position.from_degrees(sign * (90.0 + beyond), 0.0) fails :bad_latitude(_)
  expect Position.from_degrees(0.0, sign * (180.0 + beyond)) fails :bad_longitude(_)
}
