// At zoom 0, the four columns begin at -180, -90, 0 and 90 degrees.
fn columns(west: F64, east: F64) -> List<Int> {
  (main, second) = Viewport.from_degrees(west, 1.0, east, 2.0).windows(0)
  var found = columns_in(main)
  if second is some(window) { found.append(columns_in(window)) }
  found
}

fn columns_in(window: Window) -> List<Int> {
  [0, 1, 2, 3].filter(column => window.has(key_of(column, 1, 0)))
}

test columns {
  10.0, 20.0     => [2]
  10.0, 10.0     => [2]
  -10.0, 0.0     => [1, 2]
  -180.0, 180.0  => [0, 1, 2, 3]
  170.0, -170.0  => [3, 0]
  170.0, 190.0   => [3, 0]
  -190.0, -170.0 => [3, 0]
  180.0, 190.0   => [3, 0]
  730.0, 740.0   => [2]
  20.0, 10.0     => [2, 3, 0, 1]
  10.0, 370.0    => [0, 1, 2, 3]
  -9e11, 9e11    => [0, 1, 2, 3]
}

test "the world is every cell, even at the deepest zoom" {
  expect Viewport.world() == Viewport.from_degrees(-180.0, -90.0, 180.0, 90.0)
  expect Viewport.world().windows(29) == (Window { first: 1 << 62, last: (1 << 63) - 1 }, none)
}

test "edges that make no sense are refused" {
  bad = each(F64.nan(), F64.infinity(), -1e300)
  expect Viewport.from_degrees(bad, 0.0, 1.0, 1.0) fails :bad_edge(:bad_longitude(_))
  expect Viewport.from_degrees(0.0, 0.0, bad, 1.0) fails :bad_edge(:bad_longitude(_))
  expect Viewport.from_degrees(0.0, 2.0, 1.0, 1.0) fails :south_above_north
  expect Viewport.from_degrees(0.0, 1.0000001, 1.0, 1.0) fails :south_above_north
}

test "edges beyond a pole are refused if they're upside down, however far out they are" {
  (south, north) =
    each((95.0, 91.0), (-91.0, -95.0), (90.1, 90.0), (1e308, 1e307), (-1e307, -1e308))
  expect Viewport.from_degrees(-170.0, south, 170.0, north) fails :south_above_north
}

test "edges that round to the same latitude aren't upside down" {
  latitude = each(-90.0, 1.0, 90.0)
  expect Viewport.from_degrees(0.0, latitude + 1e-8, 1.0, latitude - 1e-8)
    == Viewport.from_degrees(0.0, latitude, 1.0, latitude)
}

test "a south or north edge that's infinite or not a number is a bad edge" {
  bad = each(F64.nan(), F64.infinity(), -F64.infinity())
  expect Viewport.from_degrees(-170.0, bad, 170.0, 95.0) fails :bad_edge(:bad_latitude(_))
  expect Viewport.from_degrees(-170.0, 1.0, 170.0, bad) fails :bad_edge(:bad_latitude(_))
}
