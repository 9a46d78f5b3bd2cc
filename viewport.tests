import ./grid { key_at, project }
import ./position { Position }

// At zoom 0, the four columns begin at -180, -90, 0 and 90 degrees.
fn columns(west: F64, east: F64) -> List<Int> {
  Viewport.from_degrees(west, 1.0, east, 2.0).window(0).keys().map(key => column_of(key, 0))
}

test columns {
  10.0, 20.0     => [2]
  10.0, 10.0     => [2]
  -10.0, 0.0     => [1, 2]
  -180.0, 180.0  => [0, 1, 2, 3]
  170.0, -170.0  => [3, 0]
  170.0, 190.0   => [3, 0]
  -190.0, -170.0 => [3, 0]
  180.0, 190.0   => [3, 0]
  730.0, 740.0   => [2]
  20.0, 10.0     => [2, 3, 0, 1]
  10.0, 370.0    => [0, 1, 2, 3]
  -9e11, 9e11    => [0, 1, 2, 3]
}

test "a window has just the keys that it lists" (a: Position, b: Position, home: Position) {
  south = min(a.latitude(), b.latitude())
  north = max(a.latitude(), b.latitude())
  viewport = Viewport.from_degrees(a.longitude(), south, b.longitude(), north)
  for zoom in 0..3 {
    window = viewport.window(zoom)
    keys = window.keys()
    key = key_at(project(home), zoom)
    expect Set.of(keys).size == keys.size and keys.size == window.cell_count()
    expect keys.all(listed => window.has(listed)) and window.has(key) == keys.has(key)
  }
}

test "the world is every cell, even at the deepest zoom" {
  expect Viewport.world() == Viewport.from_degrees(-180.0, -90.0, 180.0, 90.0)
  expect Viewport.world().window(29).cell_count() == 1 << 62
}

test "edges that make no sense are refused" {
  bad = each(F64.nan(), F64.infinity(), -1e300)
  expect Viewport.from_degrees(bad, 0.0, 1.0, 1.0) fails :bad_edge(:bad_longitude(_))
  expect Viewport.from_degrees(0.0, 0.0, bad, 1.0) fails :bad_edge(:bad_longitude(_))
  expect Viewport.from_degrees(0.0, bad, 1.0, 1.0) fails :bad_edge(:bad_latitude(_))
  expect Viewport.from_degrees(0.0, 0.0, 1.0, 90.1) fails :bad_edge(:bad_latitude(_))
  expect Viewport.from_degrees(0.0, 2.0, 1.0, 1.0) fails :south_above_north
}
