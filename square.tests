import random
import ./locate { locate }
import ./model
import ./samples { Place, position_near }

test "a cell's square has just the homes that are in the cell" (
  place: Place,
  max_zoom: Zoom,
  seed: u32,
) {
  var rng = random.new(seed)
  (a, b) = (position_near(place, edit rng), position_near(place, edit rng))
  for zoom in 0..=max_zoom {
    expect Square.of(locate(a, zoom), max_zoom).has(locate(b, max_zoom))
      == (model.column_and_row(a, zoom) == model.column_and_row(b, zoom))
  }

  expect everywhere.has(locate(b, max_zoom))
}

test "the smallest square around two cells has them in different quarters" (
  a: CellKey,
  b: CellKey,
) {
  square = Square { last_key: a, height: 0 }.widened(b)
  expect square.has(a) and square.has(b)
  expect if a == b { square.height == 0 } else { square.quarter_of(a) != square.quarter_of(b) }
}
