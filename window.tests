import ./grid { key_of }
import ./tile { spot_bit, tile_of }

// At zoom 2 the map is 16 cells across.
type Line = Int where 0 <= it < 16

test "a window has just the cells between its corners" (a: Line, b: Line, c: Line, d: Line) {
  (west, east, north, south) = (min(a, b), max(a, b), min(c, d), max(c, d))
  window = Window { first: key_of(west, north, 2), last: key_of(east, south, 2) }
  for column in 0..16 {
    for row in 0..16 {
      key = key_of(column, row, 2)
      is_inside = west <= column <= east and north <= row <= south
      expect window.has(key) == is_inside

      // Here a tile is a cell at zoom 0.
      if window.outer(2).has(outer_key(key, 2)) {
        expect (window.spots_in(tile_of(key)) & spot_bit(key) != 0) == is_inside
      }
    }
  }
}

test "a cell becomes a square of smaller ones" {
  expect Window.inside(key_of(1, 2, 0), 2)
    == Window { first: key_of(4, 8, 2), last: key_of(7, 11, 2) }
}
