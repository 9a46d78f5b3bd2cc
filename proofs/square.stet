// How squares nest, and how they relate to cells and quarters.

part of square

// A square is either wholly inside a larger one, or wholly outside it.
pub proof fn squares_nest(large: Square, small: Square) {
  require small.height <= large.height
  claim every key: CellKey {
    if small.includes(key) { large.includes(key) == large.covers(small) }
  } by {
    meetings_are_transitive(large.last_key, small.last_key, key)
    meetings_are_transitive(large.last_key, key, small.last_key)
  }
}

proof fn meetings_are_transitive(a: CellKey, b: CellKey, c: CellKey) {
  claim zooms_to_meet(a, c) <= max(zooms_to_meet(a, b), zooms_to_meet(b, c)) by bits
  claim zooms_to_meet(b, c) == zooms_to_meet(c, b) by bits
}

// Its cells' keys are all in a row.
pub proof fn a_square_has_no_gaps(square: Square, middle: CellKey, last: CellKey) {
  require square.last_key <= middle <= last
  claim if square.includes(last) { square.includes(middle) }

  if square.height < 32 {
    shifts_keep_the_order(square.last_key, middle, 2 * square.height)
    shifts_keep_the_order(square.last_key, last, 2 * square.height)
  }
}

proof fn shifts_keep_the_order(a: CellKey, b: CellKey, shift: Int) {
  require a <= b, 0 <= shift < 64
  claim a >> shift <= b >> shift
  claim (a >> shift == b >> shift) == ((a ^ b).bit_width() <= shift) by bits
}

// Each quarter is itself a square.
pub proof fn a_quarter_is_a_square(square: Square, inside: CellKey) {
  require square.height > 0, square.includes(inside)
  claim every key: CellKey {
    Square { last_key: inside, height: square.height - 1 }.includes(key)
      == (square.includes(key) and square.quarter_with(key) == square.quarter_with(inside))
  } by {
    squares_nest(square, Square { last_key: inside, height: square.height - 1 })
    meetings_are_transitive(key, square.last_key, inside)
    quarters_are_two_bits(inside, key, 2 * (square.height - 1))
  }
}

proof fn quarters_are_two_bits(a: CellKey, b: CellKey, shift: Int) {
  require 0 <= shift <= 62
  claim ((a ^ b).bit_width() <= shift)
    == ((a ^ b).bit_width() <= shift + 2 and (a >> shift) & 3 == (b >> shift) & 3) by bits
}

proof fn a_corner_is_inside(key: CellKey, corner: CellKey, height: Zoom, max_zoom: Zoom) {
  require level(key) + height == max_zoom, level(key) >= 0, corner == key << (2 * height)
  claim level(corner) == max_zoom and ancestor(corner, max_zoom - height) == key

  levels_are_zooms(key, max_zoom - height)
  prove is_key_at(corner, max_zoom) and outer_key(corner, height) == key by bits
  levels_are_zooms(corner, max_zoom)
  outer_keys_are_ancestors(corner, height)
}

pub proof fn a_square_has_its_cells_homes(
  square: Square,
  key: CellKey,
  last_key: CellKey,
  max_zoom: Zoom,
) {
  require square.is_cell(key, max_zoom), level(last_key) == max_zoom
  claim square.includes(last_key) == contains(key, last_key)

  where_paths_part(square.last_key, last_key, max_zoom)
}
