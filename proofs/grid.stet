// The cells as a tree, which lets other proofs think in parents and not in bits. A cell's parent
// has its key divided by four.

part of grid

// The zoom that a key is for, or -1 if it isn't a cell's.
pub spec fn level(key: CellKey) -> Int {
  opaque

  claim -1 <= result and (result < 0 or key >= 16) and (result == 0) == (16 <= key < 32)

  if key < 64 {
    return if 16 <= key < 32 { 0 } else { -1 }
  }

  if level(key / 4) < 0 { -1 } else { level(key / 4) + 1 }
}

// The cell at a zoom that has this one inside it.
pub spec fn ancestor(key: CellKey, zoom: Int) -> CellKey {
  opaque

  claim if 0 <= zoom <= level(key) { level(result) == zoom }
  claim if zoom == level(key) { result == key }

  if zoom < 0 or level(key) <= zoom { key } else { ancestor(key / 4, zoom) }
}

pub spec fn contains(outer: CellKey, inner: CellKey) -> Bool {
  0 <= level(outer) <= level(inner) and ancestor(inner, level(outer)) == outer
}

pub proof fn ancestors_are_parents(key: CellKey, zoom: Int) {
  claim if 0 < zoom <= level(key) { ancestor(key, zoom) / 4 == ancestor(key, zoom - 1) }
  decreases key

  if 0 < zoom < level(key) { ancestors_are_parents(key / 4, zoom) }
}

pub proof fn ancestors_compose(key: CellKey, zoom: Int, outer_zoom: Int) {
  claim if 0 <= outer_zoom <= zoom <= level(key) {
    ancestor(ancestor(key, zoom), outer_zoom) == ancestor(key, outer_zoom)
  }

  decreases key

  if 0 <= zoom < level(key) { ancestors_compose(key / 4, zoom, outer_zoom) }
}

pub proof fn levels_are_zooms(key: CellKey, zoom: Zoom) {
  claim (level(key) == zoom) == is_key_at(key, zoom)
  claim if level(key) == zoom { zoom_of(key) == zoom }
  decreases zoom

  if zoom > 0 { levels_are_zooms(key / 4, zoom - 1) }
}

pub proof fn outer_keys_are_ancestors(key: CellKey, zooms: Zoom) {
  require zooms <= level(key)
  claim outer_key(key, zooms) == ancestor(key, level(key) - zooms)
  decreases zooms

  if zooms > 0 {
    outer_keys_are_ancestors(key, zooms - 1)
    ancestors_are_parents(key, level(key) - zooms + 1)
  }
}

pub proof fn where_paths_part(a: CellKey, b: CellKey, last_zoom: Zoom) {
  require level(a) == last_zoom, level(b) == last_zoom
  claim 0 <= zooms_to_meet(a, b)
  claim every zoom in 0..last_zoom + 1 {
    (ancestor(a, zoom) == ancestor(b, zoom)) == (zoom <= last_zoom - zooms_to_meet(a, b))
  } by {
    outer_keys_are_ancestors(a, last_zoom - zoom)
    outer_keys_are_ancestors(b, last_zoom - zoom)
    keys_meet(a, b, last_zoom - zoom)
  }
}

proof fn keys_meet(a: CellKey, b: CellKey, zooms: Zoom) {
  claim (outer_key(a, zooms) == outer_key(b, zooms)) == (zooms >= zooms_to_meet(a, b)) by bits
}

proof fn a_key_is_a_column_and_a_row(a: CellKey, b: CellKey) {
  claim (a == b) == (a & column_bits == b & column_bits and a & row_bits == b & row_bits) by bits
}

// Which quarter of its cell a point is in.
spec fn quarter_at(point: Point, zoom: Zoom) -> Quarter {
  bit = cell_bits(zoom) - 1
  Int((point.x >> bit) & 1) + 2 * Int((point.y >> bit) & 1)
}

// A home's key at one zoom gives its key at every zoom before that.
pub proof fn outer_keys_lead_up(point: Point, zoom: Zoom, outer_zoom: Zoom) {
  require outer_zoom <= zoom
  claim outer_key(key_at(point, zoom), zoom - outer_zoom) == key_at(point, outer_zoom) by bits
}

// Following a home's quarter leads to that home's cell at the next zoom.
pub proof fn quarters_lead_down(point: Point, zoom: Zoom) {
  require zoom < deepest_zoom
  claim quarter_key(key_at(point, zoom), quarter_at(point, zoom)) == key_at(point, zoom + 1) by bits
}

// Two homes share a key exactly when they're in the same column and row at the same zoom.
pub proof fn keys_name_cells(a: Point, a_zoom: Zoom, b: Point, b_zoom: Zoom) {
  claim (key_at(a, a_zoom) == key_at(b, b_zoom))
    == (a_zoom == b_zoom
      and a.x >> (30 - a_zoom) == b.x >> (30 - a_zoom)
      and a.y >> (30 - a_zoom) == b.y >> (30 - a_zoom))

  // A key tells its zoom, and then its column's bits and its row's are all that's left.
  levels_are_zooms(key_at(a, a_zoom), a_zoom)
  levels_are_zooms(key_at(b, b_zoom), b_zoom)
  keys_keep_the_order(a, b, a_zoom)
  keys_keep_the_order(b, a, a_zoom)
  a_key_is_a_column_and_a_row(key_at(a, a_zoom), key_at(b, a_zoom))
}

// Keys at one zoom are in the order of their columns, and of their rows.
pub proof fn keys_keep_the_order(a: Point, b: Point, zoom: Zoom) {
  claim (key_at(a, zoom) & column_bits <= key_at(b, zoom) & column_bits)
    == (a.x >> (30 - zoom) <= b.x >> (30 - zoom)) by bits
  claim (key_at(a, zoom) & row_bits <= key_at(b, zoom) & row_bits)
    == (a.y >> (30 - zoom) <= b.y >> (30 - zoom)) by bits
}
