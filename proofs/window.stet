// How a window's cells relate to those further out, and to a tile's spots.

part of window

// A cell in the window is inside one in each window further out.
pub proof fn outer_windows_have_outer_cells(window: Window, key: CellKey, zooms: Zoom) {
  claim if window.has(key) { window.outer(zooms).has(outer_key(key, zooms)) } by bits
}

pub proof fn one_cell_has_only_itself(window: Window, key: CellKey) {
  claim if window.first == window.last and window.has(key) { key == window.first } by bits
}

pub proof fn outer_windows_compose(window: Window, zooms: Zoom) {
  require zooms > 0
  claim window.outer(zooms).outer(1) == window.outer(zooms - 1).outer(2) by bits
}
