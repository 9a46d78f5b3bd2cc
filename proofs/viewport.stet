// A viewport's windows have each cell that's in view, and never have one twice.

part of viewport

internal proof fn a_place_in_view_has_a_window(viewport: Viewport, point: Point, zoom: Zoom) {
  require viewport.includes(point)
  claim viewport.windows_with(key_at(point, zoom), zoom) >= 1

  bits = cell_bits(zoom)
  across = cells_across(zoom)
  (west, north, south) = (viewport.left >> bits, viewport.top >> bits, viewport.bottom >> bits)
  east = min(viewport.right >> bits, west + across - 1)
  prove north <= point.y >> bits <= south
      and south < across
      and west < across
      and point.x >> bits < across by {
    cases zoom
  }

  prove west <= point.x >> bits <= east or (point.x >> bits) + across <= east
  a_key_is_among_the_corners(point, west, north, zoom)
  a_key_is_among_the_corners(point, min(east, across - 1), south, zoom)
  a_key_is_among_the_corners(point, 0, north, zoom)
  if east >= across {
    a_key_is_among_the_corners(point, east - across, south, zoom)
  }
}

proof fn a_key_is_among_the_corners(point: Point, column: Int, row: Int, zoom: Zoom) {
  spec (key, corner) = (key_at(point, zoom), key_of(column, row, zoom))

  require 0 <= column < cells_across(zoom), 0 <= row < cells_across(zoom)

  claim (corner & column_bits <= key & column_bits) == (column <= point.x >> cell_bits(zoom))
  claim (key & column_bits <= corner & column_bits) == (point.x >> cell_bits(zoom) <= column)
  claim (corner & row_bits <= key & row_bits) == (row <= point.y >> cell_bits(zoom))
  claim (key & row_bits <= corner & row_bits) == (point.y >> cell_bits(zoom) <= row)

  a_line_has_a_point(column, zoom)
  corner_point = Point { x: u32(column << cell_bits(zoom)), y: u32(row << cell_bits(zoom)) }
  keys_keep_the_order(point, corner_point, zoom)
  keys_keep_the_order(corner_point, point, zoom)
}

proof fn a_line_has_a_point(line: Int, zoom: Zoom) {
  require 0 <= line < cells_across(zoom)
  claim 0 <= line << cell_bits(zoom) < map_size
    and u32(line << cell_bits(zoom)) >> cell_bits(zoom) == line
}

internal proof fn windows_are_apart(viewport: Viewport, zoom: Zoom) {
  claim every key: CellKey { viewport.windows_with(key, zoom) <= 1 }

  bits = cell_bits(zoom)
  across = cells_across(zoom)
  (west, north, south) = (viewport.left >> bits, viewport.top >> bits, viewport.bottom >> bits)
  east = min(viewport.right >> bits, west + across - 1)
  if east >= across {
    a_key_is_among_the_corners(
      Point { x: u32(west << bits), y: u32(north << bits) },
      east - across,
      south,
      zoom,
    )
  }
}

internal proof fn the_world_has_every_cell(key: CellKey, zoom: Zoom) {
  require is_key_at(key, zoom)
  claim Viewport.world().windows_with(key, zoom) == 1
}
