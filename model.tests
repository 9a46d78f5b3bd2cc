// The plain version that the tests compare with. It keeps a list of homes and works every answer
// out from scratch. All that it shares with the package is the projection, which grid.tests checks.

import ./cell { Listing }
import ./grid { project }
import ./position { Position }

pub fn column_and_row(position: Position, zoom: Int) -> (Int, Int) {
  point = project(position)
  cells_across = 4 * Int(2).pow(zoom)
  (Int(point.x) * cells_across / (1 << 32), Int(point.y) * cells_across / (1 << 32))
}

// The homes in each occupied cell.
pub fn groups(homes: [Listing], zoom: Int) -> List<List<Listing>> {
  homes.group_by(home => column_and_row(home.position, zoom)).values()
}

pub fn mean(homes: [Listing]) -> Position {
  Position {
    latitude_e7: i32(homes.sum(home => Int(home.position.latitude_e7)).floor_div(homes.size)),
    longitude_e7: i32(homes.sum(home => Int(home.position.longitude_e7)).floor_div(homes.size)),
  }
}

pub fn split_zoom(homes: [Listing], max_zoom: Int) -> Int? {
  for zoom in 0..=max_zoom {
    if groups(homes, zoom).size > 1 { return zoom }
  }

  none
}

// A viewport, as its corners. It crosses the antimeridian if its west edge is east of its east
// edge.
pub data Bounds { south_west: Position, north_east: Position }

pub fn Bounds.overlaps_cell_of(self, position: Position, zoom: Int) -> Bool {
  (west, south) = column_and_row(@south_west, zoom)
  (east, north) = column_and_row(@north_east, zoom)
  (column, row) = column_and_row(position, zoom)
  crosses = @south_west.longitude_e7 > @north_east.longitude_e7
  is_in_columns = if crosses { column >= west or column <= east } else { west <= column <= east }
  is_in_columns and north <= row <= south
}
