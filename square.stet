// A cell, seen as the cells of a map's last zoom that are inside it. Unlike a key, it can also be
// larger than the cells at zoom 0, so that one square has the whole world.

part proofs/square

import ./grid {
  CellKey, Quarter, Zoom, ancestor, contains, is_key_at, level, levels_are_zooms, outer_key,
  outer_keys_are_ancestors, where_paths_part, zoom_of, zooms_to_meet,
}

// The key is that of any of its smallest cells, and the height is how many zooms further out it is.
// Each zoom takes two bits of a key, so at a height of 32 every key is inside.
pub data Square { last_key: CellKey, height: Int where 0 <= it <= 32 }

pub const everywhere = Square { last_key: 0, height: 32 }

pub spec fn Square.includes(self, last_key: CellKey) -> Bool {
  opaque

  claim if last_key == @last_key or @height == 32 { result }

  zooms_to_meet(@last_key, last_key) <= @height
}

pub spec fn Square.covers(self, other: Square) -> Bool {
  other.height <= @height and @includes(other.last_key)
}

// Whether it's this cell, on a map with this last zoom.
pub spec fn Square.is_cell(self, key: CellKey, max_zoom: Zoom) -> Bool {
  level(@last_key) == max_zoom
    and @height <= max_zoom
    and ancestor(@last_key, max_zoom - @height) == key
}

pub inline fn Square.of(key: CellKey, max_zoom: Zoom) -> Square {
  claim if 0 <= level(key) <= max_zoom { result.is_cell(key, max_zoom) }

  height: Zoom = max_zoom - zoom_of(key)
  last_key = key << (2 * height)
  proof if 0 <= level(key) <= max_zoom {
    levels_are_zooms(key, level(key))
    a_corner_is_inside(key, last_key, height, max_zoom)
  }

  Square { last_key, height }
}

pub inline fn Square.has(self, last_key: CellKey) -> Bool {
  claim result == @includes(last_key) by bits

  last_key ^ @last_key <= ((u64(1) << @height) <<% @height) -% 1
}

// Which of its quarters has a cell that's inside it.
pub spec fn Square.quarter_with(self, last_key: CellKey) -> Quarter {
  opaque
  Int((last_key >> (2 * max(@height - 1, 0))) & 3)
}

pub inline fn Square.quarter_of(self, last_key: CellKey) -> Quarter {
  require @height > 0
  claim result == @quarter_with(last_key)

  Int((last_key >> (2 * (@height - 1))) & 3)
}

// The smallest square that has this one and another cell.
pub inline fn Square.widened(self, last_key: CellKey) -> Square {
  claim result.last_key == @last_key and result.height >= @height and result.includes(last_key)
  claim every height in @height..33 {
    if Square { ..self, height }.includes(last_key) { result.height <= height }
  }

  Square { ..self, height: max(@height, zooms_to_meet(@last_key, last_key)) }
}
