// Divides the Web Mercator map into square cells. At zoom 0 it has four columns and four rows, so a
// cell is 64 pixels wide on the usual 256-pixel tiles. Each zoom divides every cell into quarters.

part proofs/grid

import math { tau }
import ./position { LatitudeE7, LongitudeE7, Position, full_turn, half_turn }

// At zoom 29 a cell is under two centimeters wide, which is about as fine as a Position.
pub const deepest_zoom = 29

pub type Zoom = Int where 0 <= it <= deepest_zoom

// The width and height of the map, in the units of a Point.
pub const map_size = 1 << 32

// A place on the map, measured from its north-west corner.
pub data Point { x: u32, y: u32 }

pub fn project(position: Position) -> Point {
  Point { x: x_of(position.longitude_e7), y: y_of(position.latitude_e7) }
}

// 180 degrees east is the map's own edge, and belongs to the last column.
pub fn x_of(longitude: LongitudeE7) -> u32 {
  from_west = u64(Int(longitude) + half_turn)
  u32(min(from_west * map_size / full_turn, map_size - 1))
}

// The projection stops at about 85 degrees. Anything nearer a pole belongs to the first or last
// row.
pub fn y_of(latitude: LatitudeE7) -> u32 {
  sine = (F64(latitude) * (tau / F64(full_turn))).sin()
  from_north = 0.5 - ((1.0 + sine) / (1.0 - sine)).ln() / (2.0 * tau)
  u32((from_north * F64(map_size)).to_int_clamped(0, map_size - 1))
}

// How many low bits of a Point's coordinates lie inside a cell. At zoom 0, the other two of the 32
// choose among the four columns or rows.
pub fn cell_bits(zoom: Zoom) -> Int { 30 - zoom }

pub fn cells_across(zoom: Zoom) -> Int { 4 << zoom }

// Names a cell and its zoom. The bits of its row and its column take turns, after a 1 bit whose
// place tells the zoom. So no cell's key is 0, and a key begins with the key of each cell that it's
// inside.
pub type CellKey = u64

pub spec fn is_key_at(key: CellKey, zoom: Int) -> Bool {
  0 <= zoom <= deepest_zoom and key >> (2 * zoom + 4) == 1
}

pub inline fn key_at(point: Point, zoom: Zoom) -> CellKey {
  claim is_key_at(result, zoom) by bits

  // This is the key at the deepest zoom, without two bits for each zoom further out.
  ((u64(1) << 62) | spread(point.x >> 1) | (spread(point.y >> 1) << 1))
    >> (2 * deepest_zoom - 2 * zoom)
}

pub fn key_of(column: Int, row: Int, zoom: Zoom) -> CellKey {
  key_at(Point { x: u32(column << cell_bits(zoom)), y: u32(row << cell_bits(zoom)) }, zoom)
}

// A key at zoom 0 has five bits, and each zoom adds two.
pub fn zoom_of(key: CellKey) -> Zoom { (key.bit_width() - 5) / 2 }

pub const column_bits: u64 = 0x5555_5555_5555_5555
pub const row_bits: u64 = 0xaaaa_aaaa_aaaa_aaaa

// Puts a 0 bit in front of each bit.
inline fn spread(bits: u32) -> u64 {
  var n = u64(bits)
  n = (n | (n << 16)) & 0x0000_ffff_0000_ffff
  n = (n | (n << 8)) & 0x00ff_00ff_00ff_00ff
  n = (n | (n << 4)) & 0x0f0f_0f0f_0f0f_0f0f
  n = (n | (n << 2)) & 0x3333_3333_3333_3333
  (n | (n << 1)) & column_bits
}

// The cell that has this one inside it, a number of zooms farther out.
pub fn outer_key(key: CellKey, zooms: Zoom) -> CellKey { key >> (2 * zooms) }

// Whether two cells are quarters of the same one.
pub spec fn are_siblings(a: CellKey, b: CellKey) -> Bool { a / 4 == b / 4 }

// How many zooms out two cells become one. They have to be at the same zoom.
pub inline fn zooms_to_meet(a: CellKey, b: CellKey) -> Int { ((a ^ b).bit_width() + 1) >> 1 }

// One of the four cells that a cell becomes at the next zoom. Bit 0 means east, and bit 1 south.
pub type Quarter = Int where 0 <= it < 4

// The key mustn't be for the deepest zoom.
pub fn quarter_key(key: CellKey, quarter: Quarter) -> CellKey { (key << 2) | u64(quarter) }
