// A tile is a square of four by four cells at one zoom, which is the usual 256-pixel map tile. Its
// cells are stored together, so one lookup finds them all.

part proofs/tile

import ./grid { CellKey }

// A cell's key, without the four bits that give its spot.
pub type TileKey = u64

pub const spot_count = 16

// Where a cell is in its tile. The quarters of one larger cell have four spots in a row.
pub type Spot = Int where 0 <= it < spot_count

// A bit for each spot.
pub type Spots = u16

pub inline fn tile_of(key: CellKey) -> TileKey { key >> 4 }

// The tile that has a cell's quarters.
pub inline fn tile_below(key: CellKey) -> TileKey { key >> 2 }

pub inline fn spot_of(key: CellKey) -> Spot {
  claim key == 16 * tile_of(key) + result

  Int(key & 15)
}

pub inline fn key_in(tile: TileKey, spot: Spot) -> CellKey {
  claim result == 16 * tile + spot

  (tile << 4) | u64(spot)
}

pub inline fn spot_bit(key: CellKey) -> Spots {
  claim every spot in 0..16 { has_spot(result, spot) == (spot == spot_of(key)) } by bits

  u16(1) << spot_of(key)
}

// The spots of this cell and of the three others that it shares a cell with, one zoom out.
pub inline fn siblings_of(key: CellKey) -> Spots {
  claim every spot in 0..16 { has_spot(result, spot) == (spot >> 2 == spot_of(key) >> 2) } by bits

  u16(0b1111) << (spot_of(key) & 0b1100)
}

// The tile's occupied cells are in a list from `start` on, in the order of their spots. A cell is
// crowded if it has more than one home.
pub data Tile { start: u32 = 0, occupied: Spots = 0, crowded: Spots = 0 }

pub inline fn Tile.size(self) -> Int {
  claim result == rank(@occupied, 16)

  @occupied.count_ones()
}

// Where a spot's cell is in the list, or where it would go.
pub inline fn Tile.place_of(self, spot: Spot) -> Int {
  claim result == @start + rank(@occupied, spot) by { ranks_count_bits(@occupied, spot) }

  Int(@start) + (u32(@occupied) & ((u32(1) << spot) - 1)).count_ones()
}

pub inline fn Tile.has(self, key: CellKey) -> Bool {
  claim result == has_spot(@occupied, spot_of(key))

  (u32(@occupied) >> spot_of(key)) & 1 == 1
}

pub inline fn Tile.is_crowded(self, key: CellKey) -> Bool {
  claim result == has_spot(@crowded, spot_of(key))

  (u32(@crowded) >> spot_of(key)) & 1 == 1
}
