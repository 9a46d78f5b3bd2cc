// A rectangle of cells at one zoom.

part proofs/window

import ./grid { CellKey, Zoom, column_bits, outer_key, row_bits }
import ./tile { Spots, TileKey, has_spot, key_in, spot_of }

// The keys of its north-west and south-east cells.
pub data Window { first: CellKey, last: CellKey }

// All that a cell becomes, a number of zooms further in.
pub fn Window.inside(key: CellKey, zooms: Zoom) -> Window {
  Window { first: key << (2 * zooms), last: ((key + 1) << (2 * zooms)) - 1 }
}

// The cells that it overlaps, a number of zooms further out.
pub inline fn Window.outer(self, zooms: Zoom) -> Window {
  Window { first: outer_key(@first, zooms), last: outer_key(@last, zooms) }
}

// Whether it's at this zoom, and its corners are the right way round.
pub inline fn Window.is_at(self, zoom: Zoom) -> Bool {
  @first >> (2 * zoom + 4) == 1 and @last >> (2 * zoom + 4) == 1 and @has(@first)
}

// The key has to be for this window's zoom. Columns compare the same way with their bits spread
// out, and so do rows.
pub inline fn Window.has(self, key: CellKey) -> Bool {
  (column, row) = (key & column_bits, key & row_bits)
  (@first & column_bits <= column)
    & (column <= @last & column_bits)
    & (@first & row_bits <= row)
    & (row <= @last & row_bits)
}

// The spots of a tile that are in the window. The tile has to overlap it.
pub inline fn Window.spots_in(self, tile: TileKey) -> Spots {
  claim every spot in 0..16 {
    if @outer(2).has(tile) and tile < 1 << 60 { has_spot(result, spot) == @has(key_in(tile, spot)) }
  } by bits

  from_first = (@first >> 4) ^ tile
  from_last = (@last >> 4) ^ tile
  unless_differing(from_first & column_bits, spots_east_from[spot_of(@first)])
    & unless_differing(from_first & row_bits, spots_south_from[spot_of(@first)])
    & unless_differing(from_last & column_bits, spots_west_from[spot_of(@last)])
    & unless_differing(from_last & row_bits, spots_north_from[spot_of(@last)])
}

// An edge of the window only cuts the tiles that it runs through.
inline fn unless_differing(difference: u64, spots: Spots) -> Spots {
  spots | (0 -% u16(Int(difference != 0)))
}

const spots_east_from = spots_where((spot, edge) => spot & column_bits >= edge & column_bits)
const spots_west_from = spots_where((spot, edge) => spot & column_bits <= edge & column_bits)
const spots_south_from = spots_where((spot, edge) => spot & row_bits >= edge & row_bits)
const spots_north_from = spots_where((spot, edge) => spot & row_bits <= edge & row_bits)

// For each spot that a window's corner can have, the spots that are on the inside of one edge.
fn spots_where(is_inside: fn(u64, u64) -> Bool) -> [Spots; 16] {
  var table = [u16(0); 16]
  for edge in 0..16 {
    for spot in 0..16 {
      table[edge] |= u16(Int(is_inside(u64(spot), u64(edge)))) << spot
    }
  }

  table
}
