// A flat hash table of cells, keyed by zoom and cell.
//
// The cells of a tile share one entry, which points to a run of them in a packed list. So
// neighbors are side by side in memory, and an empty cell costs one bit. A run that changes size
// moves, and leaves its place to the next run of its old size.

import ./cell { Cell }
import ./grid { CellKey }
import ./hash_table { HashTable }
import ./tile { Spots, Tile, TileKey, siblings_of, spot_bit, spot_of, tile_of }

// With no more cells than this, a place in the list fits in 32 bits, even with the gaps.
pub const max_cells = 1 << 31

// Gaps of fewer cells than this, in all, aren't worth closing.
const tolerated_gaps = 512

pub type TileTable { tiles: HashTable<Tile, 1>, runs: Runs }

type Runs {
  cells: List<Cell>,

  // For each size, the starts of the runs that were given up.
  gaps: List<List<u32>>,
  cells_in_gaps: Int,
}

pub fn TileTable.new() -> TileTable {
  TileTable { tiles: HashTable.new(Tile {}), runs: Runs.new([]) }
}

fn Runs.new(take cells: List<Cell>) -> Runs {
  Runs { cells, gaps: List.filled(17, []), cells_in_gaps: 0 }
}

pub inline fn TileTable.tile(self, key: TileKey) -> Tile { @tiles.get(key) else Tile {} }

pub inline fn TileTable.cell(self, place: Int) -> edit Cell { @runs.cells[place] }

pub inline fn TileTable.get(self, key: CellKey) -> edit Cell? {
  tile = @tile(tile_of(key))
  if tile.has(key) { @runs.cells[tile.place_of(spot_of(key))] } else { none }
}

pub inline fn TileTable.prefetch_tile(self, key: TileKey) { @tiles.prefetch(key) }

pub inline fn TileTable.prefetch_tile_to_edit(self, key: TileKey) {
  @tiles.prefetch(key, bucket_count: 2)
}

pub inline fn TileTable.prefetch_cell(self, place: Int) { @runs.cells.prefetch(place) }

pub inline fn TileTable.prefetch_run(self, tile: Tile) {
  for at in 0..=tile.size() / 2 { @runs.cells.prefetch(tile.start + 2 * at) }
}

pub inline fn TileTable.prefetch_cells(self, tile: Tile, spots: Spots) {
  if spots == 0 { return }
  first = tile.place_of(spots.trailing_zeros())
  last = tile.place_of(spots.bit_width() - 1)
  for line in 0..9 { @runs.cells.prefetch(min(first + 2 * line, last)) }
}

// Records that a cell has gone from one home to several, or back.
pub inline fn TileTable.toggle_crowded(edit self, key: CellKey) {
  tile = @tiles.get(tile_of(key)) else panic("the cell is in the table")
  @tiles.set(tile_of(key), Tile { ..tile, crowded: tile.crowded ^ spot_bit(key) })
}

// The cell mustn't be in the table.
pub inline fn TileTable.insert(edit self, key: CellKey, cell: Cell) {
  crowded = if cell.count > 1 { spot_bit(key) } else { 0 }
  place = @open(tile_of(key), spot_bit(key), crowded)
  @runs.cells[place] = cell
}

// Inserts two cells of one home each, as the only quarters of the cell that they're in.
pub inline fn TileTable.insert_pair(edit self, a_key: CellKey, a: Cell, b_key: CellKey, b: Cell) {
  place = @open(tile_of(a_key), spot_bit(a_key) | spot_bit(b_key), crowded: 0)
  @runs.cells[place + Int(a_key > b_key)] = a
  @runs.cells[place + Int(b_key > a_key)] = b
}

pub inline fn TileTable.remove(edit self, key: CellKey) { @close(tile_of(key), spot_bit(key)) }

pub inline fn TileTable.remove_with_siblings(edit self, key: CellKey) {
  @close(tile_of(key), siblings_of(key))
}

// Makes room for cells at empty spots that have no occupied one between them, and returns the
// place of the first.
simd fn TileTable.open(edit self, key: TileKey, spots: Spots, crowded: Spots) -> Int {
  added = spots.count_ones()
  before = @tiles.get(key) else {
    start = @runs.allocate(added)
    @tiles.insert(key, Tile { start, occupied: spots, crowded })
    return start
  }

  start = @runs.allocate(before.size() + added)
  @tiles.set(key, Tile {
    start,
    occupied: before.occupied | spots,
    crowded: before.crowded | crowded,
  })

  kept_before = before.place_of(spots.trailing_zeros()) - before.start
  for at in 0..before.size() {
    @runs.cells[start + at + Int(at >= kept_before) * added] = @runs.cells[before.start + at]
  }

  @runs.release(before)
  start + kept_before
}

// Removes the cells at spots that are next to each other.
simd fn TileTable.close(edit self, key: TileKey, spots: Spots) {
  before = @tiles.get(key) else panic("the cell is in the table")
  occupied = before.occupied & ~spots
  if occupied == 0 {
    _ = @tiles.remove(key)
  } else {
    after = Tile {
      start: @runs.allocate(occupied.count_ones()),
      occupied,
      crowded: before.crowded & ~spots,
    }

    @tiles.set(key, after)
    removed = before.size() - after.size()
    kept_before = before.place_of(spots.trailing_zeros()) - before.start
    for at in 0..after.size() {
      @runs.cells[after.start + at] =
        @runs.cells[before.start + at + Int(at >= kept_before) * removed]
    }
  }

  @runs.release(before)
}

inline fn Runs.allocate(edit self, size: Int) -> u32 {
  if @gaps[size].pop() is some(start) {
    @cells_in_gaps -= size
    return start
  }

  @cells.grow_by(size, Cell.empty())
  u32(@cells.size - size)
}

inline fn Runs.release(edit self, tile: Tile) {
  @gaps[tile.size()].push(tile.start)
  @cells_in_gaps += tile.size()
}

// Call this after each change. It returns true if it moved every cell.
pub inline fn TileTable.tidy(edit self) -> ignorable Bool {
  has_many_gaps = 3 * @runs.cells_in_gaps > @runs.cells.size + 3 * tolerated_gaps
  if has_many_gaps { @close_gaps() }
  has_many_gaps
}

// Gives memory back, by copying the runs to a new list.
fn TileTable.close_gaps(edit self) {
  var packed = List<Cell>()
  packed.reserve_exact(@runs.cells.size - @runs.cells_in_gaps)
  for key in @tiles.stored_keys() {
    tile = @tile(key)
    @tiles.set(key, Tile { ..tile, start: u32(packed.size) })
    packed.extend(@runs.cells[tile.start..tile.start + tile.size()])
  }

  @runs = Runs(packed)
}
