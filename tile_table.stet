// A flat hash table of cells, keyed by zoom and cell.
//
// The cells of a tile share one entry, which points to a run of them in a packed list. So
// neighbors are side by side in memory, and an empty cell costs one bit. A run that changes size
// moves, and leaves its place to the next run of its old size.

part proofs/tile_table

import ./cell { Cell }
import ./grid { CellKey, are_siblings }
import ./hash { Hash }
import ./hash_table { HashTable }
import ./tile {
  Spots, Tile, TileKey, a_block_shifts_ranks, bits_are_spots, has_spot, is_block, is_union, rank,
  ranks_rise, siblings_of, spot_bit, spot_count, spot_of, the_first_spot, tile_of, zero_is_no_spots,
}

// With no more cells than this, a place in the list fits in 32 bits, even with the gaps.
pub const max_cells = 1 << 31

// Gaps of fewer cells than this, in all, aren't worth closing.
const tolerated_gaps = 512

// A cell takes 32 bytes, and a cache line has 64.
const cells_per_line = 2

// A full tile's run takes one more line if it begins partway through the first.
const most_lines_in_a_run = spot_count / cells_per_line + 1

pub type TileTable { tiles: HashTable<Tile>, runs: Runs }

type Runs {
  cells: List<Cell>,

  // For each size from 0 to a full tile, the starts of the runs that were given up.
  gaps: List<List<u32>>,
  cells_in_gaps: Int,
}

// The tiles' runs don't overlap each other or a gap.
pub spec fn TileTable.is_valid(self) -> Bool {
  opaque
  has_sound_tiles(@tiles)
    and @runs.is_valid()
    and (every key: TileKey { @runs.is_taken(run_of(@tile_at(key))) })
    and every a: TileKey, b: TileKey {
      a == b or are_apart(run_of(@tile_at(a)), run_of(@tile_at(b)))
    }
}

pub spec fn TileTable.tile_at(self, key: TileKey) -> Tile { @tiles.lookup(key) else Tile {} }

pub spec fn TileTable.has(self, key: CellKey) -> Bool {
  has_spot(@tile_at(tile_of(key)).occupied, spot_of(key))
}

pub spec fn TileTable.is_crowded(self, key: CellKey) -> Bool {
  opaque
  has_spot(@tile_at(tile_of(key)).crowded, spot_of(key))
}

pub spec fn TileTable.place_of(self, key: CellKey) -> Int {
  @tile_at(tile_of(key)).start + rank(@tile_at(tile_of(key)).occupied, spot_of(key))
}

// The cell that the table has for a key.
pub spec fn TileTable.stored(self, key: CellKey) -> Cell? {
  opaque
  if @has(key) { @runs.cells.get(@place_of(key)) else Cell.empty() } else { none }
}

// Whether the other tiles are as they were, so that their cells are in the same places.
pub spec fn TileTable.keeps_tiles_but(self, earlier: TileTable, key: TileKey) -> Bool {
  every other: TileKey { other == key or @tile_at(other) == earlier.tile_at(other) }
}

pub spec fn TileTable.keeps_tiles(self, earlier: TileTable) -> Bool {
  every key: TileKey { @tile_at(key) == earlier.tile_at(key) }
}

pub spec fn TileTable.keeps_cell(self, earlier: TileTable, key: CellKey) -> Bool {
  @stored(key) == earlier.stored(key) and @is_crowded(key) == earlier.is_crowded(key)
}

pub fn TileTable.new(hash: Hash) -> TileTable {
  claim result.is_valid()
  claim every key: CellKey { result.stored(key) is none and not result.is_crowded(key) }

  TileTable { tiles: HashTable.new(hash, Tile {}), runs: Runs.new([]) }
}

fn Runs.new(take cells: List<Cell>) -> Runs {
  claim result.cells == cells and result.is_valid()
  claim every run: Run { result.is_taken(run) == run.is_within(cells.size) }

  Runs { cells, gaps: List.filled(spot_count + 1, []), cells_in_gaps: 0 }
}

pub inline fn TileTable.tile(self, key: TileKey) -> Tile {
  claim if @is_valid() { result == @tile_at(key) }

  @tiles.get(key) else Tile {}
}

pub inline fn TileTable.cell(self, place: Int) -> Cell {
  claim every key: CellKey {
    if @has(key) and @place_of(key) == place { @stored(key) == result }
  }

  @runs.cells[place]
}

// Replaces the cell at a place, which has to be the key's.
pub inline fn TileTable.set_cell(edit self, key: ProofOnly<CellKey>, place: Int, cell: Cell) {
  proved require @is_valid() and @has(key) and @place_of(key) == place
  claim @is_valid() and @keeps_tiles(old self)
  claim @stored(key) == cell and @is_crowded(key) == (old self).is_crowded(key)
  claim every other: CellKey { other == key or @keeps_cell(old self, other) }

  spec before = self
  @runs.cells[place] = cell

  prove every other: CellKey { other == key or @stored(other) == before.stored(other) } by {
    cells_have_their_own_places(before, key, other)
  }
}

pub inline fn TileTable.get(self, key: CellKey) -> Cell? {
  claim if @is_valid() { result == @stored(key) }

  tile = @tile(tile_of(key))
  if tile.has(key) { @runs.cells[tile.place_of(spot_of(key))] } else { none }
}

pub inline fn TileTable.prefetch_tile(self, key: TileKey) { @tiles.prefetch(key) }

pub inline fn TileTable.prefetch_tile_to_edit(self, key: TileKey) {
  @tiles.prefetch(key, bucket_count: 2)
}

pub inline fn TileTable.prefetch_cell(self, place: Int) { @runs.cells.prefetch(place) }

pub inline fn TileTable.prefetch_run(self, tile: Tile) {
  for line in 0..=tile.size() / cells_per_line {
    @runs.cells.prefetch(tile.start + cells_per_line * line)
  }
}

// A loop of a fixed length is never mispredicted, so this asks for the last line again and again.
pub inline fn TileTable.prefetch_cells(self, tile: Tile, spots: Spots) {
  if spots == 0 { return }
  first = tile.place_of(spots.trailing_zeros())
  last = tile.place_of(spots.bit_width() - 1)
  for line in 0..most_lines_in_a_run {
    @runs.cells.prefetch(min(first + cells_per_line * line, last))
  }
}

// Records that a cell has gone from one home to several, or back.
pub inline fn TileTable.toggle_crowded(edit self, key: CellKey) {
  proved require @is_valid() and @stored(key) is not none
  claim @is_valid() and @keeps_tiles_but(old self, tile_of(key))
  claim @stored(key) == (old self).stored(key) and @is_crowded(key) != (old self).is_crowded(key)
  claim every other: CellKey { other == key or @keeps_cell(old self, other) }

  tile = @tiles.get(tile_of(key)) else panic("the cell is in the table")
  proof bits_are_spots(tile.crowded, spot_bit(key))
  @tiles.set(tile_of(key), Tile { ..tile, crowded: tile.crowded ^ spot_bit(key) })
}

pub inline fn TileTable.insert(edit self, key: CellKey, cell: Cell) {
  proved require @is_valid() and key >= 16 and @stored(key) is none
  claim @is_valid() and @keeps_tiles_but(old self, tile_of(key))
  claim @stored(key) == cell and @is_crowded(key) == (cell.count > 1)
  claim every other: CellKey { other == key or @keeps_cell(old self, other) }

  crowded = if cell.count > 1 { spot_bit(key) } else { 0 }
  place = @open(proof_only(key), proof_only(key), tile_of(key), spot_bit(key), crowded)
  @set_cell(proof_only(key), place, cell)
}

// Inserts two cells of one home each, as the only quarters of the cell that they're in.
pub inline fn TileTable.insert_pair(edit self, a_key: CellKey, a: Cell, b_key: CellKey, b: Cell) {
  proved require @is_valid() and a_key >= 16 and a_key != b_key and are_siblings(a_key, b_key)
  proved require every key: CellKey {
    if are_siblings(key, a_key) { @stored(key) is none }
  }

  claim @is_valid() and @keeps_tiles_but(old self, tile_of(a_key))
  claim @stored(a_key) == a
    and not @is_crowded(a_key)
    and @stored(b_key) == b
    and not @is_crowded(b_key)
  claim every other: CellKey {
    other == a_key or other == b_key or @keeps_cell(old self, other)
  }

  spec (first, last) = (min(a_key, b_key), max(a_key, b_key))

  place = @open(
    proof_only(first),
    proof_only(last),
    tile_of(a_key),
    spot_bit(a_key) | spot_bit(b_key),
    crowded: 0,
  )
  @set_cell(proof_only(a_key), place + Int(a_key > b_key), a)
  @set_cell(proof_only(b_key), place + Int(b_key > a_key), b)
}

pub inline fn TileTable.remove(edit self, key: CellKey) {
  proved require @is_valid()
  claim @is_valid() and @keeps_tiles_but(old self, tile_of(key))
  claim @stored(key) is none and not @is_crowded(key)
  claim every other: CellKey { other == key or @keeps_cell(old self, other) }

  @close(proof_only(key), proof_only(key), tile_of(key), spot_bit(key))
}

pub inline fn TileTable.remove_with_siblings(edit self, key: CellKey) {
  proved require @is_valid()
  claim @is_valid() and @keeps_tiles_but(old self, tile_of(key))
  claim every other: CellKey {
    if are_siblings(other, key) {
      @stored(other) is none and not @is_crowded(other)
    } else {
      @keeps_cell(old self, other)
    }
  }

  @close(proof_only(key - key % 4), proof_only(key - key % 4 + 3), tile_of(key), siblings_of(key))
}

// Makes room for the first and last cells, which may be the same, and returns the place of the
// first. They and the cells between them have to be empty.
simd fn TileTable.open(
  edit self,
  first: ProofOnly<CellKey>,
  last: ProofOnly<CellKey>,
  key: TileKey,
  spots: Spots,
  crowded: Spots,
) -> Int {
  proved require @is_valid()
    and key != 0
    and tile_of(first) == key
    and tile_of(last) == key
    and first <= last
  proved require every spot in 0..16 {
    has_spot(spots, spot) == (spot == spot_of(first) or spot == spot_of(last))
  }

  proved require every spot in 0..16 {
    if has_spot(crowded, spot) { has_spot(spots, spot) }
  }

  proved require every cell: CellKey {
    if first <= cell <= last { @stored(cell) is none }
  }

  claim @is_valid() and @keeps_tiles_but(old self, key)
  claim @has(first)
    and @place_of(first) == result
    and @is_crowded(first) == has_spot(crowded, spot_of(first))
  claim @has(last)
    and @place_of(last) == result + Int(first < last)
    and @is_crowded(last) == has_spot(crowded, spot_of(last))
  claim every other: CellKey {
    other == first or other == last or @keeps_cell(old self, other)
  }

  spec earlier = self
  found = @tiles.get(key)
  before = found else Tile {}
  proof {
    empty_cells_are_empty_spots(self, first, last)
    the_first_spot(spots, spot_of(first))
    bits_are_spots(before.occupied, spots)
    bits_are_spots(before.crowded, crowded)
    ranks_around_a_block(
      before.occupied | spots,
      spots,
      before.occupied,
      spot_of(first),
      spot_of(last),
    )
    ranks_of_a_pair(before.occupied | spots, spot_of(first), spot_of(last))
  }

  kept_before = before.place_of(spots.trailing_zeros()) - before.start
  start = @runs.widen(before, kept_before, added: Tile { occupied: spots }.size())
  after = Tile { start, occupied: before.occupied | spots, crowded: before.crowded | crowded }
  if found is none { @tiles.insert(key, after) } else { @tiles.set(key, after) }
  proof one_tile_moved(earlier, self, key)
  proof spots_describe_cells(self, earlier, key, before.occupied)
  prove every spot in 0..16 { has_spot(spots, spot) or keeps_bits(after, before, spot) }
  start + kept_before
}

// Removes the cells from the first to the last, which are at these spots.
simd fn TileTable.close(
  edit self,
  first: ProofOnly<CellKey>,
  last: ProofOnly<CellKey>,
  key: TileKey,
  spots: Spots,
) {
  proved require @is_valid() and tile_of(first) == key and tile_of(last) == key and first <= last
  proved require every spot in 0..16 {
    has_spot(spots, spot) == (spot_of(first) <= spot <= spot_of(last))
  }

  claim @is_valid() and @keeps_tiles_but(old self, key)
  claim every cell: CellKey {
    if first <= cell <= last {
      @stored(cell) is none and not @is_crowded(cell)
    } else {
      @keeps_cell(old self, cell)
    }
  }

  spec earlier = self
  before = @tiles.get(key) else panic("the cell is in the table")
  var after = Tile { occupied: before.occupied & ~spots, crowded: before.crowded & ~spots }
  proof {
    zero_is_no_spots()
    the_first_spot(spots, spot_of(first))
    bits_are_spots(before.occupied, spots)
    bits_are_spots(before.crowded, spots)
    ranks_around_a_block(
      before.occupied,
      before.occupied & spots,
      after.occupied,
      spot_of(first),
      spot_of(last),
    )
  }

  if after.occupied == 0 {
    _ = @tiles.remove(key)
    @runs.release(before)
  } else {
    kept_before = before.place_of(spots.trailing_zeros()) - before.start
    after.start = @runs.narrow(before, kept_before, removed: before.size() - after.size())
    @tiles.set(key, after)
  }

  proof one_tile_moved(earlier, self, key)
  prove every spot in 0..16 {
    if has_spot(spots, spot) {
      not has_spot(@tile_at(key).occupied, spot) and not has_spot(@tile_at(key).crowded, spot)
    } else {
      keeps_bits(@tile_at(key), before, spot)
    }
  }
}

// Moves a tile's cells to a longer run, with the room after the first few, and returns its start.
inline fn Runs.widen(edit self, tile: Tile, kept_before: Int, added: Int) -> u32 {
  spec size = rank(tile.occupied, 16)
  proved require @is_valid() and @is_taken(run_of(tile)) and added >= 0
  claim @has_swapped(old self, run_of(tile), Run { start: result, size: size + added })
  claim every at in 0..size {
    @cells.get(result + if at < kept_before { at } else { at + added })
      == (old @cells).get(tile.start + at)
  }

  start = @allocate(tile.size() + added)
  if tile.size() == 0 { return start }

  spec allocated = self
  for at in 0..tile.size() {
    @cells[start + at + Int(at >= kept_before) * added] = @cells[tile.start + at]
  }

  proof writes_keep_the_runs(allocated, self)
  @release(tile)
  start
}

// Moves a tile's cells to a shorter run, without some after the first few, and returns its start.
inline fn Runs.narrow(edit self, tile: Tile, kept_before: Int, removed: Int) -> u32 {
  spec size = rank(tile.occupied, 16) - removed
  proved require @is_valid() and @is_taken(run_of(tile)) and removed >= 0 and size >= 0
  claim @has_swapped(old self, run_of(tile), Run { start: result, size })
  claim every at in 0..size {
    @cells.get(result + at)
      == (old @cells).get(tile.start + if at < kept_before { at } else { at + removed })
  }

  start = @allocate(tile.size() - removed)
  spec allocated = self
  for at in 0..tile.size() - removed {
    @cells[start + at] = @cells[tile.start + at + Int(at >= kept_before) * removed]
  }

  proof writes_keep_the_runs(allocated, self)
  @release(tile)
  start
}

inline fn Runs.allocate(edit self, size: Int) -> u32 {
  proved require @is_valid()
  claim @has_swapped(old self, no_run(), Run { start: result, size })

  if @gaps[size].pop() is some(start) {
    @cells_in_gaps -= size
    return start
  }

  @cells.grow_by(size, Cell.empty())
  u32(@cells.size - size)
}

inline fn Runs.release(edit self, tile: Tile) {
  proved require @is_valid() and @is_taken(run_of(tile))
  claim @has_swapped(old self, run_of(tile), no_run()) and @cells == old @cells

  @gaps[tile.size()].push(tile.start)
  @cells_in_gaps += tile.size()
}

// Call this after each change. It closes the gaps once they're over a third of the list, so that
// the copy's cost is spread over the changes that made them. It returns true if it moved every
// cell.
pub inline fn TileTable.tidy(edit self) -> ignorable Bool {
  proved require @is_valid()
  claim @is_valid() and (result or @keeps_tiles(old self))
  claim every key: CellKey { @keeps_cell(old self, key) }

  has_many_gaps = 3 * @runs.cells_in_gaps > @runs.cells.size + 3 * tolerated_gaps
  if has_many_gaps { @close_gaps() }
  has_many_gaps
}

// Gives memory back, by copying the runs to a new list.
fn TileTable.close_gaps(edit self) {
  proved require @is_valid()
  claim @is_valid() and every key: CellKey { @keeps_cell(old self, key) }

  spec earlier = self
  var packed = List<Cell>()
  packed.reserve_exact(@runs.cells.size - @runs.cells_in_gaps)
  keys = @tiles.stored_keys()
  for at, key in keys {
    // The earlier tiles have their cells in the new list, and the rest are as they were.
    invariant is_packing(earlier, @tiles, packed, keys[..at])

    proof a_key_comes_once(keys, at)
    repack(proof_only(earlier), proof_only(keys[..at]), edit @tiles, key, @runs.cells, edit packed)
  }

  @runs = Runs(packed)
  proof packing_keeps_the_cells(earlier, self, keys)
}

inline fn repack(
  earlier: ProofOnly<TileTable>,
  done: ProofOnly<List<TileKey>>,
  edit tiles: HashTable<Tile>,
  key: TileKey,
  cells: [Cell],
  edit packed: List<Cell>,
) {
  proved require is_packing(earlier, tiles, packed, done)
    and not done.has(key)
    and cells == earlier.runs.cells
  claim is_packing(earlier, tiles, packed, done + [key])

  tile = tiles.get(key) else panic("each key has a tile")
  tiles.set(key, Tile { ..tile, start: u32(packed.size) })
  packed.extend(cells[tile.start..tile.start + tile.size()])
}
