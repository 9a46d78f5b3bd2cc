// A flat hash table of the occupied cells at every zoom.
//
// The cells are packed in one list, and found through an index of eight-byte slots with linear
// probing. So a probe seldom leaves its cache line, spare room is cheap, and growing moves only the
// slots. A removal closes its gap in the index, so turnover leaves no tombstones to slow it down.

import ./cell { Cell }
import ./grid { CellKey }

// A slot's high half is its key's hash, and its low half is where the cell is in the list.
type Slot = u64

const vacant: Slot = 0
const min_slots = 64

// A hash can choose among 2^32 slots, and at most half of the slots are used.
pub const max_cells = 1 << 31

pub type CellTable {
  slots: List<Slot>,
  cells: List<Cell>,

  // The places in `cells` that were emptied, and can be used again.
  free: List<u32>,
}

pub fn CellTable.new() -> CellTable {
  CellTable { slots: List.filled(min_slots, vacant), cells: [], free: [] }
}

pub fn CellTable.size(self) -> Size { @cells.size - @free.size }

pub fn CellTable.get(self, key: CellKey) -> Cell? {
  slot = @slots[@slot_for(key)]
  if slot == vacant { none } else { @cells[place_in(slot)] }
}

// In a large table, a lookup misses the cache twice: for its slot, and then for its cell. The
// misses of many keys overlap if they're all given to prefetch_slot, and then all to prefetch_cell.
pub fn CellTable.prefetch_slot(self, key: CellKey) { @slots.prefetch(@first_slot(hash_of(key))) }

pub fn CellTable.prefetch_cell(self, key: CellKey) {
  hash = hash_of(key)
  @cells.prefetch(place_in(@slots[@next_candidate(hash, @first_slot(hash))]))
}

// Changes the cell with this key. A cell that isn't there starts out empty, and one that ends up
// empty is removed.
pub inline fn CellTable.update(edit self, key: CellKey, change: fn(edit Cell)) {
  at = @slot_for(key)
  if @slots[at] == vacant { @slots[at] = slot_of(hash_of(key), @store(Cell.empty(key))) }

  place = place_in(@slots[at])
  edit cell = @cells[place]
  change(edit cell)
  if cell.count == 0 {
    @close_gap(at)
    @free.push(place)
    if @size() < @slots.size / 16 and @slots.size > min_slots { @shrink() }
  } else if @size() > @slots.size / 2 {
    @resize_index(@slots.size * 2)
  }
}

// Neighboring cells have nearly the same key, so it's mixed well. The hash is odd, which keeps a
// slot that's in use from looking vacant.
fn hash_of(key: CellKey) -> u32 {
  mixed = key *% 0x9e37_79b9_7f4a_7c15
  u32(((mixed ^ (mixed >> 32)) *% 0xd6e8_feb8_6659_fd93) >> 32) | 1
}

fn slot_of(hash: u32, place: u32) -> Slot { (u64(hash) << 32) | u64(place) }

fn hash_in(slot: Slot) -> u32 { u32(slot >> 32) }

fn place_in(slot: Slot) -> u32 { u32.wrap(slot) }

// The hash's high bits choose the slot, which lets a resize read and write the index in order.
fn CellTable.first_slot(self, hash: u32) -> Int {
  Int((u64(hash) << 32).mul_high(u64(@slots.size)))
}

// The number of slots is a power of two.
fn CellTable.wrap(self, at: Int) -> Int { at & (@slots.size - 1) }

// The first slot from here on that has this hash or is vacant.
inline fn CellTable.next_candidate(self, hash: u32, from: Int) -> Int {
  var at = from
  while (hash_in(@slots[at]) != hash) & (@slots[at] != vacant) { at = @wrap(at + 1) }
  at
}

// The slot that has this key, or else the vacant one where it belongs.
inline fn CellTable.slot_for(self, key: CellKey) -> Int {
  hash = hash_of(key)
  var at = @next_candidate(hash, @first_slot(hash))
  while @slots[at] != vacant and @cells[place_in(@slots[at])].key != key {
    at = @next_candidate(hash, @wrap(at + 1))
  }

  at
}

fn CellTable.store(edit self, cell: Cell) -> u32 {
  if @free.pop() is some(place) {
    @cells[place] = cell
    return place
  }

  @cells.push(cell)
  u32(@cells.size - 1)
}

// Empties a slot, and moves back each later one whose search would have stopped there.
fn CellTable.close_gap(edit self, emptied: Int) {
  var gap = emptied, at = @wrap(emptied + 1)
  while @slots[at] != vacant {
    if @wrap(at - @first_slot(hash_in(@slots[at]))) >= @wrap(at - gap) {
      @slots[gap] = @slots[at]
      gap = at
    }

    at = @wrap(at + 1)
  }

  @slots[gap] = vacant
}

fn CellTable.resize_index(edit self, slot_count: Int) {
  for slot in replace(edit @slots, List.filled(slot_count, vacant)) {
    if slot != vacant { @insert_slot(slot) }
  }
}

fn CellTable.insert_slot(edit self, slot: Slot) {
  var at = @first_slot(hash_in(slot))
  while @slots[at] != vacant { at = @wrap(at + 1) }
  @slots[at] = slot
}

// Gives memory back. The cells keep their order, since a home's own cells are mostly side by side.
fn CellTable.shrink(edit self) {
  @cells.retain(cell => cell.count > 0)
  @cells.shrink_to_fit()
  @free = []
  @slots = List.filled(max(@slots.size / 4, min_slots), vacant)
  for place in 0..@cells.size {
    @insert_slot(slot_of(hash_of(@cells[place].key), u32(place)))
  }
}
