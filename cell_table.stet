// A flat hash table of the occupied cells at every zoom. Cells are stored in the slots themselves
// and found by linear probing. A removal closes its gap, so turnover leaves no tombstones to slow
// the table down.

import ./cell { Cell }
import ./grid { CellKey }

const vacant: CellKey = 0
const min_slots = 64

// A search ends at a vacant slot, so there always has to be one.
pub type CellTable { slots: List<Cell>, pub readonly size: Size }

pub fn CellTable.new() -> CellTable { CellTable { slots: vacant_slots(min_slots), size: 0 } }

pub fn CellTable.get(self, key: CellKey) -> Cell? {
  cell = @slots[@slot_for(key)]
  if cell.key == vacant { none } else { cell }
}

// Starts loading a key's slot. In a large table nearly every lookup misses the cache, and the
// misses overlap if all the keys are announced before the first is used.
pub fn CellTable.prefetch(self, key: CellKey) { @slots.prefetch(@first_slot(key)) }

// Changes the cell with this key. A cell that isn't there starts out empty, and one that ends up
// empty is removed.
pub inline fn CellTable.update(edit self, key: CellKey, change: fn(edit Cell)) {
  at = @slot_for(key)
  edit cell = @slots[at]
  if cell.key == vacant {
    cell = Cell.empty(key)
    @size += 1
  }

  change(edit cell)
  if cell.count == 0 {
    @close_gap(at)
    @size -= 1
    if @size < @slots.size / 8 and @slots.size > min_slots { @resize(@slots.size / 2) }
  } else if @size > @slots.size / 4 * 3 {
    @resize(@slots.size * 2)
  }
}

// The slot that has this key, or else the vacant one where it belongs.
fn CellTable.slot_for(self, key: CellKey) -> Int {
  var at = @first_slot(key)
  while @slots[at].key != key and @slots[at].key != vacant { at = @next_slot(at) }
  at
}

// Neighboring cells have nearly the same key, so it's mixed well before it picks a slot. The hash's
// high bits do the picking, which lets a resize read and write both tables in order.
fn CellTable.first_slot(self, key: CellKey) -> Int {
  mixed = key *% 0x9e37_79b9_7f4a_7c15
  hash = (mixed ^ (mixed >> 32)) *% 0xd6e8_feb8_6659_fd93
  Int(hash.mul_high(u64(@slots.size)))
}

fn CellTable.next_slot(self, at: Int) -> Int {
  if at + 1 == @slots.size { 0 } else { at + 1 }
}

// How many steps a search takes from one slot to another.
fn CellTable.distance(self, from: Int, to: Int) -> Int {
  if from <= to { to - from } else { to + @slots.size - from }
}

// Empties a slot, and moves back each later cell whose search would have stopped there.
fn CellTable.close_gap(edit self, emptied: Int) {
  var gap = emptied, at = @next_slot(emptied)
  while @slots[at].key != vacant {
    if @distance(@first_slot(@slots[at].key), at) >= @distance(gap, at) {
      @slots[gap] = @slots[at]
      gap = at
    }

    at = @next_slot(at)
  }

  @slots[gap] = Cell.empty(vacant)
}

fn CellTable.resize(edit self, slot_count: Int) {
  for cell in replace(edit @slots, vacant_slots(slot_count)) {
    if cell.key != vacant { @slots[@slot_for(cell.key)] = cell }
  }
}

fn vacant_slots(count: Int) -> List<Cell> { List.filled(count, Cell.empty(vacant)) }
