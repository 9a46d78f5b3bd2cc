import random
import ./cell { Listing }
import ./position { Position }

const home = Listing { number: 7, position: Position { latitude_e7: 1, longitude_e7: 2 } }

// Adds a home to a cell or takes one away, in both the table and a Map of counts.
fn step(edit table: CellTable, edit counts: Map<CellKey, Int>, key: CellKey, is_adding: Bool) {
  if is_adding {
    table.update(key, (edit cell) => cell.add(home))
    counts.increment(key)
  } else if counts.has(key) {
    table.update(key, (edit cell) => cell.remove(home))
    counts[key] -= 1
    if counts[key] == 0 { counts.swap_remove(key) }
  }
}

fn agrees(table: CellTable, counts: Map<CellKey, Int>) -> Bool {
  table.size() == counts.size
    and table.slots.count(slot => slot != vacant) == counts.size
    and counts.all((key, count) => table.get(key) is some(cell) and cell.count == count)
}

// Keys whose searches begin in a new table's last two slots or its first two.
fn keys_around_the_end() -> List<CellKey> {
  table = CellTable.new()
  var keys = List<CellKey>(), key: CellKey = 1
  while keys.size < 16 {
    if (table.first_slot(hash_of(key)) + 2) % min_slots < 4 { keys.push(key) }
    key += 1
  }

  keys
}

fn expect_kept_apart(keys: [CellKey], seed: u32) {
  var rng = random.new(seed), table = CellTable.new(), counts = Map<CellKey, Int>()
  for _ in 0..100 {
    key = keys[rng.below(keys.size)]
    step(edit table, edit counts, key, not counts.has(key) or rng.chance(0.2))
    expect agrees(table, counts)
    expect keys.all(each_key => (table.get(each_key) is not none) == counts.has(each_key))
  }
}

test "keys that collide, and run past the last slot, are kept apart" (seed: u32) {
  expect_kept_apart(keys_around_the_end(), seed)
}

// A map with a few million cells has thousands of such pairs.
test "keys with the very same hash are kept apart" {
  var seen = Map<u32, CellKey>(), keys = List<CellKey>(), key: CellKey = 1
  while keys.size < 4 {
    if seen.put(hash_of(key), key) is some(earlier) { keys.extend([earlier, key]) }
    key += 1
  }

  for seed in 0..10 { expect_kept_apart(keys, u32(seed)) }
}

test "the table grows with its cells, and gives the memory back" {
  var table = CellTable.new(), counts = Map<CellKey, Int>()
  for is_adding in [true, false] {
    for key in 1..=5000 {
      step(edit table, edit counts, u64(key), is_adding)
      expect table.size() < table.slots.size
      if key % 250 == 0 { expect agrees(table, counts) }
    }
  }

  expect table.size() == 0 and table.slots.size == min_slots and table.cells.size < min_slots
}

test "a steady turnover needs no more memory" {
  var table = CellTable.new(), counts = Map<CellKey, Int>()
  for key in 1..5000 {
    step(edit table, edit counts, u64(key + 20), true)
    step(edit table, edit counts, u64(key), false)
  }

  expect agrees(table, counts) and table.slots.size == min_slots and table.cells.size == 21
}
