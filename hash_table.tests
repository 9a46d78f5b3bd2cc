import random

type Table = HashTable<Int>

fn empty_table(secret: u64 = 0) -> Table { Table.new(Hash.new(secret), 0) }

// Inserts the key if it's missing and removes it if not, in both the table and a Map.
fn toggle(edit table: Table, edit plain: Map<u64, Int>, key: u64, value: Int) {
  if plain.has(key) {
    expect table.remove(key) == plain.swap_remove(key)
  } else {
    expect table.remove(key) is none
    table.insert(key, value)
    plain[key] = value
  }
}

fn agrees(table: Table, plain: Map<u64, Int>) -> Bool {
  var entries = List<(u64, Int)>()
  table.for_each((key, value) => entries.push((key, value)))
  table.size() == plain.size
    and entries.size == plain.size
    and Map.of_pairs(entries) == plain
    and plain.all((key, value) => table.get(key) == value)
}

fn expect_kept_apart(keys: [u64], seed: u32) {
  var rng = random.new(seed), table = empty_table(), plain = Map<u64, Int>()
  for step in 0..200 {
    toggle(edit table, edit plain, keys[rng.below(keys.size)], step)
    expect agrees(table, plain)
    expect keys.all(key => table.get(key) == plain.get(key))
  }
}

test "any keys are kept apart, including 0 and the largest" (others: List<u64>, seed: u32) {
  var keys: List<u64> = [0, u64.max_value()]
  keys.extend(others)
  expect_kept_apart(keys, seed)
}

// Keys whose searches begin in a table's first eighth or its last, whatever its size.
fn keys_around_the_end() -> List<u64> {
  var table = empty_table(), keys = List<u64>(), key: u64 = 1
  table.buckets.grow_to(8, table.buckets[0])
  while keys.size < 40 {
    if table.home_of(key) is 0 | 7 { keys.push(key) }
    key += 1
  }

  keys
}

test "keys that collide, and run past the last bucket, are kept apart" (seed: u32) {
  expect_kept_apart(keys_around_the_end(), seed)
}

test "the table grows with its keys, and gives the memory back" {
  var table = empty_table(), plain = Map<u64, Int>()
  for _ in 0..2 {
    for key in 1..=5000 {
      toggle(edit table, edit plain, u64(key), key)
      expect table.size() < table.buckets.size * lanes
      if key % 250 == 0 { expect agrees(table, plain) }
    }
  }

  expect table.size() == 0 and table.buckets.size == 1
}

test "a steady turnover needs no more memory" {
  var table = empty_table(), plain = Map<u64, Int>()
  for key in 1..5000 {
    toggle(edit table, edit plain, u64(key + 20), key)
    if key > 20 { toggle(edit table, edit plain, u64(key), key) }
  }

  expect agrees(table, plain) and table.size() == 20 and table.buckets.size <= 7
}

// How many buckets beyond its first the search for a key reads.
fn HashTable.steps_to(self, key: u64) -> Int {
  distance(@home_of(key), @search(key).0, @buckets.size)
}

// 832,040 is a Fibonacci number, which is the worst kind of stride for the hash's last step.
test "evenly spaced keys aren't crowded together" {
  stride = each(1, 1000, 832_040, 1 << 32)
  var table = empty_table(), steps = 0
  for at in 1..=2000 { table.insert(u64(at * stride), at) }
  for at in 1..=2000 { steps += table.steps_to(u64(at * stride)) }
  expect steps < 1000
}

// The average number of steps to a key, in a table that's as full as it gets. It's about 0.27 for
// keys at random.
fn mean_steps(secret: u64, key_at: fn(u64) -> u64) -> F64 {
  var table = empty_table(secret), keys = List<u64>()
  while keys.size < 2000 or table.used_lanes < table.buckets.size * lanes * 3 / 4 {
    keys.push(key_at(u64(keys.size + 1)))
    table.insert(keys[keys.size - 1], 0)
  }

  F64(keys.sum(key => table.steps_to(key))) / F64(keys.size)
}

// Someone who doesn't know the secret can still try patterns that a weak hash keeps together under
// many secrets, such as keys that only differ in their high bits.
test "no secret crowds keys that follow a pattern" {
  var rng = random.new(1)
  for secret in [0, 1, u64.max_value()] + List.filled_by(17, _ => rng.next()) {
    for shift in 0..=52 { expect mean_steps(secret, at => at << shift) < 1.0 }
  }
}

type Bit = Int where 0 <= it < 64

test "keys that crowd a table are spread out by a secret that's one bit away" (
  known: u64,
  bit: Bit,
) {
  known_hash = Hash.new(known)
  var crowd = List<u64>(), key: u64 = 1
  while crowd.size < 3000 {
    if known_hash.of(key) >> 60 == 0 { crowd.push(key) }
    key += 1
  }

  expect mean_steps(known ^ (u64(1) << bit), at => crowd[at - 1]) < 2.0
}

test "keys aren't crowded together by being added or removed in the order of a visit" {
  count = each(3000, 4000, 5000)
  var full = empty_table(), keys = List<u64>()
  for key in 1..=count { full.insert(u64(key), key) }
  full.for_each((key, _) => keys.push(key))

  var table = empty_table(), steps_to_add = 0, steps_to_remove = 0
  for key in keys {
    table.insert(key, 0)
    steps_to_add += table.steps_to(key)
  }

  for key in keys {
    steps_to_remove += full.steps_to(key)
    _ = full.remove(key)
  }

  expect steps_to_remove < count
  expect steps_to_add < count
}

test "a value can be replaced, and the stored keys are all but 0" {
  var table = empty_table()
  for key in 0..50 { table.insert(u64(key), 0) }
  for key in 0..50 { table.set(u64(key), 2 * key) }
  for key in 0..50 { expect table.get(u64(key)) == 2 * key }
  expect table.stored_keys().sorted() == List.filled_by(49, at => u64(at + 1))
}
