// A flat hash table with 64-bit keys.
//
// A bucket holds four entries, and with 8-byte values it's one cache line. A lookup compares all
// four keys at once, so it has no branch that's hard to predict. An entry whose bucket is full goes
// in the next one that has room. A removal closes its gap, so turnover leaves no tombstones.
//
// A table grows by half when it's over three quarters full, which keeps searches short. It halves
// when it's under an eighth full, which is far enough from that to keep it from going back and
// forth.

part proofs/hash_table

import ./hash { Hash }

const lanes = 4
const all_lanes: u32 = (1 << lanes) - 1
const vacant: u64 = 0

// How many buckets or keys a visit asks for ahead of time, so that its waits for memory overlap.
const buckets_ahead = 32
const keys_ahead = 64

type Bucket<Value: Plain> { keys: [u64; lanes], values: [Value; lanes] }

// A bit for each lane that has this key.
inline fn Bucket.lanes_with(self, key: u64) -> u32 {
  claim (result != 0) == @has(key)
  claim if result != 0 { @keys[first_lane(result)] == key }

  var found: u32 = 0
  for lane in 0..lanes {
    invariant found == @lane_bits(key) & ((1 << lane) - 1)

    found |= if @keys[lane] == key { u32(1) << lane } else { 0 }
  }

  found
}

inline fn Bucket.for_each(self, visit: fn(u64, Value)) {
  var left = @lanes_with(vacant) ^ all_lanes
  while left != 0 {
    visit(@keys[first_lane(left)], @values[first_lane(left)])
    left &= left - 1
  }
}

inline fn first_lane(found: u32) -> Int { found.trailing_zeros() & (lanes - 1) }

pub type HashTable<Value: Plain> {
  pub readonly hash: Hash,
  buckets: List<Bucket<Value>>,
  used_lanes: Size = 0,

  // The key 0 looks like a vacant lane, so its value is kept here.
  value_of_zero: Value? = none,
} where buckets.size > 0

// The value that the table has for a key, wherever it's stored.
pub spec fn HashTable.lookup(self, key: u64) -> Value? {
  opaque
  if key == vacant { @value_of_zero } else { stored_value(@buckets, key) }
}

// No key is there twice, and a search would find each one.
pub spec fn HashTable.is_valid(self) -> Bool {
  opaque
  has_no_repeats(@buckets) and is_searchable(@buckets, @hash)
}

// Whether this is the earlier table, with just this key's value changed.
pub spec fn HashTable.follows(self, earlier: HashTable<Value>, key: u64, value: Value?) -> Bool {
  @is_valid() and identical(@lookup(key), value) and every other: u64 {
    other == key or identical(@lookup(other), earlier.lookup(other))
  }
}

// The filler is any value, and is never returned.
pub fn HashTable.new(hash: Hash, filler: Value) -> HashTable<Value> {
  claim result.is_valid() and result.size() == 0
  claim every key: u64 { result.lookup(key) is none }

  HashTable { hash, buckets: [Bucket { keys: [vacant; lanes], values: [filler; lanes] }] }
}

pub fn HashTable.size(self) -> Int { @used_lanes + Int(@value_of_zero is not none) }

pub inline fn HashTable.get(self, key: u64) -> Value? {
  claim never panics
  claim if @is_valid() { identical(result, @lookup(key)) }

  if key == vacant { return @value_of_zero }
  (at, found) = @search(key)
  if found == 0 { return none }
  proof a_lane_gives_the_value(@buckets, at, first_lane(found))
  @buckets[at].values[first_lane(found)]
}

// The key has to be in the table.
pub inline fn HashTable.set(edit self, key: u64, value: Value) {
  claim if (old self).is_valid() { @follows(old self, key, value) }

  if key == vacant {
    @value_of_zero = value
    return
  }

  (at, found) = @search(key)
  if found == 0 { panic("the key is in the table") }
  spec before = @buckets
  @buckets[at].values[first_lane(found)] = value
  proof {
    a_write_moves_copies(before, @buckets, at)
    one_key_changed(before, @buckets, key)
    a_lane_gives_the_value(@buckets, at, first_lane(found))
  }
}

// An insertion or a removal often goes on past the key's first bucket, so it pays to fetch more.
pub inline fn HashTable.prefetch(self, key: u64, bucket_count: Int = 1) {
  for ahead in 0..bucket_count { @buckets.prefetch(@home_of(key) + ahead) }
}

// The key mustn't be in the table.
pub inline fn HashTable.insert(edit self, key: u64, value: Value) {
  claim if (old self).is_valid() and (old self).lookup(key) is none {
    @follows(old self, key, value) and @size() == (old self).size() + 1
  }

  if key == vacant {
    @value_of_zero = value
    return
  }

  spec before = @buckets
  @used_lanes += 1
  if @used_lanes > @buckets.size * lanes * 3 / 4 { grow(edit @buckets, @hash) }
  place(edit @buckets, @hash, key, value)
  proof {
    copies_give_the_value(before, key, value)
    one_key_changed(before, @buckets, key)
    copies_give_the_value(@buckets, key, value)
  }
}

pub inline fn HashTable.remove(edit self, key: u64) -> Value? {
  claim if (old self).is_valid() {
    identical(result, (old self).lookup(key)) and @follows(old self, key, none)
  }

  claim if result is none { identical(self, old self) } else { @size() == (old self).size() - 1 }

  if key == vacant { return @value_of_zero.take() }
  (at, found) = @search(key)
  if found == 0 { return none }

  lane = first_lane(found)
  value = @buckets[at].values[lane]
  spec before = @buckets
  take_out(edit @buckets, @hash, at, lane)
  @used_lanes -= 1
  if @used_lanes < @buckets.size / 2 { shrink(edit @buckets, @hash) }
  proof {
    a_lane_gives_the_value(before, at, lane)
    one_key_changed(before, @buckets, key)
    copies_give_the_value(@buckets, key, value)
  }

  value
}

// Keys in the order of their hashes would pile up in one part of any table that they were added to,
// and so would those that were left as they were removed. So this takes the buckets by their
// numbers' bits in reverse, which spreads any stretch of the visit evenly over the hashes.
pub inline fn HashTable.for_each(self, visit: fn(u64, Value)) {
  if @value_of_zero is some(value) { visit(0, value) }
  bits = @buckets.size.bit_width()
  for turn in 0..1 << bits {
    @buckets.prefetch(reversed(turn + buckets_ahead, bits))
    if @buckets.get(reversed(turn, bits)) is some(bucket) { bucket.for_each(visit) }
  }
}

// A number's lowest bits, in the opposite order.
inline fn reversed(number: Int, bits: Int) -> Int { Int(u64(number).reverse_bits() >> (64 - bits)) }

// Visits the entries of those keys that are in the table.
pub inline fn HashTable.for_each_of(self, keys: [u64], visit: fn(u64, Value)) {
  for group in keys.chunks(keys_ahead) {
    for key in group { @prefetch(key) }
    for key in group {
      if @get(key) is some(value) { visit(key, value) }
    }
  }
}

// The keys other than 0, in the order of their hashes.
pub fn HashTable.stored_keys(self) -> List<u64> {
  claim if @is_valid() {
    every key: u64 {
      result.count_of(key) == Int(key != 0 and @lookup(key) is not none)
    }
  }

  var keys = List<u64>()
  keys.reserve_exact(@used_lanes)
  for at, bucket in @buckets {
    invariant every key: u64 {
      keys.count_of(key) == if key == vacant { 0 } else { copies(@buckets[..at], key, none) }
    }

    for lane in 0..lanes {
      invariant every key: u64 {
        keys.count_of(key)
          == if key == vacant {
            0
          } else {
            copies(@buckets[..at], key, none) + bucket.copies_before(lane, key, none)
          }
      }

      if bucket.keys[lane] != vacant { keys.push(bucket.keys[lane]) }
    }
  }

  proof copies_give_the_keys(@buckets)
  keys
}

inline fn HashTable.home_of(self, key: u64) -> Int { home_of(key, @hash, @buckets.size) }

// The bucket at which the search for a key ends, and the key's lane there, as a bit.
inline fn HashTable.search(self, key: u64) -> (Int, u32) {
  claim never panics
  claim 0 <= result.0 < @buckets.size
  claim if result.1 != 0 { @buckets[result.0].keys[first_lane(result.1)] == key }
  claim if result.1 == 0 and key != vacant and is_searchable(@buckets, @hash) {
    stored_value(@buckets, key) is none
  }

  spec home = home_bucket(key, @hash, @buckets.size)
  var at = @home_of(key)
  loop {
    invariant every passed in 0..@buckets.size {
      if passes(home, at, passed) { not @buckets[passed].has(key) }
    }

    found = @buckets[at].lanes_with(key)
    if found != 0 or @buckets[at].lanes_with(vacant) != 0 { return (at, found) }
    at = after(at, @buckets.size)
  }
}

// The hash's high bits choose the bucket, which lets a resize read and write the table in order.
inline fn home_of(key: u64, hash: Hash, bucket_count: Size) -> Int {
  claim result == home_bucket(key, hash, bucket_count)

  bucket_for(key, hash, bucket_count)
}

inline fn bucket_for(key: u64, hash: Hash, bucket_count: Size) -> Int {
  claim never panics
  claim terminates
  claim 0 <= result and (bucket_count == 0 or result < bucket_count)

  Int(hash.of(key).mul_high(u64(bucket_count)))
}

inline fn after(at: Int, bucket_count: Size) -> Int {
  if at + 1 == bucket_count { 0 } else { at + 1 }
}

// How many buckets a search passes on its way from one to another.
inline fn distance(from: Int, to: Int, bucket_count: Size) -> Int {
  to - from + Int(to < from) * bucket_count
}

// Writes an entry in a vacant lane.
inline fn fill<Value: Plain>(
  edit buckets: List<Bucket<Value>>,
  at: Int,
  lane: Int,
  key: u64,
  value: Value,
) {
  claim buckets.size == old buckets.size and 0 <= at < buckets.size and 0 <= lane < lanes
  claim has_one_key_replaced(buckets, old buckets, at, lane, key)
  claim if (old buckets)[at].keys[lane] == vacant { has_one_more(buckets, old buckets, key, value) }

  edit bucket = buckets[at]
  bucket.keys[lane] = key
  bucket.values[lane] = value
}

inline fn vacate<Value: Plain>(edit buckets: List<Bucket<Value>>, at: Int, lane: Int) {
  claim buckets.size == old buckets.size and 0 <= at < buckets.size and 0 <= lane < lanes
  claim has_one_key_replaced(buckets, old buckets, at, lane, vacant)
  claim has_one_more(
    old buckets,
    buckets,
    (old buckets)[at].keys[lane],
    (old buckets)[at].values[lane],
  )

  buckets[at].keys[lane] = vacant
}

inline fn place<Value: Plain>(
  edit buckets: List<Bucket<Value>>,
  hash: Hash,
  key: u64,
  value: Value,
) {
  claim has_one_more(buckets, old buckets, key, value)
  claim if is_searchable(old buckets, hash) { is_searchable(buckets, hash) }

  spec home = home_bucket(key, hash, buckets.size)
  var at = home_of(key, hash, buckets.size)
  while buckets[at].lanes_with(vacant) == 0 {
    invariant every passed in 0..buckets.size {
      if passes(home, at, passed) { not buckets[passed].has(vacant) }
    }

    at = after(at, buckets.size)
  }

  fill(edit buckets, at, first_lane(buckets[at].lanes_with(vacant)), key, value)
}

inline fn take_out<Value: Plain>(
  edit buckets: List<Bucket<Value>>,
  hash: Hash,
  at: Int,
  lane: Int,
) {
  proved require 0 <= at < buckets.size and 0 <= lane < lanes
  claim has_one_more(
    old buckets,
    buckets,
    (old buckets)[at].keys[lane],
    (old buckets)[at].values[lane],
  )
  claim if is_searchable(old buckets, hash) { is_searchable(buckets, hash) }

  was_full = buckets[at].lanes_with(vacant) == 0
  vacate(edit buckets, at, lane)
  if was_full { close_gap(edit buckets, hash, at, lane) }
}

// Moves back each later entry whose search would now stop at the bucket that has the gap.
simd fn close_gap<Value: Plain>(
  edit buckets: List<Bucket<Value>>,
  hash: Hash,
  emptied_at: Int,
  emptied_lane: Int,
) {
  proved require has_one_gap(buckets, emptied_at, emptied_lane)
  spec was_searchable = is_searchable_but_for_gap(old buckets, hash, emptied_at, emptied_at)
  claim has_same_entries(buckets, old buckets)
  claim if was_searchable { is_searchable(buckets, hash) }

  var gap_at = emptied_at, gap_lane = emptied_lane, at = emptied_at
  loop {
    invariant 0 <= at < buckets.size and has_one_gap(buckets, gap_at, gap_lane)

    // Only an entry that hasn't been looked at yet can have its search cut short by the gap.
    invariant if was_searchable { is_searchable_but_for_gap(buckets, hash, gap_at, at) }

    at = after(at, buckets.size)
    movable = buckets[at].lanes_that_passed(gap_at, at, hash, buckets.size)
    is_last = buckets[at].lanes_with(vacant) != 0
    if movable != 0 and at != gap_at {
      lane = first_lane(movable)
      (key, value) = (buckets[at].keys[lane], buckets[at].values[lane])
      vacate(edit buckets, at, lane)
      fill(edit buckets, gap_at, gap_lane, key, value)
      (gap_at, gap_lane) = (at, lane)
    }

    if is_last { return }
  }
}

// A bit for each entry of the bucket at `at` whose search goes through the one with the gap.
inline fn Bucket.lanes_that_passed(
  self,
  gap_at: Int,
  at: Int,
  hash: Hash,
  bucket_count: Size,
) -> u32 {
  proved require 0 <= gap_at < bucket_count and 0 <= at < bucket_count
  claim if at != gap_at and result == 0 {
    every lane in 0..lanes { not key_passes(@keys[lane], hash, bucket_count, at, gap_at) }
  }

  claim if at != gap_at and result != 0 {
    key_passes(@keys[first_lane(result)], hash, bucket_count, at, gap_at)
  }

  var found: u32 = 0
  for lane in 0..lanes {
    key = @keys[lane]
    home = home_of(key, hash, bucket_count)
    has_passed = distance(home, at, bucket_count) >= distance(gap_at, at, bucket_count)
    found |= u32(Int(has_passed & (key != vacant))) << lane
  }

  found
}

// Grows in place, so that a large table is never in memory twice. Nearly every entry moves toward
// the end, so working backward puts it among buckets that have been dealt with.
simd fn grow<Value: Plain>(edit buckets: List<Bucket<Value>>, hash: Hash) {
  claim has_same_entries(buckets, old buckets) and is_searchable(buckets, hash)

  empty = Bucket { ..buckets[0], keys: [vacant; lanes] }
  old_size = buckets.size
  buckets.reserve_exact(old_size / 2 + 1)
  buckets.grow_by(old_size / 2 + 1, empty)

  var used = List.filled(buckets.size, u8(0)), stragglers = List<(u64, Value)>()
  for at in reverse 0..old_size {
    invariant old_size <= buckets.size and is_dealt_with(buckets, hash, used, at)
    invariant every key: u64, value: Value? {
      key == vacant
        or copies(buckets, key, value) + copies_in(stragglers, key, value)
          == copies(old buckets, key, value)
    }

    spec before = buckets
    bucket = replace(edit buckets[at], empty)
    proof a_write_moves_copies(before, buckets, at)
    for lane in 0..lanes {
      invariant every key: u64, value: Value? {
        key == vacant
          or copies(buckets, key, value)
              + copies_in(stragglers, key, value)
              + bucket.copies(key, value)
            == copies(old buckets, key, value) + bucket.copies_before(lane, key, value)
      }

      (key, value) = (bucket.keys[lane], bucket.values[lane])
      if key != vacant and not settle(edit buckets, hash, edit used, at, key, value) {
        add_straggler(edit stragglers, key, value)
      }
    }
  }

  for at, (key, value) in stragglers {
    invariant every other: u64, wanted: Value? {
      other == vacant
        or copies(buckets, other, wanted) + copies_in(stragglers[at..], other, wanted)
          == copies(old buckets, other, wanted)
    }

    place(edit buckets, hash, key, value)
  }
}

inline fn add_straggler<Value: Plain>(edit stragglers: List<(u64, Value)>, key: u64, value: Value) {
  claim every other: u64, wanted: Value? {
    copies_in(stragglers, other, wanted)
      == copies_in(old stragglers, other, wanted) + Int(matches(key, value, other, wanted))
  }

  stragglers.push((key, value))
}

// Puts an entry among the buckets from `first` on, if that's where it belongs. `used` says how many
// lanes of each are taken.
inline fn settle<Value: Plain>(
  edit buckets: List<Bucket<Value>>,
  hash: Hash,
  edit used: List<u8>,
  first: Int,
  key: u64,
  value: Value,
) -> Bool {
  proved require key != vacant and is_dealt_with(buckets, hash, used, first)
  claim buckets.size == old buckets.size and is_dealt_with(buckets, hash, used, first)
  claim if result {
    has_one_more(buckets, old buckets, key, value)
  } else {
    identical(buckets, old buckets)
  }

  home = home_of(key, hash, buckets.size)
  var to = home
  while to < used.size and used[to] == lanes { to += 1 }

  if not (first <= to < used.size) { return false }
  fill(edit buckets, to, used[to], key, value)
  used[to] += 1
  true
}

simd fn shrink<Value: Plain>(edit buckets: List<Bucket<Value>>, hash: Hash) {
  claim has_same_entries(buckets, old buckets) and is_searchable(buckets, hash)

  empty = Bucket { ..buckets[0], keys: [vacant; lanes] }
  larger = replace(edit buckets, List.filled(buckets.size / 2, empty))
  for at, bucket in larger {
    invariant is_searchable(buckets, hash) and has_same_entries(buckets, larger[..at])

    proof a_prefix_grows(larger, at)
    for lane in 0..lanes {
      invariant every key: u64, value: Value? {
        key == vacant
          or copies(buckets, key, value)
            == copies(larger[..at], key, value) + bucket.copies_before(lane, key, value)
      }

      if bucket.keys[lane] != vacant {
        place(edit buckets, hash, bucket.keys[lane], bucket.values[lane])
      }
    }
  }
}
