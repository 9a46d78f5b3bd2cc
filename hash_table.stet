// A flat hash table with 64-bit keys.
//
// A bucket holds four entries, and with 8-byte values it's one cache line. A lookup compares all
// four keys at once, so it has no branch that's hard to predict. An entry whose bucket is full goes
// in the next one that has room. A removal closes its gap, so turnover leaves no tombstones.

const lanes = 4
const all_lanes: u32 = (1 << lanes) - 1
const vacant: u64 = 0

type Bucket<Value: Plain> { keys: [u64; lanes], values: [Value; lanes] }

// A bit for each lane that has this key.
inline fn Bucket.lanes_with(self, key: u64) -> u32 {
  var found: u32 = 0
  for lane in 0..lanes {
    found |= if @keys[lane] == key { u32(1) << lane } else { 0 }
  }

  found
}

inline fn Bucket.for_each(self, visit: fn(u64, Value)) {
  var left = @lanes_with(vacant) ^ all_lanes
  while left != 0 {
    visit(@keys[first_lane(left)], @values[first_lane(left)])
    left &= left - 1
  }
}

inline fn first_lane(found: u32) -> Int { found.trailing_zeros() & (lanes - 1) }

// A key is multiplied once for each round of its hash. One round spreads the keys of cells well,
// but numbers that a caller chooses need two, since one would crowd them together at some strides.
pub type HashTable<Value: Plain, rounds> {
  buckets: List<Bucket<Value>>,
  used_lanes: Size = 0,

  // The key 0 looks like a vacant lane, so its value is kept here.
  value_of_zero: Value? = none,
}

// The filler is any value, and is never returned.
pub fn HashTable.new(filler: Value) -> HashTable<Value, rounds> {
  HashTable { buckets: [Bucket { keys: [vacant; lanes], values: [filler; lanes] }] }
}

pub fn HashTable.size(self) -> Int { @used_lanes + Int(@value_of_zero is not none) }

pub inline fn HashTable.get(self, key: u64) -> edit Value? {
  if key == vacant { return @value_of_zero }
  (at, found) = @search(key)
  if found == 0 { none } else { @buckets[at].values[first_lane(found)] }
}

// An insertion or a removal often goes on past the key's first bucket, so it pays to fetch more.
pub inline fn HashTable.prefetch(self, key: u64, bucket_count: Int = 1) {
  for ahead in 0..bucket_count { @buckets.prefetch(@home_of(key) + ahead) }
}

// The key mustn't be in the table.
pub inline fn HashTable.insert(edit self, key: u64, value: Value) {
  if key == vacant {
    @value_of_zero = value
    return
  }

  @used_lanes += 1
  if @used_lanes > @buckets.size * lanes * 3 / 4 { @grow() }
  @place(key, value)
}

pub inline fn HashTable.remove(edit self, key: u64) -> Value? {
  if key == vacant { return @value_of_zero.take() }
  (at, found) = @search(key)
  if found == 0 { return none }

  lane = first_lane(found)
  value = @buckets[at].values[lane]
  was_full = @buckets[at].lanes_with(vacant) == 0
  @buckets[at].keys[lane] = vacant
  if was_full { @close_gap(at, lane) }

  @used_lanes -= 1
  if @used_lanes < @buckets.size / 2 { @shrink() }
  value
}

// Keys in the order of their hashes would pile up in one part of any table that they were added to,
// and so would those that were left as they were removed. So this takes the buckets by their
// numbers' bits in reverse, which spreads any stretch of the visit evenly over the hashes.
pub inline fn HashTable.for_each(self, visit: fn(u64, Value)) {
  if @value_of_zero is some(value) { visit(0, value) }
  bits = @buckets.size.bit_width()
  for turn in 0..1 << bits {
    @buckets.prefetch(reversed(turn + 32, bits))
    if @buckets.get(reversed(turn, bits)) is some(bucket) { bucket.for_each(visit) }
  }
}

// A number's lowest bits, in the opposite order.
inline fn reversed(number: Int, bits: Int) -> Int { Int(u64(number).reverse_bits() >> (64 - bits)) }

// Visits the entries of those keys that are in the table.
pub inline fn HashTable.for_each_of(self, keys: [u64], visit: fn(u64, Value)) {
  for group in keys.chunks(64) {
    for key in group { @prefetch(key) }
    for key in group {
      if @get(key) is some(value) { visit(key, value) }
    }
  }
}

pub fn HashTable.edit_each(edit self, change: fn(edit Value)) {
  if edit @value_of_zero is some(value) { change(edit value) }
  for edit bucket in @buckets {
    for lane in 0..lanes {
      if bucket.keys[lane] != vacant { change(edit bucket.values[lane]) }
    }
  }
}

// The hash's high bits choose the bucket, which lets a resize read and write the table in order.
inline fn HashTable.home_of(self, key: u64) -> Int {
  var mixed = key *% 0x9e37_79b9_7f4a_7c15
  for _ in 1..rounds { mixed = (mixed ^ (mixed >> 32)) *% 0xd6e8_feb8_6659_fd93 }
  Int(mixed.mul_high(u64(@buckets.size)))
}

inline fn HashTable.after(self, at: Int) -> Int {
  if at + 1 == @buckets.size { 0 } else { at + 1 }
}

// The bucket at which the search for a key ends, and the key's lane there, as a bit.
inline fn HashTable.search(self, key: u64) -> (Int, u32) {
  var at = @home_of(key)
  loop {
    found = @buckets[at].lanes_with(key)
    if found != 0 or @buckets[at].lanes_with(vacant) != 0 { return (at, found) }
    at = @after(at)
  }
}

inline fn HashTable.place(edit self, key: u64, value: Value) {
  var at = @home_of(key)
  while @buckets[at].lanes_with(vacant) == 0 { at = @after(at) }
  edit bucket = @buckets[at]
  lane = first_lane(bucket.lanes_with(vacant))
  bucket.keys[lane] = key
  bucket.values[lane] = value
}

// Moves back each later entry whose search would now stop at the bucket that has the gap.
simd fn HashTable.close_gap(edit self, emptied_at: Int, emptied_lane: Int) {
  var gap_at = emptied_at, gap_lane = emptied_lane, at = emptied_at
  loop {
    at = @after(at)
    bucket = @buckets[at]
    var movable: u32 = 0
    for lane in 0..lanes {
      key = bucket.keys[lane]
      has_passed_gap = @distance(@home_of(key), at) >= @distance(gap_at, at)
      movable |= u32(Int(has_passed_gap & (key != vacant))) << lane
    }

    is_last = bucket.lanes_with(vacant) != 0
    if movable != 0 and at != gap_at {
      lane = first_lane(movable)
      @buckets[gap_at].values[gap_lane] = @buckets[at].values[lane]
      @buckets[gap_at].keys[gap_lane] = replace(edit @buckets[at].keys[lane], vacant)
      (gap_at, gap_lane) = (at, lane)
    }

    if is_last { return }
  }
}

// How many buckets a search passes on its way from one to another.
inline fn HashTable.distance(self, from: Int, to: Int) -> Int {
  to - from + Int(to < from) * @buckets.size
}

// Grows in place, so that a large table is never in memory twice. Nearly every entry moves toward
// the end, so working backward puts it among buckets that have been dealt with.
simd fn HashTable.grow(edit self) {
  empty = Bucket { ..@buckets[0], keys: [vacant; lanes] }
  old_size = @buckets.size
  @buckets.reserve_exact(old_size / 2 + 1)
  @buckets.grow_by(old_size / 2 + 1, empty)

  var used = List.filled(@buckets.size, u8(0)), stragglers = List<(u64, Value)>()
  for at in reverse 0..old_size {
    replace(edit @buckets[at], empty).for_each((key, value) => {
      var to = @home_of(key)
      while to < used.size and used[to] == lanes { to += 1 }
      if at <= to < used.size {
        @buckets[to].keys[used[to]] = key
        @buckets[to].values[used[to]] = value
        used[to] += 1
      } else {
        stragglers.push((key, value))
      }
    })
  }

  for (key, value) in stragglers { @place(key, value) }
}

simd fn HashTable.shrink(edit self) {
  empty = Bucket { ..@buckets[0], keys: [vacant; lanes] }
  for bucket in replace(edit @buckets, List.filled(@buckets.size / 2, empty)) {
    bucket.for_each((key, value) => @place(key, value))
  }
}
