// Why the hash table keeps its entries. The proof has two halves, which don't depend on each other.
// Moving entries about keeps the number of copies of each, and no search stops short of its key.

part of hash_table

// Whether an entry has the key that's wanted, and the value too if one is.
spec fn matches<Value: Plain>(key: u64, value: Value, wanted_key: u64, wanted: Value?) -> Bool {
  key == wanted_key and (wanted is none or identical(wanted, some(value)))
}

spec fn Bucket.has(self, key: u64) -> Bool {
  @keys[0] == key or @keys[1] == key or @keys[2] == key or @keys[3] == key
}

spec fn Bucket.lane_bits(self, key: u64) -> u32 {
  u32(
    Int(@keys[0] == key)
      + 2 * Int(@keys[1] == key)
      + 4 * Int(@keys[2] == key)
      + 8 * Int(@keys[3] == key)
  )
}

spec fn Bucket.copies_before(self, lane: Int, key: u64, value: Value?) -> Int {
  Int(lane > 0 and matches(@keys[0], @values[0], key, value))
    + Int(lane > 1 and matches(@keys[1], @values[1], key, value))
    + Int(lane > 2 and matches(@keys[2], @values[2], key, value))
    + Int(lane > 3 and matches(@keys[3], @values[3], key, value))
}

spec fn Bucket.copies(self, key: u64, value: Value?) -> Int { @copies_before(lanes, key, value) }

spec fn copies<Value: Plain>(buckets: [Bucket<Value>], key: u64, value: Value?) -> Int {
  opaque

  claim result >= 0

  buckets.sum(bucket => bucket.copies(key, value))
}

spec fn copies_in<Value: Plain>(entries: [(u64, Value)], key: u64, value: Value?) -> Int {
  entries.count(entry => matches(entry.0, entry.1, key, value))
}

spec fn has_no_repeats<Value: Plain>(buckets: [Bucket<Value>]) -> Bool {
  every key: u64 { key == vacant or copies(buckets, key, none) <= 1 }
}

spec fn has_same_entries<Value: Plain>(a: [Bucket<Value>], b: [Bucket<Value>]) -> Bool {
  every key: u64, value: Value? {
    key == vacant or copies(a, key, value) == copies(b, key, value)
  }
}

spec fn has_one_more<Value: Plain>(
  more: [Bucket<Value>],
  fewer: [Bucket<Value>],
  key: u64,
  value: Value,
) -> Bool {
  every other: u64, wanted: Value? {
    other == vacant
      or copies(more, other, wanted)
        == copies(fewer, other, wanted) + Int(matches(key, value, other, wanted))
  }
}

spec fn stored_value<Value: Plain>(buckets: [Bucket<Value>], key: u64) -> Value? {
  opaque

  claim (result is none) == every at in 0..buckets.size { not buckets[at].has(key) }

  Bucket { keys, values } = buckets[try buckets.find_where(bucket => bucket.has(key))]
  values[
    if keys[0] == key { 0 } else if keys[1] == key { 1 } else if keys[2] == key { 2 } else { 3 }
  ]
}

proof fn a_write_moves_copies<Value: Plain>(
  before: [Bucket<Value>],
  now: [Bucket<Value>],
  at: Int,
) {
  require 0 <= at < before.size,
    now.size == before.size,
    identical(now, before.with_item_at(at, now[at]))
  claim every key: u64, value: Value? {
    copies(now, key, value)
      == copies(before, key, value) - before[at].copies(key, value) + now[at].copies(key, value)
  }
}

proof fn a_prefix_grows<Value: Plain>(buckets: [Bucket<Value>], at: Int) {
  require 0 <= at < buckets.size
  claim every key: u64, value: Value? {
    copies(buckets[..at + 1], key, value)
      == copies(buckets[..at], key, value) + buckets[at].copies(key, value)
  }
}

proof fn copies_give_the_value<Value: Plain>(buckets: [Bucket<Value>], key: u64, value: Value) {
  claim (stored_value(buckets, key) is none) == (copies(buckets, key, none) == 0)
  claim copies(buckets, key, value) <= copies(buckets, key, none)
  claim if copies(buckets, key, none) <= 1 {
    identical(stored_value(buckets, key), some(value)) == (copies(buckets, key, value) == 1)
  }

  if buckets.size > 0 {
    copies_give_the_value(buckets[..buckets.size - 1], key, value)
  }
}

proof fn copies_give_the_keys<Value: Plain>(buckets: [Bucket<Value>]) {
  claim every key: u64 {
    (stored_value(buckets, key) is none) == (copies(buckets, key, none) == 0)
  }
}

proof fn a_lane_gives_the_value<Value: Plain>(buckets: [Bucket<Value>], at: Int, lane: Int) {
  require 0 <= at < buckets.size, 0 <= lane < lanes

  spec key = buckets[at].keys[lane]
  claim if key != vacant and has_no_repeats(buckets) {
    identical(stored_value(buckets, key), some(buckets[at].values[lane]))
  }

  copies_give_the_value(buckets, key, buckets[at].values[lane])
}

// A change to one key's copies leaves the other keys' values alone.
proof fn one_key_changed<Value: Plain>(before: [Bucket<Value>], now: [Bucket<Value>], key: u64) {
  require every other: u64, value: Value? {
    other == vacant or other == key or copies(now, other, value) == copies(before, other, value)
  }

  claim every other: u64 {
    if has_no_repeats(before) and other != vacant and other != key {
      identical(stored_value(now, other), stored_value(before, other))
    }
  } by {
    copies_give_the_keys(before)
    copies_give_the_keys(now)
    if stored_value(before, other) is some(value) {
      copies_give_the_value(before, other, value)
      copies_give_the_value(now, other, value)
    }
  }
}

spec fn home_bucket(key: u64, hash: Hash, bucket_count: Size) -> Int {
  opaque

  claim 0 <= result and (bucket_count == 0 or result < bucket_count)

  bucket_for(key, hash, bucket_count)
}

// Whether a search from one bucket to another, which may go round the end, has left a third behind.
spec fn passes(from: Int, to: Int, bucket: Int) -> Bool {
  if from <= to { from <= bucket < to } else { from <= bucket or bucket < to }
}

spec fn key_passes(key: u64, hash: Hash, bucket_count: Size, at: Int, bucket: Int) -> Bool {
  key != vacant and passes(home_bucket(key, hash, bucket_count), at, bucket)
}

// The search for each entry passes only full buckets.
spec fn is_searchable<Value: Plain>(buckets: [Bucket<Value>], hash: Hash) -> Bool {
  every at in 0..buckets.size, lane in 0..lanes, passed in 0..buckets.size {
    if key_passes(buckets[at].keys[lane], hash, buckets.size, at, passed) {
      not buckets[passed].has(vacant)
    }
  }
}

// The same, but an entry beyond those that were looked at may pass the gap.
spec fn is_searchable_but_for_gap<Value: Plain>(
  buckets: [Bucket<Value>],
  hash: Hash,
  gap_at: Int,
  last_seen: Int,
) -> Bool {
  every at in 0..buckets.size, lane in 0..lanes, passed in 0..buckets.size {
    if key_passes(buckets[at].keys[lane], hash, buckets.size, at, passed) {
      if passed == gap_at { passes(gap_at, at, last_seen) } else { not buckets[passed].has(vacant) }
    }
  }
}

spec fn has_one_gap<Value: Plain>(buckets: [Bucket<Value>], at: Int, lane: Int) -> Bool {
  0 <= at < buckets.size
    and 0 <= lane < lanes
    and buckets[at].keys[lane] == vacant
    and every other in 0..lanes { other == lane or buckets[at].keys[other] != vacant }
}

spec fn has_one_key_replaced<Value: Plain>(
  now: [Bucket<Value>],
  before: [Bucket<Value>],
  at: Int,
  lane: Int,
  key: u64,
) -> Bool {
  now.size == before.size and every other in 0..now.size, other_lane in 0..lanes {
    now[other].keys[other_lane]
      == if other == at and other_lane == lane { key } else { before[other].keys[other_lane] }
  }
}

// While the table grows, the buckets from `first` on fill from lane 0, and no search goes round.
spec fn is_dealt_with<Value: Plain>(
  buckets: [Bucket<Value>],
  hash: Hash,
  used: [u8],
  first: Int,
) -> Bool {
  used.size == buckets.size
    and 0 <= first <= buckets.size
    and (every at in 0..used.size {
      used[at] <= if at < first { 0 } else { lanes }
    })
    and (every at in first..used.size, lane in 0..lanes {
      (buckets[at].keys[lane] != vacant) == (lane < used[at])
    })
    and (every at in first..used.size, lane in 0..lanes {
      buckets[at].keys[lane] == vacant
        or home_bucket(buckets[at].keys[lane], hash, buckets.size) <= at
    })
    and every at in first..used.size, lane in 0..lanes, passed in 0..used.size {
      if key_passes(buckets[at].keys[lane], hash, buckets.size, at, passed) {
        used[passed] == lanes
      }
    }
}
