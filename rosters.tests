import random

fn numbers_in(rosters: Rosters, key: CellKey) -> List<ListingNumber> {
  var numbers = List<ListingNumber>()
  rosters.add_numbers_in(key, edit numbers)
  numbers.sorted()
}

test "rosters agree with plain lists, before and after each batch" (seed: u32) {
  var rng = random.new(seed), rosters = Rosters.new(Hash.new(0))
  var plain = List.filled(5, List<ListingNumber>()), next: ListingNumber = 0
  for _ in 0..4 * batch_size {
    at = rng.below(plain.size)
    key = u64(16 + at)
    edit numbers = plain[at]
    if numbers.is_empty() or rng.chance(0.5) {
      for _ in 0..if numbers.is_empty() { 2 } else { 1 } {
        rosters.add(key, next)
        numbers.push(next)
        next += 1
      }
    } else {
      rosters.remove(key, numbers.remove(rng.below(numbers.size)))
      if numbers.size == 1 { numbers.clear() }
    }

    expect numbers_in(rosters, key) == numbers

    // Each click reads all of the saved edits, so they mustn't pile up.
    expect rosters.edits.size < batch_size
  }

  rosters.apply_edits()
  for at, numbers in plain { expect numbers_in(rosters, u64(16 + at)) == numbers }
  expect rosters.list.size == plain.count(numbers => not numbers.is_empty())
  expect rosters.places.size() == rosters.list.size
}
