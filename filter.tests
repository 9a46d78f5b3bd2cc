import random
import ./helpers { filter_for }
import ./model { Search }
import ./samples { any_details, any_search }

test "a bad kind is refused, and so are prices the wrong way round" {
  expect Filter.new(kinds: [64]) fails :bad_kind(64)
  expect Filter.new(kinds: [0, -1]) fails :bad_kind(-1)
  expect Filter.new(lowest_price: 2, highest_price: 1) fails :lowest_above_highest
  expect Filter.new(lowest_price: 1, highest_price: 0) fails :lowest_above_highest
  expect Filter.new([64], lowest_price: 2, highest_price: 1) fails :bad_kind(64)
  expect Filter.new([0, 63, 63], lowest_price: 1, highest_price: 1) succeeds
}

test "a price of 0 isn't the same as no price" {
  for filter in [Filter.new(lowest_price: 0), Filter.new(highest_price: u64.max_value())] {
    expect filter.matches(Details { price: 0 }) and not filter.matches(Details { price: none })
  }

  expect Filter.new().matches(Details { price: none })
}

test "a filter is refused when the model's is" (search: Search) {
  if search.is_refused() {
    expect filter_for(search) fails _
  } else {
    expect filter_for(search) succeeds
  }
}

test "a filter matches what the model's does" (seed: u32) {
  var rng = random.new(seed)
  search = any_search(edit rng)
  for _ in 0..50 {
    details = any_details(edit rng)
    expect filter_for(search).matches(details) == search.is_met_by(details)
  }
}
