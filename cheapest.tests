import random
import ./clusters { Bubble, ClusterMap, Filter, NegativeCount, Viewport, Zoom }
import ./helpers { any_map, at, change_both, filter_for, london, markers_in_london, matching }
import ./model
import ./samples { Place, any_search }
import ./test/support/answers { bubble_beside_pins, cheapest_numbers }

// No two prices are the same, and the cheapest home of all is outside the bubble.
fn repriced_london() -> ClusterMap {
  var map = london()
  map.amend(203, kind: 63, price: 500_000)
  map.amend(301, kind: 0, price: 100_000)
  map
}

fn bubble_in_london(map: ClusterMap, filter: Filter, zoom: Zoom = 10) -> Bubble {
  bubble_beside_pins(markers_in_london(map, filter, zoom))
}

test "a bubble's cheapest homes come in order, with their details" {
  map = repriced_london()
  bubble = bubble_in_london(map, Filter.new())
  expect bubble.count == 6
  expect markers_in_london(map, Filter.new())
    .any(marker => marker is :pin(Listing { number: 301, .. }))
  expect map.cheapest_in(bubble, 1)
    == [DetailedListing { number: 201, position: at(51.5196, -0.094), kind: 3, price: 300_000 }]
  expect cheapest_numbers(map, bubble, 3) == [201, 101, 203]
}

test "a count can be 0 or the largest, and a negative one is refused" {
  map = repriced_london()
  bubble = bubble_in_london(map, Filter.new())
  expect cheapest_numbers(map, bubble, each(6, 7, Int.max_value()))
    == [201, 101, 203, 102, 103, 202]
  expect map.cheapest_in(bubble, 0).is_empty()
  expect map.cheapest_in(bubble, -1) fails NegativeCount { count: -1 }
  expect map.cheapest_in(bubble, Int.min_value()) fails NegativeCount { .. }
}

test "the cheapest homes are chosen among those that match the bubble's filter" {
  map = repriced_london()
  expect cheapest_numbers(map, bubble_in_london(map, Filter.new(kinds: [1, 2])), 2) == [101, 102]
  expect cheapest_numbers(map, bubble_in_london(map, Filter.new(lowest_price: 500_000)), 5)
    == [203, 102, 103]
}

test "a flat with no price comes after the largest price, and a price of 0 comes first" {
  var map = repriced_london()
  flats = bubble_in_london(map, Filter.new(), zoom: 20)
  expect flats.count == 3 and cheapest_numbers(map, flats, 2) == [201, 203]
  map.amend(201, kind: 3, price: u64.max_value())
  expect cheapest_numbers(map, flats, 3) == [203, 201, 202]
  map.amend(202, kind: 3, price: 0)
  expect cheapest_numbers(map, flats, 1) == [202]
}

test "an older bubble gives the cheapest of the homes that match it now" {
  var map = repriced_london()
  kept = bubble_in_london(map, Filter.new(highest_price: 500_000))
  expect kept.count == 3

  _ = map.withdraw(201)
  map.amend(203, kind: 63, price: 500_001)
  map.amend(103, kind: 1, price: 250_000)
  map.add(104, at(51.53, -0.1), kind: 2, price: 275_000)
  expect cheapest_numbers(map, kept, 10) == [103, 104, 101]

  for number in [103, 104, 101] { _ = map.withdraw(u64(number)) }
  expect map.cheapest_in(kept, 10).is_empty()
}

test "the secret doesn't choose among homes at the same price, or with none" (secret: u64) {
  price: Price? = each(none, some(450_000))
  var map = ClusterMap.new(secret: secret)
  for number in reverse 0..50 { map.add(u64(number), at(51.5196, -0.0940), price: price) }
  expect cheapest_numbers(map, bubble_in_london(map, Filter.new()), 3) == [0, 1, 2]
}

test "after every change, a new or older bubble gives the model's cheapest homes" (
  place: Place,
  max_zoom: Zoom,
  seed: u32,
) {
  var rng = random.new(seed), map = any_map(max_zoom, edit rng), homes = List<DetailedListing>()
  var kept = List<(Bubble, model.Search, Zoom)>()
  for _ in 0..150 {
    change_both(edit map, edit homes, :detailed, place, edit rng)
    (new_search, new_zoom) = (any_search(edit rng), rng.between(0, max_zoom))
    for marker in map.markers(Viewport.world(), new_zoom, filter_for(new_search)) {
      if marker is :bubble(bubble) { kept.push((bubble, new_search, new_zoom)) }
    }

    for (bubble, search, zoom) in kept.last_items(8) {
      cell = model.column_and_row(bubble.position, zoom)
      inside = homes.filter(home => model.column_and_row(home.position, zoom) == cell)
      wanted = matching(inside, search)
      count = rng.between(0, wanted.size + 1)
      expect map.cheapest_in(bubble, count) == model.cheapest(wanted, count)
    }
  }
}
