import random
import ./clusters { Bubble, ClusterMap, Filter, NegativeCount, Viewport, Zoom, any_map }
import ./filter { filter_for }
import ./model
import ./samples { Place, any_search }
import ./search { Home, change_both, markers_of }

fn at(latitude: F64, longitude: F64) -> Position { Position.from_degrees(latitude, longitude) }

fn london() -> ClusterMap {
  var map = ClusterMap.new()
  map.add(101, at(51.5362, -0.1033), kind: 1, price: 450_000)
  map.add(102, at(51.5390, -0.1010), kind: 2, price: 600_000)
  map.add(103, at(51.5203, -0.0968), kind: 1, price: 700_000)
  map.add(201, at(51.5196, -0.0940), kind: 3, price: 300_000)
  map.add(202, at(51.5196, -0.0940), kind: 3)
  map.add(203, at(51.5196, -0.0940), kind: 63, price: 500_000)
  map.add(301, at(51.4613, -0.3037), kind: 0, price: 100_000)
  map
}

fn only_bubble(map: ClusterMap, filter: Filter, zoom: Zoom = 10) -> Bubble {
  [:bubble(bubble)] = markers_of(map, filter, zoom).filter(marker => marker is :bubble(_))
    else panic("there should be just one bubble")
  bubble
}

fn numbers(map: ClusterMap, bubble: Bubble, count: Int) -> List<u64> {
  map.cheapest_in(bubble, count).map(home => home.number)
}

test "a bubble's cheapest homes come in order, with their details" {
  map = london()
  bubble = only_bubble(map, Filter.new())
  expect bubble.count == 6
  expect markers_of(map, Filter.new()).any(marker => marker is :pin(Listing { number: 301, .. }))
  expect map.cheapest_in(bubble, 1)
    == [DetailedListing { number: 201, position: at(51.5196, -0.094), kind: 3, price: 300_000 }]
  expect numbers(map, bubble, 3) == [201, 101, 203]
}

test "a count can be 0 or the largest, and a negative one is refused" {
  map = london()
  bubble = only_bubble(map, Filter.new())
  expect numbers(map, bubble, each(6, 7, Int.max_value())) == [201, 101, 203, 102, 103, 202]
  expect map.cheapest_in(bubble, 0).is_empty()
  expect map.cheapest_in(bubble, -1) fails NegativeCount { count: -1 }
  expect map.cheapest_in(bubble, Int.min_value()) fails NegativeCount { .. }
}

test "the cheapest homes are chosen among those that match the bubble's filter" {
  map = london()
  expect numbers(map, only_bubble(map, Filter.new(kinds: [1, 2])), 2) == [101, 102]
  expect numbers(map, only_bubble(map, Filter.new(lowest_price: 500_000)), 5) == [203, 102, 103]
}

test "a flat with no price comes after the largest price, and a price of 0 comes first" {
  var map = london()
  flats = only_bubble(map, Filter.new(), zoom: 20)
  expect flats.count == 3 and numbers(map, flats, 2) == [201, 203]
  map.amend(201, kind: 3, price: u64.max_value())
  expect numbers(map, flats, 3) == [203, 201, 202]
  map.amend(202, kind: 3, price: 0)
  expect numbers(map, flats, 1) == [202]
}

test "an older bubble gives the cheapest of the homes that match it now" {
  var map = london()
  kept = only_bubble(map, Filter.new(highest_price: 500_000))
  expect kept.count == 3

  _ = map.withdraw(201)
  map.amend(203, kind: 63, price: 500_001)
  map.amend(103, kind: 1, price: 250_000)
  map.add(104, at(51.53, -0.1), kind: 2, price: 275_000)
  expect numbers(map, kept, 10) == [103, 104, 101]

  for number in [103, 104, 101] { _ = map.withdraw(u64(number)) }
  expect map.cheapest_in(kept, 10).is_empty()
}

test "the secret doesn't choose among homes at the same price, or with none" (secret: u64) {
  price: Price? = each(none, some(450_000))
  var map = ClusterMap.new(secret: secret)
  for number in reverse 0..50 { map.add(u64(number), at(51.5196, -0.0940), price: price) }
  expect numbers(map, only_bubble(map, Filter.new()), 3) == [0, 1, 2]
}

test "after every change, a new or older bubble gives the model's cheapest homes" (
  place: Place,
  max_zoom: Zoom,
  seed: u32,
) {
  var rng = random.new(seed), map = any_map(max_zoom, edit rng), homes = List<Home>()
  var kept = List<(Bubble, model.Search, Zoom)>()
  for _ in 0..150 {
    change_both(edit map, edit homes, place, edit rng)
    (new_search, new_zoom) = (any_search(edit rng), rng.between(0, max_zoom))
    for marker in map.markers(Viewport.world(), new_zoom, filter_for(new_search)) {
      if marker is :bubble(bubble) { kept.push((bubble, new_search, new_zoom)) }
    }

    for (bubble, search, zoom) in kept.last_items(8) {
      cell = model.column_and_row(bubble.position, zoom)
      inside = homes.filter(home => model.column_and_row(home.listing.position, zoom) == cell)
      matching = inside.filter(home => search.is_met_by(home.details)).map(detailed)
      count = rng.between(0, matching.size + 1)
      expect map.cheapest_in(bubble, count) == model.cheapest(matching, count)
    }
  }
}

fn detailed(home: Home) -> DetailedListing {
  (Listing { number, position }, Details { kind, price }) = (home.listing, home.details)
  DetailedListing { number, position, kind, price }
}
