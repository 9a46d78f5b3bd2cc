// Worked examples with exact answers, each of which crosses several modules: filters with and
// without the kind 0, kept bubbles, shallow maps and the antimeridian.

import ./clusters { ClusterMap, Filter, Marker, Position, Viewport, Zoom }
import ./helpers { at, in_words }
import ./test/support/answers { bubble_beside_pins, cheapest_numbers, numbers_in, only_bubble }

const secret: u64 = 12345

fn five_homes(max_zoom: Zoom = 20) -> ClusterMap {
  var map = ClusterMap.new(max_zoom, secret)
  map.add(1, at(51.5196, -0.094), kind: 0, price: 300_000)
  map.add(2, at(51.5196, -0.094), kind: 5, price: 200_000)
  map.add(3, at(51.5203, -0.0968), kind: 0)
  map.add(4, at(51.539, -0.101), kind: 5, price: 100_000)
  map.add(5, at(51.5362, -0.1033), kind: 9, price: 400_000)
  map
}

fn of_kinds(map: ClusterMap, kinds: [Int], zoom: Zoom) -> List<Marker> {
  map.markers(Viewport.world(), zoom, Filter.new(kinds: kinds))
}

test "a bubble that has the kind 0 splits when its own homes do" {
  var map = five_homes()
  expect in_words(of_kinds(map, [0], 10)) == ["2 at 51.5199500, -0.0954000 split at 15"]
  expect numbers_in(map, only_bubble(of_kinds(map, [0], 10))) == [1, 3]
  expect in_words(of_kinds(map, [0, 9], 10)) == ["3 at 51.5253666, -0.0980334 split at 11"]

  map.amend(3, kind: 9, price: none)
  map.amend(4, kind: 9, price: 100_000)
  expect in_words(of_kinds(map, [0], 10)) == ["pin 1 at 51.5196000, -0.0940000"]
  expect in_words(of_kinds(map, [0, 5], 10)) == ["2 at 51.5196000, -0.0940000 never split"]
  expect numbers_in(map, only_bubble(of_kinds(map, [0, 5], 10))) == [1, 2]
}

test "a map whose last zoom is 0 can be filtered at any zoom" {
  var map = five_homes(max_zoom: 0)
  map.add(6, at(48.8566, 2.3522), kind: 5, price: 50_000)
  expect map.size() == 6 and map.cell_count() == 2

  markers = of_kinds(map, [5, 9], 29)
  expect in_words(markers)
    == ["pin 6 at 48.8566000, 2.3522000", "3 at 51.5316000, -0.0994334 never split"]
  expect cheapest_numbers(map, bubble_beside_pins(markers), 2) == [4, 2]
}

test "a bubble from a deeper map lists just its own cell, whatever share of the map that is" {
  kept = bubble_beside_pins(of_kinds(five_homes(), [0, 5], 20))
  var map = five_homes(max_zoom: 3)
  map.add(6, at(51.5196, -0.094), kind: 5, price: 150_000)
  map.add(7, at(51.5196, -0.094), kind: 9, price: 1)
  expect numbers_in(map, kept) == [1, 2, 6] and cheapest_numbers(map, kept, 2) == [6, 2]

  for i in 0..60 { map.add(u64(100 + i), at(F64(i), 100.0), kind: 5, price: 1) }
  expect numbers_in(map, kept) == [1, 2, 6] and cheapest_numbers(map, kept, 2) == [6, 2]
}

test "filtered homes either side of the antimeridian are never grouped" {
  var map = ClusterMap.new(20, secret)
  map.add(1, at(-16.8, 179.999), kind: 5, price: 300)
  map.add(2, at(-16.8, 180.0), kind: 5, price: 100)
  map.add(3, at(-16.8, -180.0), kind: 5, price: 200)
  map.add(4, at(-16.8, -179.999), kind: 9, price: 50)
  fiji = Viewport.from_degrees(west: 179.0, south: -17.0, east: 181.0, north: -16.0)

  of_a_kind = map.markers(fiji, 8, Filter.new(kinds: [5]))
  expect in_words(of_a_kind)
    == ["pin 3 at -16.8000000, -180.0000000", "2 at -16.8000000, 179.9995000 split at 17"]
  expect cheapest_numbers(map, bubble_beside_pins(of_a_kind), 5) == [2, 1]

  cheap = map.markers(fiji, 8, Filter.new(highest_price: 200))
  expect in_words(cheap)
    == ["pin 2 at -16.8000000, 180.0000000", "2 at -16.8000000, -179.9995000 split at 17"]
  expect numbers_in(map, bubble_beside_pins(cheap)) == [3, 4]
}

test "a kind's bubble follows its homes as a street empties" {
  var map = ClusterMap.new(20, secret)
  for i in 0..100 {
    map.add(u64(i), at(51.5, 0.001 * F64(i)), kind: 7 + i % 2, price: u64(1000 - i))
  }

  expect in_words(of_kinds(map, [7], 8)) == ["50 at 51.5000000, 0.0490000 split at 10"]
  kept = only_bubble(of_kinds(map, [7], 8))
  expect cheapest_numbers(map, kept, 3) == [98, 96, 94]

  for i in 0..=95 { _ = map.withdraw(u64(i)) }
  expect numbers_in(map, kept) == [96, 98]
  expect in_words(of_kinds(map, [7], 8)) == ["2 at 51.5000000, 0.0970000 split at 15"]

  map.amend(96, kind: 8, price: 904)
  expect in_words(of_kinds(map, [7], 8)) == ["pin 98 at 51.5000000, 0.0980000"]
}

test "each refusal is shown in plain words" {
  var map = five_homes(), shown = List<Text>()
  bubble = only_bubble(map.markers(Viewport.world(), 10))
  map.add(1, at(51.5196, -0.094)) catch e { shown.push("{e}") }
  map.amend(9, kind: 0, price: none) catch e { shown.push("{e}") }
  _ = map.cheapest_in(bubble, -1) catch e { shown.push("{e}") }
  _ = Filter.new(kinds: [64]) catch e { shown.push("{e}") }
  _ = Filter.new(lowest_price: 2, highest_price: 1) catch e { shown.push("{e}") }
  _ = Position.from_degrees(90.5, 0.0) catch e { shown.push("{e}") }
  _ = Viewport.from_degrees(0.0, south: 2.0, east: 1.0, north: 1.0) catch e { shown.push("{e}") }
  expect shown == [
    "listing 1 is already on the map",
    "listing 9 isn't on the map",
    "the count is -1, and can't be negative",
    "64 isn't a kind, which is from 0 to 63",
    "the filter's lowest price is above its highest",
    "90.5 isn't a latitude",
    "the viewport's south edge is north of its north edge",
  ]
}
