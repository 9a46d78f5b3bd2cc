// Checks that a tap on a filtered bubble costs about the same however few homes it shows. Times are
// only compared with each other. Each home's price is 100,000 more than its number.

import clusters { Bubble, ClusterMap, Filter, Position, Viewport, Zoom }
import random { Rng }
import ./support/answers { cheapest_numbers, numbers_in, only_bubble }
import ./support/timing { check_timing }

const tries = 7

fn add(edit map: ClusterMap, position: Position) {
  number = map.size()
  map.add(u64(number), position, kind: number % 64, price: u64(100_000 + number))
}

// They're all in one cell at zoom 0.
fn add_pairs_until(edit map: ClusterMap, size: Int) {
  while map.size() < size {
    pair = map.size() / 2
    add(
      edit map,
      Position.from_degrees(1.0 + 0.06 * F64(pair % 1000), 1.0 + 0.088 * F64(pair / 1000)),
    )
  }
}

fn world_bubble(map: ClusterMap, filter: Filter) -> Bubble {
  only_bubble(map.markers(Viewport.world(), 0, filter))
}

// Every home has a price, so both of these filters match them all. With no filter, a tap doesn't
// have to read any kinds or prices.
table Yardstick | lowest_price: u64? | most_times_slower: Int {
  any_price     | 0                  | 2
  no_filter     | none               | 3
}

fn Yardstick.filter(self) -> Filter { Filter.new(lowest_price: @lowest_price) }

type Tap = listing | cheapest

fn time_tap(map: ClusterMap, tap: Tap, bubble: Bubble) -> Duration {
  start = Clock.monotonic()
  shown = match tap {
    :listing => map.listings_in(bubble).size
    :cheapest => map.cheapest_in(bubble, 4).size
  }

  if shown > map.size() { panic("a tap shows more homes than there are") }
  Clock.monotonic() - start
}

fn check_tap(
  what: Str,
  map: ClusterMap,
  tap: Tap,
  narrow: Bubble,
  whole: Bubble,
  yardstick: Yardstick,
) {
  check_timing(tries, "a tap on a narrow bubble is too slow", () => {
    (cost, usual) = (time_tap(map, tap, narrow), time_tap(map, tap, whole))
    Console.print(
      "{what}, {tap}: {cost} for {narrow.count}, against {usual} for {whole.count} with {yardstick}"
    )
    cost <= usual * yardstick.most_times_slower
  })
}

// Compares both taps with each yardstick's, unless the cell no longer has a bubble.
fn check_taps(what: Str, map: ClusterMap, narrow: Bubble, zoom: Zoom) {
  for yardstick in Yardstick.all {
    whole = bubble_at(map, narrow.position, zoom, yardstick.filter()) else return
    for tap in Tap.all { check_tap(what, map, tap, narrow, whole, yardstick) }
  }
}

fn check_million() {
  cheap = Filter.new(highest_price: 100_002)
  var map = ClusterMap.new(20, secret: 12345)
  add_pairs_until(edit map, 3)
  kept = world_bubble(map, cheap)
  add_pairs_until(edit map, 1_000_000)

  whole = world_bubble(map, Filter.new(lowest_price: 0))
  (of_a_kind, few) = (world_bubble(map, Filter.new(kinds: [5])), world_bubble(map, cheap))
  if whole.count != 1_000_000 or of_a_kind.count != 15_625 { panic("a count is wrong") }
  if cheapest_numbers(map, of_a_kind, 4) != [5, 69, 133, 197] {
    panic("the cheapest of the kind 5 are wrong")
  }

  for bubble in [few, kept] {
    if numbers_in(map, bubble) != [0, 1, 2] { panic("the cheap homes are wrong") }
  }

  check_taps("a kind", map, of_a_kind, zoom: 0)
  check_taps("a price", map, few, zoom: 0)
  check_taps("an older bubble", map, kept, zoom: 0)
}

// The towns are of all widths, and each has its own number of flats to a building.
fn add_towns_until(edit map: ClusterMap, size: Int, seed: Int) {
  var rng = random.new(seed)
  towns =
    List.filled_by(4, _ => (60.0 * rng.float(), F64(1 << rng.below(10)) / 32.0, rng.between(1, 4)))
  while map.size() < size {
    (corner, width, flat_count) = towns[min(rng.below(towns.size), rng.below(towns.size))]
    position = Position.from_degrees(corner + width * rng.float(), corner + width * rng.float())
    for _ in 0..flat_count { add(edit map, position) }
  }
}

// It matches anything from most homes to hardly any.
fn any_filter(home_count: Int, edit rng: Rng) -> Filter {
  kinds = List.filled_by(1 << rng.below(8), _ => rng.below(64))
  highest_price = u64(100_000 + (home_count >> rng.below(12)))
  match rng.below(3) {
    0 => Filter.new(kinds: kinds)
    1 => Filter.new(highest_price: highest_price)
    else => Filter.new(kinds: kinds, highest_price: highest_price)
  }
}

// The bubble of the cell that has a position.
fn bubble_at(map: ClusterMap, position: Position, zoom: Zoom, filter: Filter) -> Bubble? {
  (latitude, longitude) = (position.latitude(), position.longitude())
  spot = Viewport.from_degrees(longitude, latitude, longitude, latitude)
  if map.markers(spot, zoom, filter) is [:bubble(bubble)] { bubble } else { none }
}

fn keep_bubbles(map: ClusterMap, edit kept: List<(Bubble, Zoom)>, edit rng: Rng) {
  for _ in 0..20 {
    position = map.position_of(u64(rng.below(map.size()))) else continue
    zoom = rng.below(8)
    if bubble_at(map, position, zoom, any_filter(map.size(), edit rng)) is some(bubble) {
      kept.push((bubble, zoom))
    }
  }
}

// Bubbles are kept from when the map was small and from when it was full. Most of the homes in its
// largest town then go, so a cell may now have far more homes than its bubble or far fewer.
fn check_any_taps(seed: Int) {
  var map = ClusterMap.new(20, secret: u64(seed))
  var rng = random.new(seed)
  var kept = List<(Bubble, Zoom)>()
  for size in [1000, 200_000] {
    add_towns_until(edit map, size, seed)
    keep_bubbles(map, edit kept, edit rng)
  }

  some(:bubble(town)) = map.markers(Viewport.world(), 2).max_by(marker => marker.count()) else {
    panic("the map has a town")
  }

  for home in map.listings_in(town)[2000..] { _ = map.withdraw(home.number) }
  if kept.size < 10 { panic("only {kept.size} bubbles were kept") }

  for (narrow, zoom) in kept { check_taps("seed {seed}, zoom {zoom}", map, narrow, zoom) }
}

fn main() {
  for seed in 1..=4 { check_any_taps(seed) }
  check_million()
}
