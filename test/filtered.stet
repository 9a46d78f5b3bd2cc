// Checks that a filtered query's time doesn't depend on homes that it needn't look at, and what
// kinds and prices add to a change's. Times are only compared with each other.

import clusters { ClusterMap, Filter, Position, Viewport, Zoom }
import random
import ./support/timing { check_timing }

const most_times_slower = 3
const tries = 5

// Each map has the same hundred homes in one street in Sydney, and the rest near London.
fn map_of(home_count: Int) -> ClusterMap {
  var map = ClusterMap.new(secret: Random.bytes(8).load_le64(0)), rng = random.new(1)
  for number in 0..100 + home_count {
    position = if number < 100 {
      Position.from_degrees(-33.8886, 151.2 + 0.0001 * F64(number))
    } else {
      Position.from_degrees(51.0 + rng.float(), rng.float())
    }

    map.add(u64(number), position, kind: rng.below(64), price: u64(rng.below(1_000_000)))
  }

  map
}

data Query { viewport: Viewport, zoom: Zoom, filter: Filter }

fn time_query(map: ClusterMap, query: Query) -> Duration {
  start = Clock.monotonic()
  for _ in 0..200 {
    if map.markers(query.viewport, query.zoom, query.filter).is_empty() { panic("nothing matches") }
  }

  (Clock.monotonic() - start) / 200
}

fn check(what: Str, large: ClusterMap, small: ClusterMap, query: Query) {
  check_timing(tries, "{what} is too slow on the larger map", () => {
    (cost, usual) = (time_query(large, query), time_query(small, query))
    Console.print("{what}: {cost}, against {usual}")
    cost <= usual * most_times_slower
  })
}

// Adds the homes and then withdraws them. In between, it amends each if it has a kind and a price.
// Returns the time that it takes to change each home once.
fn time_changes(positions: [Position], has_details: Bool) -> Duration {
  var map = ClusterMap.new(), rng = random.new(2)
  start = Clock.monotonic()
  for number, position in positions {
    if has_details {
      map.add(u64(number), position, kind: rng.below(64), price: rng.next())
    } else {
      map.add(u64(number), position)
    }
  }

  if has_details {
    for number in 0..positions.size { map.amend(u64(number), rng.below(64), rng.next()) }
  }

  for number in 0..positions.size { _ = map.withdraw(u64(number)) }
  (Clock.monotonic() - start) / if has_details { 3 } else { 2 }
}

fn check_changes(flats_per_building: Int) {
  var rng = random.new(1), positions = List<Position>()
  while positions.size < 400_000 {
    positions.grow_by(flats_per_building, Position.from_degrees(51.0 + rng.float(), rng.float()))
  }

  rng.shuffle(edit positions)
  check_timing(tries, "kinds and prices make changes too slow", () => {
    (cost, usual) = (time_changes(positions, true), time_changes(positions, false))
    Console.print("changes to buildings of {flats_per_building}: {cost}, against {usual}")
    cost <= usual * 5
  })
}

fn main() {
  for flats_per_building in [1, 128] { check_changes(flats_per_building) }

  (small, large) = (map_of(100_000), map_of(1_000_000))
  for (what, first) in [("the even kinds", 0), ("the odd kinds", 1)] {
    filter = Filter.new(kinds: List.filled_by(32, at => first + 2 * at))
    check(what, large, small, Query { viewport: Viewport.world(), zoom: 8, filter })
  }

  viewport = Viewport.from_degrees(151.12, -33.93, 151.29, -33.85)
  filter = Filter.new(highest_price: 500_000)
  check("a highest price in Sydney", large, small, Query { viewport, zoom: 14, filter })
}
