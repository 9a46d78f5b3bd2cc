// Checks that a change costs about the same in a large map as in a small one, and in the orders
// that the package returns as in any other. Times are only compared with each other, and the limit
// is far above a busy machine's noise.

import clusters { ClusterMap, Listing, Position, Viewport }
import random
import ./support/answers { listings_behind, listings_of, only_bubble }
import ./support/timing { check_timing, time }

const home_count = 400_000
const most_times_slower = 8
const tries = 3

// What one change takes on average, in nanoseconds.
data Cost { add: Int, withdrawal: Int }

fn map_of(homes: [Listing]) -> ClusterMap {
  var map = ClusterMap.new()
  for home in homes { map.add(home.number, home.position) }
  map
}

fn cost_of(homes: [Listing]) -> Cost {
  start = Clock.monotonic()
  var map = map_of(homes)
  added = Clock.monotonic()
  for home in homes { _ = map.withdraw(home.number) }
  Cost {
    add: (added - start).micros() * 1000 / homes.size,
    withdrawal: (Clock.monotonic() - added).micros() * 1000 / homes.size,
  }
}

fn check_cost(what: Str, homes: [Listing], usual_homes: [Listing]) {
  check_timing(tries, "changes are too slow for {what}", () => {
    (cost, usual) = (cost_of(homes), cost_of(usual_homes))
    Console.print("{what}: {cost}, against {usual}")
    cost.add <= most_times_slower * usual.add
      and cost.withdrawal <= most_times_slower * usual.withdrawal
  })
}

fn check_order(what: Str, homes: [Listing]) {
  var shuffled = copy homes, rng = random.new(2)
  rng.shuffle(edit shuffled)
  check_cost(what, homes, shuffled)
  check_cost("{what}, in reverse", homes.reversed(), shuffled)
}

// The homes as a caller would get them, from the markers and then from each bubble.
fn returned(map: ClusterMap, viewport: Viewport, zoom: Int) -> List<Listing> {
  map.markers(viewport, zoom).flat_map(marker => listings_behind(map, marker))
}

// All of a map's homes, which have to be in one bubble at zoom 0.
fn cheapest_first(map: ClusterMap) -> List<Listing> {
  listings_of(map.cheapest_in(only_bubble(map.markers(Viewport.world(), 0)), map.size()))
}

// Homes at even steps along one street, or in a square of streets.
fn estate(columns: Int, step_e7: Int) -> List<Listing> {
  List.filled_by(home_count / 4, at => {
    position = Position {
      latitude_e7: i32(at / columns * step_e7),
      longitude_e7: i32(at % columns * step_e7),
    }

    Listing { number: u64(at + 1), position }
  })
}

// A click on a small building mustn't look at every listing, as one on the whole map does.
fn check_click(map: ClusterMap, building: Viewport) {
  small = only_bubble(map.markers(building, 0))
  scan = time(() => { _ = returned(map, Viewport.world(), 0) })
  check_timing(tries, "a click is too slow", () => {
    clicked = Clock.monotonic()
    map.listings_in(small).size == small.count and Clock.monotonic() - clicked < scan / 50
  })
}

fn main() {
  var rng = random.new(1)
  homes = List.filled_by(home_count, at => {
    position = Position.from_degrees(51.0 + rng.float(), 1.0 + rng.float())
    Listing { number: u64(at + 1), position }
  })

  check_cost("a map 20 times as large", homes, homes[..home_count / 20])
  for (columns, step_e7) in [
    (home_count, 3433),
    (home_count, 13_733),
    (316, 13_733),
    (316, 878_906),
  ] {
    check_cost(
      "{columns} columns, {step_e7} apart",
      estate(columns, step_e7),
      homes[..home_count / 4],
    )
  }

  var map = map_of(homes)
  check_order("a large bubble's listings", returned(map, Viewport.world(), 0))
  check_order("a large bubble's cheapest homes", cheapest_first(map))
  check_order("the pins", returned(map, Viewport.world(), 20))

  // These are too small a share of the map for a scan, so they come from the building's roster.
  tower = Position.from_degrees(40.0, -74.0)
  for flat in 1..=home_count / 8 { map.add(u64(home_count + flat), tower) }
  check_order(
    "a building's flats",
    returned(map, Viewport.from_degrees(-75.0, 39.0, -73.0, 41.0), 0),
  )

  for flat in 1..=2 {
    map.add(u64(2 * home_count + flat), Position.from_degrees(-34.0, 151.0))
  }

  check_click(map, Viewport.from_degrees(150.0, -35.0, 152.0, -33.0))
}
