// Checks that a tap on a filtered bubble costs about the same however few homes it shows. Times are
// only compared with each other. Each home's price is 100,000 more than its number.

import clusters { Bubble, ClusterMap, Filter, Position, Viewport }

const most_times_slower = 2
const tries = 7

fn add(edit map: ClusterMap, position: Position) {
  number = map.size()
  map.add(u64(number), position, kind: number % 64, price: u64(100_000 + number))
}

// They're all in one cell at zoom 0.
fn add_pairs_until(edit map: ClusterMap, size: Int) {
  while map.size() < size {
    pair = map.size() / 2
    add(
      edit map,
      Position.from_degrees(1.0 + 0.06 * F64(pair % 1000), 1.0 + 0.088 * F64(pair / 1000)),
    )
  }
}

fn only_bubble(map: ClusterMap, filter: Filter) -> Bubble {
  [:bubble(bubble)] = map.markers(Viewport.world(), 0, filter) else panic("there's one bubble")
  bubble
}

type Tap = listing | cheapest

fn time(map: ClusterMap, tap: Tap, bubble: Bubble) -> Duration {
  start = Clock.monotonic()
  shown = match tap {
    :listing => map.listings_in(bubble).size
    :cheapest => map.cheapest_in(bubble, 4).size
  }

  if shown > map.size() { panic("a tap shows more homes than there are") }
  Clock.monotonic() - start
}

// A try that's too slow is repeated, in case something else had the processor.
fn check_tap(what: Str, map: ClusterMap, tap: Tap, narrow: Bubble, whole: Bubble) {
  for _ in 0..tries {
    (cost, usual) = (time(map, tap, narrow), time(map, tap, whole))
    Console.print("{what}, {tap}: {cost} for {narrow.count}, against {usual} for {whole.count}")
    if cost <= usual * most_times_slower { return }
  }

  panic("a tap on a narrow bubble is too slow")
}

fn check_million() {
  cheap = Filter.new(highest_price: 100_002)
  var map = ClusterMap.new(20, secret: 12345)
  add_pairs_until(edit map, 3)
  kept = only_bubble(map, cheap)
  add_pairs_until(edit map, 1_000_000)

  whole = only_bubble(map, Filter.new(lowest_price: 0))
  (of_a_kind, few) = (only_bubble(map, Filter.new(kinds: [5])), only_bubble(map, cheap))
  if whole.count != 1_000_000 or of_a_kind.count != 15_625 { panic("a count is wrong") }
  if map.cheapest_in(of_a_kind, 4).map(home => home.number) != [5, 69, 133, 197] {
    panic("the cheapest of the kind 5 are wrong")
  }

  for bubble in [few, kept] {
    if map.listings_in(bubble).map(home => home.number).sorted() != [0, 1, 2] {
      panic("the cheap homes are wrong")
    }
  }

  for (what, narrow) in [("a kind", of_a_kind), ("a price", few), ("an older bubble", kept)] {
    for tap in Tap.all { check_tap(what, map, tap, narrow, whole) }
  }
}

fn main() { check_million() }
