// Checks a large map's cheapest homes straight after changes, and what they cost beside a click.
// Each home's price is its number.

import clusters { Bubble, ClusterMap, Filter, Listing, Position, Viewport, Zoom }
import random { Rng }
import ./support/timing { check_timing }

const home_count = 50_000
const check_count = 2000
const shown_count = 20
const most_times_slower = 4
const tries = 5

fn any_kind(edit rng: Rng) -> Int {
  rng.below(if rng.chance(0.5) { 4 } else { 64 })
}

// Three in ten are flats, in one of the first hundred homes' buildings.
fn add(edit map: ClusterMap, edit homes: List<Listing>, edit rng: Rng) -> Listing {
  position = if homes.size >= 100 and rng.chance(0.3) {
    homes[rng.below(100)].position
  } else {
    Position.from_degrees(51.5 + 0.1 * rng.normal(), 0.1 * rng.normal())
  }

  home = Listing { number: rng.next(), position }
  map.add(home.number, position, any_kind(edit rng), price: home.number)
  homes.push(home)
  home
}

// Returns the home that it added, withdrew or amended.
fn change(edit map: ClusterMap, edit homes: List<Listing>, edit rng: Rng) -> Listing {
  at = rng.below(homes.size)
  match rng.below(3) {
    0 => add(edit map, edit homes, edit rng)
    1 => {
      _ = map.withdraw(homes[at].number)
      homes.swap_remove(at)
    }
    else => {
      map.amend(homes[at].number, any_kind(edit rng), price: homes[at].number)
      homes[at]
    }
  }
}

fn any_filter(edit rng: Rng) -> Filter {
  share = rng.float()
  kinds = List.filled_by(64, kind => kind).filter(_ => rng.chance(share))
  (a, b) = (rng.next(), rng.next())
  Filter.new(
    kinds: if rng.chance(0.7) { kinds[..] } else { none },
    lowest_price: if rng.chance(0.3) { min(a, b) } else { none },
    highest_price: if rng.chance(0.3) { max(a, b) } else { none },
  )
}

// It's up to 4 cells wide.
fn screen_around(center: Position, zoom: Zoom, edit rng: Rng) -> Viewport {
  reach = rng.float() * 180.0 / F64(1 << zoom)
  (latitude, longitude) = (center.latitude(), center.longitude())
  Viewport.from_degrees(longitude - reach, latitude - reach, longitude + reach, latitude + reach)
}

fn check_bubble(map: ClusterMap, bubble: Bubble, count: Int) {
  listed = map.listings_in(bubble).sorted_by(listing => listing.number)
  shown = map.cheapest_in(bubble, count)
  if shown.map(home => Listing { number: home.number, position: home.position })
      != listed[..min(count, listed.size)] {
    panic("the bubble at {bubble.position} doesn't give its lowest {count} numbers")
  }

  for home in shown {
    if home.price != home.number or home.kind != map.details_of(home.number)?.kind {
      panic("listing {home.number} has the wrong details")
    }
  }
}

fn check_cost(map: ClusterMap, bubble: Bubble) {
  check_timing(tries, "the cheapest few homes are too slow", () => {
    start = Clock.monotonic()
    listed = map.listings_in(bubble).size
    clicked = Clock.monotonic()
    shown = map.cheapest_in(bubble, 4).size
    (cost, click) = (Clock.monotonic() - clicked, clicked - start)
    Console.print("the cheapest {shown} of {listed}: {cost}, against {click} for a click")
    cost <= click * most_times_slower
  })
}

fn main() {
  secret = Random.bytes(8).load_le64(0)
  Console.print("with the secret {secret}")
  var map = ClusterMap.new(secret: secret), homes = List<Listing>(), rng = random.new(1), seen = 0
  for _ in 0..home_count { _ = add(edit map, edit homes, edit rng) }
  for _ in 0..check_count {
    for _ in 0..rng.below(20) { _ = change(edit map, edit homes, edit rng) }
    changed = change(edit map, edit homes, edit rng)
    (filter, zoom) = (any_filter(edit rng), rng.between(0, 21))
    for marker in map.markers(screen_around(changed.position, zoom, edit rng), zoom, filter) {
      :bubble(bubble) = marker else continue
      check_bubble(map, bubble, shown_count)
      seen += 1
    }
  }

  if seen < check_count { panic("the screens had only {seen} bubbles") }
  Console.print("{seen} bubbles agree")

  while homes.size < 1_000_000 { _ = add(edit map, edit homes, edit rng) }
  for marker in map.markers(Viewport.world(), 0) {
    :bubble(bubble) = marker else continue
    check_bubble(map, bubble, Int.max_value())
    check_cost(map, bubble)
  }
}
