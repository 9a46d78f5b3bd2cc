// Checks a large map's cheapest homes straight after changes, and what they cost beside a click.
// Each home's price is its number.

import clusters { Bubble, ClusterMap, DetailedListing, Details, Price, Viewport }
import random { Rng }
import ./support/answers { by_number, listings_of }
import ./support/traffic { Inputs, Traffic, any_kind, near_london }
import ./support/timing { check_timing }

const home_count = 50_000
const check_count = 2000
const shown_count = 20
const most_times_slower = 4
const tries = 5

data PricedByNumber {}

PricedByNumber is Inputs {
  widest_screen = 4
  share_with_kinds = 0.7

  // Three in ten are flats, in one of the first hundred homes' buildings.
  fn any_home(homes: [DetailedListing], edit rng: Rng) -> DetailedListing {
    is_flat = homes.size >= 100 and rng.chance(0.3)
    position = if is_flat { homes[rng.below(100)].position } else { near_london(edit rng) }
    number = rng.next()
    DetailedListing { number, position, kind: any_kind(edit rng), price: number }
  }

  fn any_details(number: u64, edit rng: Rng) -> Details {
    Details { kind: any_kind(edit rng), price: number }
  }

  fn any_kinds(edit rng: Rng) -> List<Int> {
    share = rng.float()
    List.filled_by(64, kind => kind).filter(_ => rng.chance(share))
  }

  fn any_price_limit(edit rng: Rng) -> Price { rng.next() }
}

fn check_bubble(map: ClusterMap, bubble: Bubble, count: Int) {
  listed = by_number(map.listings_in(bubble))
  shown = map.cheapest_in(bubble, count)
  if listings_of(shown) != listed[..min(count, listed.size)] {
    panic("the bubble at {bubble.position} doesn't give its lowest {count} numbers")
  }

  for home in shown {
    if home.price != home.number or home.kind != map.details_of(home.number)?.kind {
      panic("listing {home.number} has the wrong details")
    }
  }
}

fn check_cost(map: ClusterMap, bubble: Bubble) {
  check_timing(tries, "the cheapest few homes are too slow", () => {
    start = Clock.monotonic()
    listed = map.listings_in(bubble).size
    clicked = Clock.monotonic()
    shown = map.cheapest_in(bubble, 4).size
    (cost, click) = (Clock.monotonic() - clicked, clicked - start)
    Console.print("the cheapest {shown} of {listed}: {cost}, against {click} for a click")
    cost <= click * most_times_slower
  })
}

fn main() {
  var traffic = Traffic<PricedByNumber>.new(), rng = random.new(1), seen = 0
  for _ in 0..home_count { traffic.add(edit rng) }
  for _ in 0..check_count {
    for _ in 0..rng.below(20) { traffic.change(edit rng) }
    changed = traffic.change(edit rng)
    (filter, zoom) = (traffic.any_filter(edit rng), rng.between(0, 21))
    for marker in traffic.map.markers(
      traffic.screen_around(changed, zoom, edit rng),
      zoom,
      filter,
    ) {
      :bubble(bubble) = marker else continue
      check_bubble(traffic.map, bubble, shown_count)
      seen += 1
    }
  }

  if seen < check_count { panic("the screens had only {seen} bubbles") }
  Console.print("{seen} bubbles agree")

  while traffic.homes.size < 1_000_000 { traffic.add(edit rng) }
  for marker in traffic.map.markers(Viewport.world(), 0) {
    :bubble(bubble) = marker else continue
    check_bubble(traffic.map, bubble, Int.max_value())
    check_cost(traffic.map, bubble)
  }
}
