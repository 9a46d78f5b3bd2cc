// Checks that straight after a change, a large map's filtered markers are those of a fresh map that
// has only the matching homes.

import clusters { ClusterMap, DetailedListing, Details, Listing, Marker, Position, Price, Zoom }
import random { Rng }
import ./support/answers { by_number, details_of, listings_behind }
import ./support/traffic { Inputs, Traffic, any_kind, near_london }

const home_count = 50_000
const check_count = 600

// There are only 20 prices, so they're often on a filter's limit.
fn any_price(edit rng: Rng) -> u64 { u64(rng.below(20)) * (u64.max_value() / 19) }

fn any_position(homes: [DetailedListing], edit rng: Rng) -> Position {
  match rng.below(10) {
    0..=2 if homes.size >= 500 => homes[rng.below(500)].position
    3 => Position.from_degrees(-17.0 + rng.float(), 180.0 - rng.float().powi(4))
    4 => Position.from_degrees(-17.0 + rng.float(), rng.float().powi(4) - 180.0)
    else => near_london(edit rng)
  }
}

data FewPrices {}

FewPrices is Inputs {
  widest_screen = 64
  share_with_kinds = 0.8

  fn any_home(homes: [DetailedListing], edit rng: Rng) -> DetailedListing {
    (number, position) = (rng.next(), any_position(homes, edit rng))
    Details { kind, price } = FewPrices.any_details(number, edit rng)
    DetailedListing { number, position, kind, price }
  }

  fn any_details(_number: u64, edit rng: Rng) -> Details {
    Details {
      kind: any_kind(edit rng),
      price: if rng.chance(0.1) { none } else { any_price(edit rng) },
    }
  }

  fn any_kinds(edit rng: Rng) -> List<Int> {
    share = rng.float().powi(2)
    List.filled_by(64, kind => kind).filter(kind => rng.chance(if kind < 4 { 0.5 } else { share }))
  }

  fn any_price_limit(edit rng: Rng) -> Price { any_price(edit rng) }
}

// All that a caller can tell about a marker.
data Seen { count: Size, position: Position, splits_at: Zoom?, listings: List<Listing> }

fn shown(map: ClusterMap, markers: [Marker]) -> List<Seen> {
  markers
    .map(marker => {
      splits_at = if marker is :bubble(bubble) { bubble.splits_at } else { none }
      listings = by_number(listings_behind(map, marker))
      Seen { count: marker.count(), position: marker.position(), splits_at, listings }
    })
    .sorted_by(marker => (marker.position.latitude_e7, marker.position.longitude_e7))
}

fn main() {
  var traffic = Traffic<FewPrices>.new(), rng = random.new(1), seen = 0
  for _ in 0..home_count { traffic.add(edit rng) }
  for check in 0..check_count {
    for _ in 0..rng.below(200) { traffic.change(edit rng) }
    changed = traffic.change(edit rng)
    (filter, zoom) = (traffic.any_filter(edit rng), rng.between(0, 21))
    viewport = traffic.screen_around(changed, zoom, edit rng)

    var fresh = ClusterMap.new()
    for home in traffic.homes {
      if filter.matches(details_of(home)) { fresh.add(home.number, home.position) }
    }

    markers = traffic.map.markers(viewport, zoom, filter)
    if shown(traffic.map, markers) != shown(fresh, fresh.markers(viewport, zoom)) {
      panic("check {check} differs from a fresh map, at zoom {zoom}")
    }

    seen += markers.size
  }

  if seen < check_count { panic("the screens had only {seen} markers") }
  Console.print("{seen} markers agree")
}
