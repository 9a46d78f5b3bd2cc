// Checks that straight after a change, a large map's filtered markers are those of a fresh map that
// has only the matching homes.

import clusters { ClusterMap, Details, Filter, Listing, Marker, Position, Viewport, Zoom }
import random { Rng }

const home_count = 50_000
const check_count = 600

data Home { listing: Listing, details: Details }

// Half of the homes are of a few common kinds, and prices are often on a filter's limit.
fn any_details(edit rng: Rng) -> Details {
  Details {
    kind: rng.below(if rng.chance(0.5) { 4 } else { 64 }),
    price: if rng.chance(0.1) { none } else { any_price(edit rng) },
  }
}

fn any_price(edit rng: Rng) -> u64 { u64(rng.below(20)) * (u64.max_value() / 19) }

fn any_position(homes: [Home], edit rng: Rng) -> Position {
  match rng.below(10) {
    0..=2 if homes.size >= 500 => homes[rng.below(500)].listing.position
    3 => Position.from_degrees(-17.0 + rng.float(), 180.0 - rng.float().powi(4))
    4 => Position.from_degrees(-17.0 + rng.float(), rng.float().powi(4) - 180.0)
    else => Position.from_degrees(51.5 + 0.1 * rng.normal(), 0.1 * rng.normal())
  }
}

fn add(edit map: ClusterMap, edit homes: List<Home>, edit rng: Rng) -> Home {
  listing = Listing { number: rng.next(), position: any_position(homes, edit rng) }
  details = any_details(edit rng)
  map.add(listing.number, listing.position, details.kind, details.price)
  homes.push(Home { listing, details })
  Home { listing, details }
}

// Returns the home that it added, withdrew or amended.
fn change(edit map: ClusterMap, edit homes: List<Home>, edit rng: Rng) -> Home {
  at = rng.below(homes.size)
  match rng.below(3) {
    0 => add(edit map, edit homes, edit rng)
    1 => {
      _ = map.withdraw(homes[at].listing.number)
      homes.swap_remove(at)
    }
    else => {
      details = any_details(edit rng)
      map.amend(homes[at].listing.number, details.kind, details.price)
      homes[at].details = details
      homes[at]
    }
  }
}

fn any_filter(edit rng: Rng) -> Filter {
  share = rng.float().powi(2)
  kinds =
    List.filled_by(64, kind => kind).filter(kind => rng.chance(if kind < 4 { 0.5 } else { share }))
  (a, b) = (any_price(edit rng), any_price(edit rng))
  Filter.new(
    kinds: if rng.chance(0.8) { kinds[..] } else { none },
    lowest_price: if rng.chance(0.3) { min(a, b) } else { none },
    highest_price: if rng.chance(0.3) { max(a, b) } else { none },
  )
}

// It's up to 64 cells wide.
fn screen_around(center: Position, zoom: Zoom, edit rng: Rng) -> Viewport {
  reach = rng.float() * 8.0 * 360.0 / F64(1 << zoom)
  (latitude, longitude) = (center.latitude(), center.longitude())
  Viewport.from_degrees(longitude - reach, latitude - reach, longitude + reach, latitude + reach)
}

// All that a caller can tell about a marker.
data Seen { count: Size, position: Position, splits_at: Zoom?, listings: List<Listing> }

fn shown(map: ClusterMap, markers: [Marker]) -> List<Seen> {
  markers
    .map(marker => {
      (splits_at, listings): (Zoom?, List<Listing>) = match marker {
        :pin(listing) => (none, [listing])
        :bubble(bubble) =>
          (bubble.splits_at, map.listings_in(bubble).sorted_by(listing => listing.number))
      }

      Seen { count: marker.count(), position: marker.position(), splits_at, listings }
    })
    .sorted_by(marker => (marker.position.latitude_e7, marker.position.longitude_e7))
}

fn main() {
  secret = Random.bytes(8).load_le64(0)
  Console.print("with the secret {secret}")
  var map = ClusterMap.new(secret: secret), homes = List<Home>(), rng = random.new(1), seen = 0
  for _ in 0..home_count { _ = add(edit map, edit homes, edit rng) }
  for check in 0..check_count {
    for _ in 0..rng.below(200) { _ = change(edit map, edit homes, edit rng) }
    changed = change(edit map, edit homes, edit rng)
    (filter, zoom) = (any_filter(edit rng), rng.between(0, 21))
    viewport = screen_around(changed.listing.position, zoom, edit rng)

    var fresh = ClusterMap.new()
    for Home { listing, details } in homes {
      if filter.matches(details) { fresh.add(listing.number, listing.position) }
    }

    markers = map.markers(viewport, zoom, filter)
    if shown(map, markers) != shown(fresh, fresh.markers(viewport, zoom)) {
      panic("check {check} differs from a fresh map, at zoom {zoom}")
    }

    seen += markers.size
  }

  if seen < check_count { panic("the screens had only {seen} markers") }
  Console.print("{seen} markers agree")
}
