// Random changes and searches on a large map, for test/cheapest.stet and test/fresh.stet.

import clusters {
  ClusterMap, CoordinateError, DetailedListing, Details, Filter, Position, Price, Viewport, Zoom,
}
import random { Rng }

// What each script draws for itself.
pub trait Inputs {
  // How many cells wide a screen can be.
  const widest_screen: Int

  // The share of the filters that have a list of kinds.
  const share_with_kinds: F64

  any_home(homes: [DetailedListing], edit rng: Rng) -> DetailedListing fails CoordinateError
  any_details(number: u64, edit rng: Rng) -> Details
  any_kinds(edit rng: Rng) -> List<Int>
  any_price_limit(edit rng: Rng) -> Price
}

// A map, and a plain list of its homes.
pub type Traffic<I: Inputs> {
  pub readonly map: ClusterMap,
  pub readonly homes: List<DetailedListing> = [],
}

// The secret is printed, so that a failure can be repeated.
pub fn Traffic.new() -> Traffic<I> {
  secret = Random.bytes(8).load_le64(0)
  Console.print("with the secret {secret}")
  Traffic { map: ClusterMap.new(secret: secret) }
}

pub fn Traffic.add(edit self, edit rng: Rng) -> ignorable Position {
  home = I.any_home(@homes, edit rng)
  @map.add(home.number, home.position, home.kind, home.price)
  @homes.push(home)
  home.position
}

// Adds, withdraws or amends a home, and returns its position.
pub fn Traffic.change(edit self, edit rng: Rng) -> ignorable Position {
  at = rng.below(@homes.size)
  DetailedListing { number, position, .. } = @homes[at]
  match rng.below(3) {
    0 => return @add(edit rng)
    1 => {
      _ = @map.withdraw(number)
      @homes.swap_remove(at)
    }
    else => {
      Details { kind, price } = I.any_details(number, edit rng)
      @map.amend(number, kind, price)
      @homes[at] = DetailedListing { number, position, kind, price }
    }
  }

  position
}

pub fn Traffic.any_filter(self, edit rng: Rng) -> Filter {
  kinds = I.any_kinds(edit rng)
  (a, b) = (I.any_price_limit(edit rng), I.any_price_limit(edit rng))
  Filter.new(
    kinds: if rng.chance(I.share_with_kinds) { kinds[..] } else { none },
    lowest_price: if rng.chance(0.3) { min(a, b) } else { none },
    highest_price: if rng.chance(0.3) { max(a, b) } else { none },
  )
}

pub fn Traffic.screen_around(self, center: Position, zoom: Zoom, edit rng: Rng) -> Viewport {
  cell_width = 90.0 / F64(1 << zoom)
  reach = rng.float() * F64(I.widest_screen) * cell_width / 2.0
  (latitude, longitude) = (center.latitude(), center.longitude())
  Viewport.from_degrees(longitude - reach, latitude - reach, longitude + reach, latitude + reach)
}

// Half of the homes are of the kinds 0 to 3.
pub fn any_kind(edit rng: Rng) -> Int {
  rng.below(if rng.chance(0.5) { 4 } else { 64 })
}

pub fn near_london(edit rng: Rng) -> Position {
  Position.from_degrees(51.5 + 0.1 * rng.normal(), 0.1 * rng.normal())
}
