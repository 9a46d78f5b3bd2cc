// Generated homes. Positions that were spread evenly would never share a cell, so these are drawn
// at every scale around a few places, most of them awkward.

import random { Rng }
import ./cell { Listing }
import ./details { Details, Kind, Price }
import ./model { Bounds, Search }
import ./position { Position, full_turn, half_turn, quarter_turn }

pub table Place | latitude_e7: Int | longitude_e7: Int {
  london        | 515_007_000      | -1_246_000
  origin        | 0                | 0
  antimeridian  | -168_000_000     | 1_800_000_000
  top_edge      | 850_511_288      | 900_000_000
  south_pole    | -900_000_000     | -1_800_000_000
}

pub fn position_near(place: Place, edit rng: Rng) -> Position {
  reach = (1 << rng.below(32)) - 1
  latitude = place.latitude_e7 + rng.below(2 * reach + 1) - reach
  longitude = place.longitude_e7 + rng.below(2 * reach + 1) - reach
  turns = if longitude.abs() > half_turn { longitude.sign() } else { 0 }
  Position {
    latitude_e7: i32(latitude.clamp(-quarter_turn, quarter_turn)),
    longitude_e7: i32(longitude - turns * full_turn),
  }
}

// There are few numbers, so that they're often repeated. They include 0 and the largest, and the
// XOR of several is often another.
pub fn listing_near(place: Place, edit rng: Rng) -> Listing {
  small = u64(rng.below(24))
  number = if rng.chance(0.5) { small } else { ~small }
  Listing { number, position: position_near(place, edit rng) }
}

pub fn bounds_through(a: Position, b: Position) -> Bounds {
  Bounds {
    south_west: Position { ..a, latitude_e7: min(a.latitude_e7, b.latitude_e7) },
    north_east: Position { ..b, latitude_e7: max(a.latitude_e7, b.latitude_e7) },
  }
}

// There are few of each, so that filters often match, and prices are often on a limit.
pub const usual_kinds: List<Kind> = [0, 1, 2, 31, 32, 63]
pub const usual_prices: List<Price> = [0, 1, 450_000, 450_001, 1 << 63, u64.max_value()]

pub fn any_price(edit rng: Rng) -> Price? {
  if rng.chance(0.25) { none } else { usual_prices[rng.below(usual_prices.size)] }
}

pub fn any_details(edit rng: Rng) -> Details {
  kind = if rng.chance(0.9) { usual_kinds[rng.below(usual_kinds.size)] } else { rng.below(64) }
  Details { kind, price: any_price(edit rng) }
}

// It's never one that would be refused.
pub fn any_search(edit rng: Rng) -> Search {
  var kinds = List<Int>()
  share = rng.float()
  for kind in 0..64 {
    if rng.chance(share) { kinds.push(kind) }
  }

  var search = Search {
    kinds: if rng.chance(0.8) { kinds } else { none },
    lowest_price: if rng.chance(0.4) { any_price(edit rng) } else { none },
    highest_price: if rng.chance(0.4) { any_price(edit rng) } else { none },
  }

  if search.is_refused() { swap(edit search.lowest_price, edit search.highest_price) }
  search
}
