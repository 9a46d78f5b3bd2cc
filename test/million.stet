// Checks the rules on a million listings, which is enough for the tables to grow and shrink many
// times, and for the cells to be packed again while changes are in the backlog.

import clusters { ClusterMap, Position, Viewport }
import random
import ./support/answers { listings_behind }

const listing_count = 1_000_000

// Spreads the numbers over all 64 bits.
fn number_of(index: Int) -> u64 { u64(index) *% 0x2545_f491_4f6c_dd1d }

fn check_markers(map: ClusterMap, active: Map<u64, Position>) {
  var marker_count = 0
  for zoom in 0..=map.max_zoom {
    var total = 0
    for marker in map.markers(Viewport.world(), zoom) {
      total += marker.count()
      marker_count += 1
      if marker is :pin(pin) and active.get(pin.number) != pin.position {
        panic("pin {pin.number} at zoom {zoom} isn't an active listing")
      }
    }

    if total != active.size {
      panic("zoom {zoom} counts {total} of {active.size} listings")
    }
  }

  if marker_count != map.cell_count() {
    panic("{map.cell_count()} cells have {marker_count} markers")
  }
}

// Each home is at the last zoom just once, as a pin or in a bubble's listings.
fn check_buildings(map: ClusterMap, active: Map<u64, Position>) {
  var unseen = copy active
  for marker in map.markers(Viewport.world(), map.max_zoom) {
    listings = listings_behind(map, marker)
    if listings.size != marker.count() { panic("the bubble at {marker.position()} is miscounted") }
    for listing in listings {
      if unseen.swap_remove(listing.number) != listing.position {
        panic("listing {listing.number} is repeated, or in the wrong place")
      }
    }
  }
}

fn main() {
  var map = ClusterMap.new(), active = Map<u64, Position>(), rng = random.new(1)
  for index in 0..listing_count {
    // One in five is a flat, in the same building as an earlier listing.
    position = if index > 0 and rng.chance(0.2) {
      active[number_of(rng.below(index))]
    } else {
      Position.from_degrees(51.5 + 0.3 * rng.normal(), 0.5 * rng.normal())
    }

    map.add(number_of(index), position)
    active[number_of(index)] = position
  }

  for remaining in [listing_count, listing_count / 2, 30_000, 1000, 1, 0] {
    for index in remaining..active.size {
      if map.withdraw(number_of(index)) != active.swap_remove(number_of(index)) {
        panic("listing {index} wasn't where it was put")
      }
    }

    check_markers(map, active)
    check_buildings(map, active)
  }

  if map.cell_count() != 0 { panic("an empty map has {map.cell_count()} cells") }
}
