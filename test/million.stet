// Checks the rules on a million listings, which is enough for the table to grow and shrink many
// times and for thousands of cells to share a hash.

import clusters { ClusterMap, Position, Viewport }
import random

const listing_count = 1_000_000

// Spreads the numbers over all 64 bits.
fn number_of(index: Int) -> u64 { u64(index) *% 0x2545_f491_4f6c_dd1d }

fn check_markers(map: ClusterMap, active: Map<u64, Position>) {
  for zoom in 0..=map.max_zoom {
    var total = 0
    for marker in map.markers(Viewport.world(), zoom) {
      total += marker.count()
      if marker is :pin(pin) and active.get(pin.number) != pin.position {
        panic("pin {pin.number} at zoom {zoom} isn't an active listing")
      }
    }

    if total != active.size {
      panic("zoom {zoom} counts {total} of {active.size} listings")
    }
  }
}

fn main() {
  var map = ClusterMap.new(), active = Map<u64, Position>(), rng = random.new(1)
  for index in 0..listing_count {
    position = Position.from_degrees(51.5 + 0.3 * rng.normal(), 0.5 * rng.normal())
    map.add(number_of(index), position)
    active[number_of(index)] = position
  }

  for remaining in [listing_count, listing_count / 2, 1000, 1, 0] {
    for index in remaining..active.size {
      if map.withdraw(number_of(index)) != active.swap_remove(number_of(index)) {
        panic("listing {index} wasn't where it was put")
      }
    }

    check_markers(map, active)
  }

  if map.cell_count() != 0 { panic("an empty map has {map.cell_count()} cells") }
}
