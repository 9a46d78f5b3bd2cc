import random { Rng }
import sim
import ./position { Position }

// The keys are those of the 16 cells of one square.
fn any_home(edit rng: Rng) -> KeyedListing {
  position = Position {
    latitude_e7: i32(rng.between(-99, 99)),
    longitude_e7: i32(rng.between(-99, 99)),
  }

  KeyedListing {
    last_key: u64(256 + rng.below(16)),
    listing: Listing { number: rng.next(), position },
  }
}

fn any_square(edit rng: Rng) -> Square {
  Square { last_key: any_home(edit rng).last_key, height: rng.between(0, 2) }
}

fn expect_homes(buildings: Buildings, homes: [KeyedListing], square: Square) {
  var sums = Sums.empty()
  for home in homes {
    if square.has(home.last_key) { sums.add(home.listing) }
  }

  expect buildings.sums_in(square) == sums
  expect buildings.keys().sorted() == Set.of(homes.map(home => home.last_key)).keys().sorted()
  expect buildings.blocks.all(block => block.sums.count > 1)
}

// Only a full list has to ask for memory when it's given one more item.
fn has_spare_room<T: Plain>(edit list: List<T>) -> Bool {
  first = list.first() else return false
  asked = sim.bytes_allocated(() => list.push(first))
  list.pop()
  list.shrink_to_fit()
  asked == 0
}

fn Buildings.has_spare_room(edit self) -> Bool {
  has_spare_room(edit @homes) or has_spare_room(edit @blocks)
}

test "buildings have a plain list's totals and no spare room, after any change" (seed: u32) {
  var rng = random.new(seed), buildings = Buildings.new(), homes = List<KeyedListing>()
  for step in 0..100 {
    if homes.is_empty() or rng.chance(if step < 50 { 0.8 } else { 0.2 }) {
      homes.push(any_home(edit rng))
      buildings.add(homes[homes.size - 1])
    } else {
      buildings.remove(homes.swap_remove(rng.below(homes.size)))
    }

    expect not buildings.has_spare_room()
    expect_homes(buildings, homes, any_square(edit rng))

    square = any_square(edit rng)
    var inside = buildings.split_off(square)
    expect not buildings.has_spare_room() and not inside.has_spare_room()
    expect_homes(inside, homes.filter(home => square.has(home.last_key)), any_square(edit rng))
    expect_homes(
      buildings,
      homes.filter(home => not square.has(home.last_key)),
      any_square(edit rng),
    )

    buildings.extend(inside)
    expect not buildings.has_spare_room()
  }
}
