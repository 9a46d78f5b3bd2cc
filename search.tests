// Tests kinds, prices and filtered searches, through the calls that a user has.

import random { Rng }
import ./clusters { ClusterMap, Details, Kind, Listing, NotListed, Position, any_map }
import ./samples { Place, any_details, listing_near }

fn at(latitude: F64, longitude: F64) -> Position { Position.from_degrees(latitude, longitude) }

fn london() -> ClusterMap {
  var map = ClusterMap.new()
  map.add(101, at(51.5362, -0.1033), kind: 1, price: 450_000)
  map.add(102, at(51.5390, -0.1010), kind: 2, price: 600_000)
  map.add(103, at(51.5203, -0.0968), kind: 1, price: 700_000)
  map.add(201, at(51.5196, -0.0940), kind: 3, price: 300_000)
  map.add(202, at(51.5196, -0.0940), kind: 3)
  map.add(203, at(51.5196, -0.0940), kind: 63, price: 450_000)
  map.add(301, at(51.4613, -0.3037))
  map
}

test "a kind and a price are read back, and forgotten on withdrawal" {
  var map = london()
  expect map.details_of(102) == Details { kind: 2, price: 600_000 }
  expect map.details_of(202) == Details { kind: 3, price: none }
  expect map.details_of(301) == Details { kind: 0, price: none }

  _ = map.withdraw(102)
  expect map.details_of(102) is none
  map.add(102, at(51.5390, -0.1010))
  expect map.details_of(102) == Details { kind: 0, price: none }
}

test "a repeated add is refused, and so are an unknown number and a bad kind" {
  var map = london()
  expect map.add(101, at(51.5362, -0.1033), kind: 2, price: 1) fails :already_listed(101)
  expect map.details_of(101) == Details { kind: 1, price: 450_000 }
  expect map.amend(999, kind: 1, price: 1) fails NotListed { number: 999 }
  expect map.size() == 7 and map.details_of(999) is none
  expect Kind.of(64) is none and Kind.of(-1) is none and Kind.of(0) == 0 and Kind.of(63) == 63
}

data Home { listing: Listing, details: Details }

// Makes one random change to both the map and a plain list of its homes.
fn change_both(edit map: ClusterMap, edit homes: List<Home>, place: Place, edit rng: Rng) {
  home = Home { listing: listing_near(place, edit rng), details: any_details(edit rng) }
  Listing { number, position } = home.listing
  Details { kind, price } = home.details
  found = homes.find_where(other => other.listing.number == number)
  match (rng.below(4), found) {
    (0, _) => {
      expect map.withdraw(number) == found.map(index => homes.remove(index).listing.position)
    }
    (1, some(index)) => {
      map.amend(number, kind, price)
      homes[index].details = home.details
    }
    (1, none) => expect map.amend(number, kind, price) fails NotListed { .. }
    (_, some(_)) => expect map.add(number, position, kind, price) fails :already_listed(_)
    (_, none) => {
      map.add(number, position, kind, price)
      homes.push(home)
    }
  }
}

test "details_of follows each change, and an amended home stays put" (place: Place, seed: u32) {
  var rng = random.new(seed), map = any_map(20, edit rng), homes = List<Home>()
  for _ in 0..100 {
    change_both(edit map, edit homes, place, edit rng)
    expect map.size() == homes.size
    for small in 0..24 {
      for number in [u64(small), ~u64(small)] {
        home = homes.first_where(other => other.listing.number == number)
        expect map.details_of(number) == home?.details
        expect map.position_of(number) == home?.listing.position
      }
    }
  }
}
