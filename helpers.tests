// The maps and comparisons that several .tests files share. What the scripts in test/ need too is
// in test/support, since a script can't import a .tests file.

import random { Rng }
import ./clusters {
  ClusterMap, DetailedListing, Details, Filter, Listing, Marker, NotListed, Position, Viewport,
  ViewportError, Zoom,
}
import ./model { Bounds, Search }
import ./samples { Place, any_details, listing_near }
import ./test/support/answers { details_of }

pub fn at(latitude: F64, longitude: F64) -> Position { Position.from_degrees(latitude, longitude) }

pub fn london() -> ClusterMap {
  var map = ClusterMap.new()
  map.add(101, at(51.5362, -0.1033), kind: 1, price: 450_000)
  map.add(102, at(51.5390, -0.1010), kind: 2, price: 600_000)
  map.add(103, at(51.5203, -0.0968), kind: 1, price: 700_000)
  map.add(201, at(51.5196, -0.0940), kind: 3, price: 300_000)
  map.add(202, at(51.5196, -0.0940), kind: 3)
  map.add(203, at(51.5196, -0.0940), kind: 63, price: 450_000)
  map.add(301, at(51.4613, -0.3037))
  map
}

pub fn markers_in_london(map: ClusterMap, filter: Filter, zoom: Zoom = 10) -> List<Marker> {
  map.markers(Viewport.from_degrees(-0.5, 51.3, 0.3, 51.7), zoom, filter)
}

// The markers in words, with the smallest first.
pub fn in_words(markers: [Marker]) -> List<Text> {
  markers.sorted_by(marker => marker.count()).map(marker => match marker {
    :pin(listing) => "pin {listing.number} at {listing.position}"
    :bubble(bubble) => "{bubble.count} at {bubble.position} " + match bubble.splits_at {
      some(split) => "split at {split}"
      none => "never split"
    }
  })
}

pub fn are_reordered<T: Key + Copy>(a: [T], b: [T]) -> Bool {
  a.size == b.size and Set.of(a) == Set.of(b)
}

pub fn viewport_of(bounds: Bounds) -> Viewport fails ViewportError {
  Bounds { south_west, north_east } = bounds
  Viewport.from_degrees(
    south_west.longitude(),
    south_west.latitude(),
    north_east.longitude(),
    north_east.latitude(),
  )
}

pub fn filter_for(search: Search) -> Filter {
  Filter.new(search.kinds.map(kinds => kinds[..]), search.lowest_price, search.highest_price)
}

pub fn matching(homes: [DetailedListing], search: Search) -> List<DetailedListing> {
  homes.filter(home => search.is_met_by(details_of(home)))
}

// Whether a marker is the model's for a cell's homes.
pub fn stands_for(marker: Marker, group: [Listing], max_zoom: Zoom) -> Bool {
  match marker {
    :pin(listing) => group == [listing]
    :bubble(bubble) => group.size > 1
      and bubble.count == group.size
      and bubble.position == model.mean(group)
      and bubble.splits_at == model.split_zoom(group, max_zoom)
  }
}

// Only a large map has a backlog. So that small ones are tested both ways, two in three of these
// have one too, either always or as their size goes up and down.
pub fn any_map(max_zoom: Zoom, edit rng: Rng) -> ClusterMap {
  var map = ClusterMap.new(max_zoom, secret: rng.next())
  if rng.chance(0.67) {
    map.min_size_for_backlog = if rng.chance(0.6) { 0 } else { 20 }
  }

  map
}

// The sorts of random history. In a plain one, no home has a kind or a price. The changes that are
// left over, after the withdrawals and amendments, are adds.
pub table History | withdrawal_share: F64 | amendment_share: F64 | usual_length: Int {
  plain           | 0.4                   | 0.0                  | 100
  detailed        | 0.25                  | 0.25                 | 150
}

// Makes one random change to both the map and a plain list of its homes. Some are refused.
pub fn change_both(
  edit map: ClusterMap,
  edit homes: List<DetailedListing>,
  history: History,
  place: Place,
  edit rng: Rng,
) {
  Listing { number, position } = listing_near(place, edit rng)
  Details { kind, price } = if history is :plain { Details {} } else { any_details(edit rng) }
  found = homes.find_where(home => home.number == number)
  draw = rng.float()
  if draw < history.withdrawal_share {
    expect map.withdraw(number) == found.map(index => homes.remove(index).position)
  } else if draw < history.withdrawal_share + history.amendment_share {
    if found is some(index) {
      map.amend(number, kind, price)
      homes[index] = DetailedListing { ..homes[index], kind, price }
    } else {
      expect map.amend(number, kind, price) fails NotListed { .. }
    }
  } else if found is none {
    map.add(number, position, kind, price)
    homes.push(DetailedListing { number, position, kind, price })
  } else {
    expect map.add(number, position, kind, price) fails :already_listed(_)
  }
}

// A map that has seen listings come and go, and the homes that are left on it.
pub fn used_map(
  history: History,
  place: Place,
  max_zoom: Zoom,
  edit rng: Rng,
) -> (ClusterMap, List<DetailedListing>) {
  var map = any_map(max_zoom, edit rng), homes = List<DetailedListing>()
  for _ in 0..history.usual_length { change_both(edit map, edit homes, history, place, edit rng) }
  (map, homes)
}
