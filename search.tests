// Tests kinds, prices and filtered searches, through the calls that a user has.

import random
import ./clusters {
  ClusterMap, DetailedListing, Details, Filter, Kind, Listing, NotListed, Viewport, Zoom,
}
import ./helpers {
  any_map, are_reordered, at, change_both, filter_for, in_words, london, markers_in_london,
  matching, stands_for, used_map, viewport_of,
}
import ./model
import ./samples { Place, any_details, any_search, bounds_through, position_near }
import ./test/support/answers { by_number, details_of, listings_of, numbers_in, only_bubble }

test "a kind and a price are read back, and forgotten on withdrawal" {
  var map = london()
  expect map.details_of(102) == Details { kind: 2, price: 600_000 }
  expect map.details_of(202) == Details { kind: 3, price: none }
  expect map.details_of(301) == Details { kind: 0, price: none }

  _ = map.withdraw(102)
  expect map.details_of(102) is none
  map.add(102, at(51.5390, -0.1010))
  expect map.details_of(102) == Details { kind: 0, price: none }
}

test "a repeated add is refused, and so are an unknown number and a bad kind" {
  var map = london()
  expect map.add(101, at(51.5362, -0.1033), kind: 2, price: 1) fails :already_listed(101)
  expect map.details_of(101) == Details { kind: 1, price: 450_000 }
  expect map.amend(999, kind: 1, price: 1) fails NotListed { number: 999 }
  expect map.size() == 7 and map.details_of(999) is none
  expect Kind.of(64) is none and Kind.of(-1) is none and Kind.of(0) == 0 and Kind.of(63) == 63
}

fn shown(map: ClusterMap, filter: Filter, zoom: Zoom = 10) -> List<Text> {
  in_words(markers_in_london(map, filter, zoom))
}

const pin_102 = "pin 102 at 51.5390000, -0.1010000"
const pin_301 = "pin 301 at 51.4613000, -0.3037000"

test "a filter shows only the homes of its kinds" {
  map = london()
  expect shown(map, Filter.new()) == [pin_301, "6 at 51.5257166, -0.0971834 split at 11"]
  expect map.markers(Viewport.world(), 10, Filter.new()) == map.markers(Viewport.world(), 10)
  expect shown(map, Filter.new(kinds: [1, 2])) == ["3 at 51.5318333, -0.1003667 split at 11"]
  expect shown(map, Filter.new(kinds: [1, 2]), zoom: 11)
    == ["pin 103 at 51.5203000, -0.0968000", "2 at 51.5376000, -0.1021500 split at 15"]
  expect shown(map, Filter.new(kinds: [2])) == [pin_102]
  expect shown(map, Filter.new(kinds: [0])) == [pin_301]
  expect shown(map, Filter.new(kinds: [5])).is_empty()
  expect shown(map, Filter.new(kinds: [])).is_empty()
}

test "a filter shows only the homes within its prices" {
  map = london()
  between = Filter.new(lowest_price: 450_000, highest_price: 600_000)
  expect shown(map, between) == ["3 at 51.5316000, -0.0994334 split at 11"]
  expect numbers_in(map, only_bubble(markers_in_london(map, between))) == [101, 102, 203]
  expect shown(map, Filter.new(lowest_price: 450_001, highest_price: 600_000)) == [pin_102]

  priced = Filter.new(lowest_price: 0)
  expect shown(map, priced) == ["5 at 51.5269400, -0.0978200 split at 11"]
  expect numbers_in(map, only_bubble(markers_in_london(map, priced))) == [101, 102, 103, 201, 203]
  expect shown(map, Filter.new(kinds: [1, 2], highest_price: 600_000))
    == ["2 at 51.5376000, -0.1021500 split at 15"]
}

test "a filter picks out flats in one building" {
  map = london()
  expect shown(map, Filter.new(kinds: [3, 63])) == ["3 at 51.5196000, -0.0940000 never split"]
  expect numbers_in(map, only_bubble(markers_in_london(map, Filter.new(kinds: [3, 63]))))
    == [201, 202, 203]
  expect shown(map, Filter.new(kinds: [3])) == ["2 at 51.5196000, -0.0940000 never split"]
  expect numbers_in(map, only_bubble(markers_in_london(map, Filter.new(kinds: [3])))) == [201, 202]
  expect shown(map, Filter.new(kinds: [3], highest_price: 300_000))
    == ["pin 201 at 51.5196000, -0.0940000"]
}

test "an older bubble lists the homes that match its filter now" {
  var map = london()
  cheap = Filter.new(highest_price: 450_000)
  expect shown(map, cheap) == ["3 at 51.5251333, -0.0971000 split at 11"]
  kept = only_bubble(markers_in_london(map, cheap))
  expect numbers_in(map, kept) == [101, 201, 203]

  map.amend(102, kind: 1, price: 450_000)
  map.amend(201, kind: 3, price: 450_001)
  expect numbers_in(map, kept) == [101, 102, 203]
  expect shown(map, Filter.new(kinds: [2])).is_empty()
  expect shown(map, Filter.new(kinds: [1])) == ["3 at 51.5318333, -0.1003667 split at 11"]
  expect markers_in_london(map, Filter.new()) == markers_in_london(london(), Filter.new())

  _ = map.withdraw(102)
  map.add(102, at(51.5390, -0.1010))
  expect map.details_of(102) == Details { kind: 0, price: none }
  expect numbers_in(map, kept) == [101, 203]
}

test "a price can be the largest, or 0, or taken away" {
  var map = london()
  map.amend(301, kind: 0, price: u64.max_value())
  expect shown(map, Filter.new(lowest_price: u64.max_value())) == [pin_301]
  map.amend(301, kind: 0, price: 0)
  expect shown(map, Filter.new(highest_price: 0)) == [pin_301]
  map.amend(301, kind: 0, price: none)
  expect shown(map, Filter.new(highest_price: 0)).is_empty()
}

test "details_of follows each change, and an amended home stays put" (place: Place, seed: u32) {
  var rng = random.new(seed), map = any_map(20, edit rng), homes = List<DetailedListing>()
  for _ in 0..100 {
    change_both(edit map, edit homes, :detailed, place, edit rng)
    expect map.size() == homes.size
    for small in 0..24 {
      for number in [u64(small), ~u64(small)] {
        home = homes.first_where(other => other.number == number)
        expect map.details_of(number) == home.map(details_of)
        expect map.position_of(number) == home?.position
      }
    }
  }
}

test "after every change, a filtered search shows the model's markers and listings" (
  place: Place,
  max_zoom: Zoom,
  seed: u32,
) {
  var rng = random.new(seed), map = any_map(max_zoom, edit rng), homes = List<DetailedListing>()
  for _ in 0..150 {
    change_both(edit map, edit homes, :detailed, place, edit rng)
    (search, zoom) = (any_search(edit rng), rng.between(0, 29))
    bounds = bounds_through(position_near(place, edit rng), position_near(place, edit rng))
    markers = map.markers(viewport_of(bounds), zoom, filter_for(search))
    shown_zoom = min(zoom, max_zoom)
    groups = model.groups(listings_of(matching(homes, search)), shown_zoom)
      .filter(group => bounds.overlaps_cell_of(group[0].position, shown_zoom))
    expect markers.size == groups.size
    for group in groups {
      expect markers.any(
        marker => stands_for(marker, group, max_zoom)
          and (marker is not :bubble(bubble)
            or by_number(map.listings_in(bubble)) == by_number(group))
      )
    }
  }
}

// The same homes as another map has, with no kinds or prices.
fn plain_map(listings: [Listing]) -> ClusterMap {
  var map = ClusterMap.new()
  for listing in listings { map.add(listing.number, listing.position) }
  map
}

test "kinds and prices change no unfiltered answer" (place: Place, seed: u32) {
  var rng = random.new(seed)
  (map, homes) = used_map(:detailed, place, 20, edit rng)
  plain = plain_map(listings_of(homes))
  expect map.size() == plain.size() and map.cell_count() == plain.cell_count()
  for zoom in 0..=20 {
    expect are_reordered(map.markers(Viewport.world(), zoom), plain.markers(Viewport.world(), zoom))
  }
}

test "a change that's refused or undone alters no filtered answer" (place: Place, seed: u32) {
  var rng = random.new(seed)
  (used, homes) = used_map(:detailed, place, 20, edit rng)
  var map = copy used
  for home in homes.first_items(3) {
    (number, position) = (home.number, position_near(place, edit rng))
    Details { kind, price } = any_details(edit rng)
    expect map.add(number, position, kind, price) fails :already_listed(_)
    expect map.amend(1000, kind, price) fails NotListed { .. }
    map.add(1000, position, kind, price)
    _ = map.withdraw(1000)
    map.amend(number, kind, price)
    map.amend(number, home.kind, home.price)
  }

  for zoom in 0..=20 {
    filter = filter_for(any_search(edit rng))
    expect are_reordered(
      map.markers(Viewport.world(), zoom, filter),
      used.markers(Viewport.world(), zoom, filter),
    )
  }
}
