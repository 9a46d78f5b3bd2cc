// The laws that users rely on, for any map that a caller can have. Each is a claim on a function
// that makes the real calls, and is only here for its proof. They follow from the claims on the
// calls themselves, which are in clusters.stet and filter.stet.

part proofs/proved

import ./cell { Listing, ListingNumber, totals_of }
import ./clusters { ClusterMap, Details, Filter, are_markers_in_viewport }
import ./grid {
  CellKey, Zoom, ancestor, contains, key_at, level, levels_are_zooms, outer_keys_are_ancestors,
  outer_keys_lead_up, project,
}
import ./homes {
  Homes, a_home_is_added, a_home_is_counted, a_home_is_taken_away, a_lone_home_stands_for_the_rest,
  counts_follow_the_homes, the_order_of_homes_is_ignored,
}
import ./locate { is_estimated_well }
import ./marker { Marker }
import ./query { tally }
import ./position { Position }
import ./viewport { Viewport, a_place_in_view_has_a_window, the_world_has_every_cell }

// At every zoom level, the counts add up to the number of active listings.
pub fn total_count(map: ClusterMap, zoom: Zoom) -> Int {
  claim result == map.size()

  markers = map.markers(Viewport.world(), zoom)
  proof the_worlds_markers_count_every_home(markers, map.homes(), min(zoom, map.max_zoom))
  markers.sum(marker => Int(marker.count()))
}

// A pin has the exact number and position of an active listing, and a bubble has at least two. So
// an empty cell has no marker.
pub fn checked_markers(map: ClusterMap, viewport: Viewport, zoom: Zoom) -> List<Marker> {
  claim every marker in result {
    match marker {
      :pin(listing) => map.position_of(listing.number) == listing.position
      :bubble(bubble) => bubble.count >= 2
    }
  }

  markers = map.markers(viewport, zoom)
  prove every marker in markers {
    match marker {
      :pin(listing) => map.homes().listings.has(listing)
      :bubble(bubble) => bubble.count >= 2
    }
  } by {
    key = marker.cell_key(min(zoom, map.max_zoom), map.max_zoom)
    if marker is :pin(listing) {
      a_lone_home_stands_for_the_rest(map.homes(), key, key, listing)
    }
  }

  markers
}

// A home in view has exactly one marker for the cell that it projects to. If it's alone there, that
// marker is its own pin.
pub fn markers_around(
  map: ClusterMap,
  home: Listing,
  viewport: Viewport,
  zoom: Zoom,
) -> List<Marker> {
  spec key = key_at(project(home.position), zoom)
  spec is_in_view =
    map.position_of(home.number) == home.position and viewport.includes(project(home.position))
  claim if is_in_view and zoom <= map.max_zoom and is_estimated_well(home.position.latitude_e7) {
    tally(result, key, zoom, map.max_zoom) == 1
      and (map.homes().count(key) > 1 or result.has(:pin(home)))
  }

  markers = map.markers(viewport, zoom)
  proof if is_in_view and zoom <= map.max_zoom and is_estimated_well(home.position.latitude_e7) {
    a_home_is_in_its_projected_cell(map.homes(), home, zoom)
    a_home_is_counted(map.homes(), home, key)
    a_place_in_view_has_a_window(viewport, project(home.position), zoom)
    if markers.first_where(marker => marker.cell_key(zoom, map.max_zoom) == key) is some(marker) {
      one_home_is_its_own_pin(marker, home)
    }
  }

  markers
}

// A marker is never drawn outside an area that has all of its homes.
pub fn markers_for_area(
  map: ClusterMap,
  viewport: Viewport,
  zoom: Zoom,
  filter: Filter,
  area: Area,
) -> List<Marker> {
  spec homes = map.homes_matching(filter)
  spec shown_zoom = min(zoom, map.max_zoom)
  claim if not filter.limits_price() {
    every marker in result {
      if area.has_all(homes, marker.cell_key(shown_zoom, map.max_zoom)) {
        area.has(marker.position())
      }
    }
  }

  markers = map.markers(viewport, zoom, filter)
  proof if not filter.limits_price() {
    prove every marker in markers {
      if area.has_all(homes, marker.cell_key(shown_zoom, map.max_zoom)) {
        area.has(marker.position())
      }
    } by {
      a_marker_is_among_its_homes(marker, homes, marker.cell_key(shown_zoom, map.max_zoom), area)
    }
  }

  markers
}

pub data Area { south_west: Position, north_east: Position }

spec fn Area.has(self, position: Position) -> Bool {
  @south_west.latitude_e7 <= position.latitude_e7 <= @north_east.latitude_e7
    and @south_west.longitude_e7 <= position.longitude_e7 <= @north_east.longitude_e7
}

// Whether it has all of a cell's homes.
spec fn Area.has_all(self, homes: Homes, key: CellKey) -> Bool {
  every listing in homes.listings {
    if contains(key, homes.key_of(listing)) { @has(listing.position) }
  }
}

// Adding and then withdrawing a listing restores every cell's count, sums and XOR. So the markers
// afterward are those of the homes that were there before. Each filter has the same homes too.
pub fn add_then_withdraw(
  edit map: ClusterMap,
  listing: Listing,
  details: Details,
  viewport: Viewport,
  zoom: Zoom,
  filter: Filter,
) -> List<Marker> {
  claim every key: CellKey { map.homes().totals(key) == (old map).homes().totals(key) }
  claim if succeeds {
    are_markers_in_viewport(result, (old map).homes(), viewport, min(zoom, map.max_zoom))
  }

  claim every key: CellKey {
    map.homes_matching(filter).totals(key) == (old map).homes_matching(filter).totals(key)
  }

  spec (before, matching_before) = (map.homes(), map.homes_matching(filter))
  map.add(listing.number, listing.position, details.kind, details.price)
  _ = map.withdraw(listing.number)
  proof {
    a_withdrawal_undoes_an_add(before, listing)
    the_order_of_homes_is_ignored(map.homes_matching(filter), matching_before)
  }

  map.markers(viewport, zoom)
}

// A refused add leaves the markers alone, in any viewport, at any zoom and under any filter, down
// to their order.
pub fn try_to_add(
  edit map: ClusterMap,
  listing: Listing,
  details: Details,
  viewport: Viewport,
  zoom: Zoom,
  filter: Filter,
) {
  claim if fails {
    map.markers(viewport, zoom, filter) == (old map).markers(viewport, zoom, filter)
  }

  map.add(listing.number, listing.position, details.kind, details.price)
}

// So does the withdrawal of a number that isn't listed.
pub fn try_to_withdraw(
  edit map: ClusterMap,
  number: ListingNumber,
  viewport: Viewport,
  zoom: Zoom,
  filter: Filter,
) -> Bool {
  claim if not result {
    map.markers(viewport, zoom, filter) == (old map).markers(viewport, zoom, filter)
  }

  map.withdraw(number) is not none
}

// So does a refused amendment. One that's made moves no home, so the unfiltered markers are those
// of the same homes.
pub fn try_to_amend(
  edit map: ClusterMap,
  number: ListingNumber,
  details: Details,
  viewport: Viewport,
  zoom: Zoom,
  filter: Filter,
) {
  claim if fails {
    map.markers(viewport, zoom, filter) == (old map).markers(viewport, zoom, filter)
  }

  claim identical(map.homes(), (old map).homes()) and map.size() == (old map).size()

  map.amend(number, details.kind, details.price)
}

// Amending a listing and then amending it back leaves each filter with the same homes in each cell.
pub fn amend_and_back(
  edit map: ClusterMap,
  number: ListingNumber,
  details: Details,
  filter: Filter,
) {
  claim every key: CellKey {
    map.homes_matching(filter).totals(key) == (old map).homes_matching(filter).totals(key)
  }

  spec before = map.homes_matching(filter)
  was = map.details_of(number) else return
  map.amend(number, details.kind, details.price)
  map.amend(number, was.kind, was.price)
  proof the_order_of_homes_is_ignored(map.homes_matching(filter), before)
}

// A filter can name just the kinds from 0 to 63. The numbers are written out, so that this doesn't
// depend on the code's own constant.
pub fn filter_of_a_kind(kind: Int) -> Filter {
  claim succeeds == (0 <= kind <= 63)

  Filter.new(kinds: [kind])
}
