// The lemmas that only the map's laws need.

part of proved

proof fn the_worlds_markers_count_every_home(markers: [Marker], homes: Homes, zoom: Zoom) {
  require zoom <= homes.max_zoom, are_markers_in_viewport(markers, homes, Viewport.world(), zoom)
  claim markers.sum(marker => Int(marker.count())) == homes.listings.size

  keys = markers.map(marker => marker.cell_key(zoom, homes.max_zoom))

  prove every listing in homes.listings {
    keys.count_of(ancestor(homes.key_of(listing), zoom)) == 1
  } by {
    key = ancestor(homes.key_of(listing), zoom)
    a_home_is_counted(homes, listing, key)
    levels_are_zooms(key, zoom)
    the_world_has_every_cell(key, zoom)
  }

  counts_follow_the_homes(homes, keys, zoom)
  prove every marker in markers {
    marker.count() == homes.count(marker.cell_key(zoom, homes.max_zoom))
  }
}

proof fn a_home_is_in_its_projected_cell(homes: Homes, home: Listing, zoom: Zoom) {
  spec key = key_at(project(home.position), zoom)

  require zoom <= homes.max_zoom, is_estimated_well(home.position.latitude_e7)

  claim level(key) == zoom and contains(key, homes.key_of(home))

  outer_keys_lead_up(project(home.position), homes.max_zoom, zoom)
  outer_keys_are_ancestors(homes.key_of(home), homes.max_zoom - zoom)
}

proof fn one_home_is_its_own_pin(marker: Marker, home: Listing) {
  claim if marker.shows(totals_of(home)) { marker == :pin(home) }
}

proof fn a_withdrawal_undoes_an_add(homes: Homes, listing: Listing) {
  claim every key: CellKey {
    homes.plus(listing).minus(listing).totals(key) == homes.totals(key)
  }

  a_home_is_added(homes, listing)
  a_home_is_taken_away(homes.plus(listing), listing)
}

proof fn a_mean_is_bounded(sum: Int, count: Int, low: Int, high: Int) {
  require count > 0, count * low <= sum <= count * high
  claim low <= sum.floor_div(count) <= high
}

proof fn a_marker_is_among_its_homes(marker: Marker, homes: Homes, key: CellKey, area: Area) {
  require marker.shows(homes.totals(key)), area.has_all(homes, key)
  claim area.has(marker.position())

  sums_are_bounded(homes, key, area)
  totals = homes.totals(key)
  Area { south_west, north_east } = area
  a_mean_is_bounded(
    totals.latitude_sum, totals.count, south_west.latitude_e7, north_east.latitude_e7,
  )
  a_mean_is_bounded(
    totals.longitude_sum, totals.count, south_west.longitude_e7, north_east.longitude_e7,
  )
}

proof fn sums_are_bounded(homes: Homes, key: CellKey, area: Area) {
  spec totals = homes.totals(key)

  require area.has_all(homes, key)

  claim totals.count * area.south_west.latitude_e7
    <= totals.latitude_sum
    <= totals.count * area.north_east.latitude_e7
  claim totals.count * area.south_west.longitude_e7
    <= totals.longitude_sum
    <= totals.count * area.north_east.longitude_e7

  decreases homes.listings.size

  if homes.listings.size > 0 { sums_are_bounded(homes.without_last(), key, area) }
}
