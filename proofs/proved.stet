// The lemmas that only the map's laws need.

part of proved

proof fn the_worlds_markers_count_every_home(markers: [Marker], homes: Homes, zoom: Zoom) {
  require zoom <= homes.max_zoom, are_markers_of(markers, homes, Viewport.world(), zoom)
  claim markers.sum(marker => Int(marker.count())) == homes.listings.size

  keys = markers.map(marker => marker.cell_key(zoom, homes.max_zoom))

  prove every listing in homes.listings {
    keys.count_of(ancestor(homes.key_of(listing), zoom)) == 1
  } by {
    key = ancestor(homes.key_of(listing), zoom)
    a_home_is_counted(homes, listing, key)
    levels_are_zooms(key, zoom)
    the_world_has_every_cell(key, zoom)
  }

  counts_follow_the_homes(homes, keys, zoom)
  prove every marker in markers {
    marker.count() == homes.count(marker.cell_key(zoom, homes.max_zoom))
  }
}

proof fn a_home_is_in_its_projected_cell(homes: Homes, home: Listing, zoom: Zoom) {
  spec key = key_at(project(home.position), zoom)

  require zoom <= homes.max_zoom, is_estimated_well(home.position.latitude_e7)

  claim level(key) == zoom and contains(key, homes.key_of(home))

  outer_keys_lead_up(project(home.position), homes.max_zoom, zoom)
  outer_keys_are_ancestors(homes.key_of(home), homes.max_zoom - zoom)
}

proof fn one_home_is_its_own_pin(marker: Marker, home: Listing) {
  claim if marker.shows(totals_of(home)) { marker == :pin(home) }
}

proof fn a_withdrawal_undoes_an_add(homes: Homes, listing: Listing) {
  claim every key: CellKey {
    homes.plus(listing).minus(listing).totals(key) == homes.totals(key)
  }

  a_home_is_added(homes, listing)
  a_home_is_taken_away(homes.plus(listing), listing)
}

proof fn a_mean_is_bounded(sum: Int, count: Int, low: Int, high: Int) {
  require count > 0, count * low <= sum <= count * high
  claim low <= sum.floor_div(count) <= high
}

proof fn xor_without(listings: [Listing], at: Int) {
  require 0 <= at < listings.size
  claim xor_of_numbers(listings[..at] + listings[at + 1..])
    == xor_of_numbers(listings) ^ listings[at].number

  if at < listings.size - 1 { xor_without(listings[..listings.size - 1], at) }
}
