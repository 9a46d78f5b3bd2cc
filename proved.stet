// Laws about a cell's totals and about the map, each stated on a function that makes the real
// calls. This file and its part are only here for their proofs.

part proofs/map_laws

import ./cell { Cell, Listing, ListingNumber, totals_of, xor_of_numbers }
import ./clusters { ClusterMap, Details, Filter, are_markers_of }
import ./grid {
  CellKey, Zoom, ancestor, contains, key_at, level, levels_are_zooms, outer_keys_are_ancestors,
  outer_keys_lead_up, project,
}
import ./homes {
  Homes, a_home_is_added, a_home_is_counted, a_home_is_taken_away, a_lone_home_stands_for_the_rest,
  counts_follow_the_homes, the_order_of_homes_is_ignored,
}
import ./locate { is_estimated_well }
import ./marker { Marker }
import ./query { tally }

import ./position { Position }
import ./viewport { Viewport, a_place_in_view_has_a_window, the_world_has_every_cell }

pub fn add_then_remove(edit cell: Cell, listing: Listing) {
  claim identical(cell, old cell)

  cell.add(listing)
  cell.remove(listing)
}

pub type Change = add(Listing) | remove(at: Size)

// After any history, a cell's totals are those of the listings that are left.
pub fn replay(changes: [Change]) -> (Cell, List<Listing>) {
  claim result.0.holds(result.1)

  var cell = Cell.empty(), listings = List<Listing>()
  for change in changes {
    // Each change keeps the totals right, so any number of them do.
    invariant cell.holds(listings)

    match change {
      :add(listing) => {
        cell.add(listing)
        listings.push(listing)
      }
      :remove(at) => if at < listings.size {
        proof xor_without(listings, at)
        cell.remove(listings.remove(at))
      }
    }
  }

  (cell, listings)
}

proof fn xor_without(listings: [Listing], at: Int) {
  require 0 <= at < listings.size
  claim xor_of_numbers(listings[..at] + listings[at + 1..])
    == xor_of_numbers(listings) ^ listings[at].number

  if at < listings.size - 1 { xor_without(listings[..listings.size - 1], at) }
}

pub proof fn a_lone_home_is_exact(cell: Cell, listing: Listing) {
  require cell.holds([listing])
  claim cell.only_listing() == listing
}

// A bubble is never drawn outside a box that has all of its homes.
pub proof fn the_center_is_among_the_homes(
  cell: Cell,
  listings: [Listing],
  south_west: Position,
  north_east: Position,
) {
  require cell.holds(listings), listings.size > 0
  require every listing in listings { is_between(listing.position, south_west, north_east) }
  claim is_between(cell.center(), south_west, north_east)

  latitudes = listings.sum(listing => Int(listing.position.latitude_e7))
  longitudes = listings.sum(listing => Int(listing.position.longitude_e7))
  a_mean_is_bounded(latitudes, listings.size, south_west.latitude_e7, north_east.latitude_e7)
  a_mean_is_bounded(longitudes, listings.size, south_west.longitude_e7, north_east.longitude_e7)
}

proof fn a_mean_is_bounded(sum: Int, count: Int, low: Int, high: Int) {
  require count > 0, count * low <= sum <= count * high
  claim low <= sum.floor_div(count) <= high
}

spec fn is_between(position: Position, south_west: Position, north_east: Position) -> Bool {
  south_west.latitude_e7 <= position.latitude_e7 <= north_east.latitude_e7
    and south_west.longitude_e7 <= position.longitude_e7 <= north_east.longitude_e7
}
