// All that a map stores, and how a change reaches each part.
//
// - The pyramid has each occupied cell's count, its sums of latitudes and longitudes, and the XOR
//   of its listing numbers. They're in one table, keyed by zoom and cell (tile_table.stet). A
//   bubble is drawn at the mean, and when the count is 1, the sums are the home's position and
//   number. Homes that never split are also on a roster (rosters.stet).
// - The backlog has the last few changes, which a large map applies a little late. Every read
//   allows for them (current.stet).
// - The catalog has the kinds and prices, and a tree of sums for each kind but 0
//   (totals_tree.stet).
//
// The parts disagree halfway through a change. So the claim that they agree is on ClusterMap, which
// wraps this record, and the record's own methods can each do a part of the work.

import ./backlog { Backlog, Change, Preview }
import ./catalog { Catalog }
import ./cell { Listing, ListingNumber }
import ./current { Current }
import ./details { Details }
import ./grid { Zoom }
import ./hash { Hash }
import ./hash_table { HashTable }
import ./position { Position }
import ./pyramid { Pyramid }

pub data Tables {
  // A cell can't tell whether a listing is in it, and its totals would be spoiled for good by a
  // repeat or a wrong position. So the map remembers where it put each listing, by its number.
  positions: HashTable<Position>,
  pyramid: Pyramid,
  backlog: Backlog,
  catalog: Catalog,
}

pub spec fn Tables.are_valid(self, max_zoom: Zoom) -> Bool {
  homes = @backlog.homes()
  @positions.is_valid()
    and @backlog.is_valid(@pyramid)
    and @pyramid.max_zoom == max_zoom
    // The cells, once the backlog is allowed for, are those of just the active listings.
    and homes.max_zoom == max_zoom
    and are_listed(homes.listings, @positions)
    and @catalog.is_valid()
    and identical(@catalog.homes, homes)
    // Nothing is kept of a listing that has been withdrawn.
    and every number: ListingNumber {
      if @positions.lookup(number) is none { @catalog.lookup(number) == Details {} }
    }
}

// Whether the list has each of the table's listings once, and no others.
pub spec fn are_listed(listings: [Listing], positions: HashTable<Position>) -> Bool {
  listings.size == positions.size() and every listing: Listing {
    listings.count_of(listing) == Int(positions.lookup(listing.number) == listing.position)
  }
}

pub fn Tables.new(max_zoom: Zoom, hash: Hash) -> Tables {
  positions = HashTable<Position>.new(hash, Position { latitude_e7: 0, longitude_e7: 0 })
  pyramid = Pyramid.new(max_zoom, hash)
  Tables { positions, backlog: Backlog.new(pyramid), pyramid, catalog: Catalog.new(max_zoom, hash) }
}

pub fn Tables.current(self) -> Current { Current.new(@pyramid, @backlog) }

// Works on earlier changes while a listing's entry is on its way from memory. It edits nothing,
// since this change may yet be refused.
pub inline fn Tables.prepare_for(self, number: ListingNumber) -> Preview {
  @positions.prefetch(number, bucket_count: 3)
  @catalog.prefetch(number)
  @backlog.preview(@pyramid)
}

// Passes on an add or a withdrawal that has been made in `positions`. A withdrawn listing is given
// the default details.
pub inline fn Tables.finish(
  edit self,
  change: Change,
  details: Details,
  preview: Preview,
  min_size_for_backlog: Size,
) {
  proved require @backlog.is_valid(@pyramid)
    and preview.is_for(@backlog, @pyramid)
    and change.suits(@backlog.homes())
  proved require @catalog.is_valid()
    and @catalog.can_set(change.listing, details.kind, change.applied_to(@backlog.homes()))

  can_wait = @positions.size() >= min_size_for_backlog
  @backlog.submit(change, preview, edit @pyramid, can_wait)
  @catalog.set(change.listing, details, proof_only(@backlog.homes()))
}
