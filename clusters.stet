// Groups the homes on a property map into markers, at every zoom level, as listings come and go.

pub module

import ./backlog { Change }
import ./catalog { a_filter_adds_no_homes, no_filter_leaves_every_home }
import ./cell { max_listings }
import ./cheapest { are_among, cheapest_of, rise_in_price, skip_no_cheaper }
import ./current { max_extra_cells }
import ./details
import ./filter { no_filter }
import ./grid { CellKey, level }
import ./hash { Hash }
import ./homes { Homes }
import ./marker
import ./narrow { is_for_filter, narrowed_markers }
import ./position
import ./query { show_their_cells, tally }
import ./tables { Tables, are_listed }
import ./tap { matching_listings }
import ./tile_table { max_cells }
import ./viewport { windows_are_apart }

pub type Position = position.Position
pub type LatitudeE7 = position.LatitudeE7
pub type LongitudeE7 = position.LongitudeE7
pub type CoordinateError = position.CoordinateError
pub type ListingNumber = cell.ListingNumber
pub type Listing = cell.Listing
pub type Kind = details.Kind
pub type Price = details.Price
pub type Details = details.Details
pub type DetailedListing = cheapest.DetailedListing
pub type Filter = filter.Filter
pub type FilterError = filter.FilterError
pub type Zoom = grid.Zoom
pub type Viewport = viewport.Viewport
pub type ViewportError = viewport.ViewportError
pub type Marker = marker.Marker
pub type Bubble = marker.Bubble

pub type AddError = already_listed(ListingNumber) | full

AddError is Shown {
  fn text(self) -> Text {
    match self {
      :already_listed(number) => "listing {number} is already on the map"
      :full => "the map can't hold more than {max_listings} listings or {max_cells} cells"
    }
  }
}

pub data NotListed { number: ListingNumber }

NotListed is Shown {
  fn text(self) -> Text { "listing {@number} isn't on the map" }
}

pub data NegativeCount { count: Int }

NegativeCount is Shown {
  fn text(self) -> Text { "the count is {@count}, and can't be negative" }
}

pub type ClusterMap {
  pub readonly max_zoom: Zoom,
  tables: Tables,

  // A map with fewer listings than this fits in the cache, and applies each change at once. Tests
  // lower it.
  internal min_size_for_backlog: Size = 20_000,
}
  claim @tables.are_valid(@max_zoom)

// The active listings, as a plain list.
internal spec fn ClusterMap.homes(self) -> Homes {
  claim result.max_zoom == @max_zoom and are_listed(result.listings, @tables.positions)

  @tables.backlog.homes()
}

// The active listings that match a filter.
internal spec fn ClusterMap.homes_matching(self, filter: Filter) -> Homes {
  claim result.max_zoom == @max_zoom and every listing: Listing {
    result.listings.count_of(listing) == Int(
      @tables.positions.lookup(listing.number) == listing.position
        and filter.matches(@tables.catalog.lookup(listing.number))
    )
  }

  @tables.catalog.matching(filter)
}

// Each occupied cell in the viewport has one marker, which shows the totals of the active listings
// that are inside it, and there are no other markers.
internal spec fn are_markers_in_viewport(
  markers: [Marker],
  homes: Homes,
  viewport: Viewport,
  zoom: Zoom,
) -> Bool {
  show_their_cells(markers, homes, zoom) and every key: CellKey {
    tally(markers, key, zoom, homes.max_zoom)
      == Int(level(key) == zoom and homes.count(key) > 0 and viewport.windows_with(key, zoom) > 0)
  }
}

// Makes an empty map with cells at each zoom from 0 to max_zoom. At zoom 20 a cell is under ten
// meters wide.
//
// If other people choose or amend the listings, give it a secret that's drawn at random, so that
// they can't choose ones that slow it down. The secret changes no answer, apart from the order of
// results that have no particular order.
pub fn ClusterMap.new(max_zoom: Zoom = 20, secret: u64 = 0) -> ClusterMap {
  claim result.max_zoom == max_zoom and result.size() == 0
  claim every number: ListingNumber { result.position_of(number) is none }

  ClusterMap { max_zoom, tables: Tables.new(max_zoom, Hash.new(secret)) }
}

// The number of active listings.
pub fn ClusterMap.size(self) -> Size { @tables.positions.size() }

// The number of occupied cells, over all zooms.
pub fn ClusterMap.cell_count(self) -> Size {
  @tables.pyramid.cell_count + @tables.current().extra_cell_count()
}

pub fn ClusterMap.position_of(self, number: ListingNumber) -> Position? {
  claim never panics
  claim result == @tables.positions.lookup(number)

  @tables.positions.get(number)
}

// A listing's kind and price, or none if it isn't on the map.
pub fn ClusterMap.details_of(self, number: ListingNumber) -> Details? {
  claim result == if @position_of(number) is none { none } else { @tables.catalog.lookup(number) }

  if @position_of(number) is none { none } else { @tables.catalog.details_of(number) }
}

// Puts a listing on the map. To move one, withdraw it first. Check a kind from a client with
// `Kind.of(n)`, and a price with `Price.of(n)`.
pub simd fn ClusterMap.add(
  edit self,
  number: ListingNumber,
  position: Position,
  kind: Kind = 0,
  price: Price? = none,
) fails AddError {
  // The limits are written out, so that the claim doesn't depend on the code's own constants.
  spec has_room =
    (old self).size() < (1 << 32) - 1 and (old self).cell_count() + old @max_zoom < 1 << 31

  claim succeeds == ((old self).position_of(number) is none and has_room)
  claim if fails :already_listed(listed) { listed == number and @position_of(number) is not none }
  claim if fails :full { @position_of(number) is none }
  claim if fails { identical(self, old self) } else { @position_of(number) == position }
  claim if succeeds { @size() == (old self).size() + 1 }
  claim if succeeds { @details_of(number) == Details { kind, price } }
  claim if succeeds {
    identical(@homes(), (old self).homes().plus(Listing { number, position }))
  }

  claim every other: ListingNumber {
    other == number
      or (@position_of(other) == (old self).position_of(other)
        and @details_of(other) == (old self).details_of(other))
  }

  is_full = @is_full()
  preview = @tables.prepare_for(number)
  if @tables.positions.get(number) is not none { fail :already_listed(number) }
  if is_full { fail :full }

  @tables.positions.insert(number, position)
  change = Change { listing: Listing { number, position }, is_add: true }
  @tables.finish(change, Details { kind, price }, preview, @min_size_for_backlog)
}

// Replaces a listing's kind and price. A price of none takes its price away. Check a client's
// values as for `add`.
pub fn ClusterMap.amend(edit self, number: ListingNumber, kind: Kind, price: Price?)
    fails NotListed {
  claim succeeds == ((old self).position_of(number) is not none)
  claim if fails {
    identical(self, old self)
  } else {
    @details_of(number) == Details { kind, price }
  }

  claim identical(self, ClusterMap { ..old self, tables: @tables })
  claim identical(@tables, Tables { ..old @tables, catalog: @tables.catalog })
  claim every other: ListingNumber {
    other == number or @details_of(other) == (old self).details_of(other)
  }

  @tables.catalog.prefetch(number)
  position = @tables.positions.get(number) else fail NotListed { number }
  @tables.catalog.set(Listing { number, position }, Details { kind, price }, @tables.catalog.homes)
}

// Takes a listing off the map and returns where it was, or returns none if it wasn't there.
pub simd fn ClusterMap.withdraw(edit self, number: ListingNumber) -> Position? {
  claim result == (old self).position_of(number) and @position_of(number) is none
  claim if result is none { identical(self, old self) } else { @size() == (old self).size() - 1 }
  claim if result is some(position) {
    identical(@homes(), (old self).homes().minus(Listing { number, position }))
  }

  claim every other: ListingNumber {
    other == number
      or (@position_of(other) == (old self).position_of(other)
        and @details_of(other) == (old self).details_of(other))
  }

  preview = @tables.prepare_for(number)
  position = try @tables.positions.remove(number)
  change = Change { listing: Listing { number, position }, is_add: false }
  @tables.finish(change, Details {}, preview, @min_size_for_backlog)
  position
}

// Returns a marker for each occupied cell that the viewport overlaps, in no particular order.
// Beyond max_zoom, the markers are those of max_zoom. With a filter, they're those of a map that
// has only the matching homes. A price limit makes it look at every home in those cells.
pub fn ClusterMap.markers(
  self,
  viewport: Viewport,
  zoom: Zoom,
  filter: Filter = no_filter,
) -> List<Marker> {
  claim if filter == no_filter {
    are_markers_in_viewport(result, @homes(), viewport, min(zoom, @max_zoom))
  }

  claim if not filter.limits_price() {
    are_markers_in_viewport(result, @homes_matching(filter), viewport, min(zoom, @max_zoom))
  }

  claim if filter != no_filter {
    every marker in result { is_for_filter(marker, filter, @tables.catalog) }
  }

  all = @unfiltered_markers(viewport, zoom)
  if filter == no_filter {
    proof no_filter_leaves_every_home(@tables.catalog)
    return all
  }

  prove every key: CellKey { @homes_matching(filter).count(key) <= @homes().count(key) } by {
    a_filter_adds_no_homes(@tables.catalog, filter, key)
  }

  narrowed_markers(@tables, all, filter, proof_only(min(zoom, @max_zoom)))
}

fn ClusterMap.unfiltered_markers(self, viewport: Viewport, zoom: Zoom) -> List<Marker> {
  claim are_markers_in_viewport(result, @homes(), viewport, min(zoom, @max_zoom))

  shown_zoom = min(zoom, @max_zoom)
  proof windows_are_apart(viewport, shown_zoom)
  (main, second) = viewport.windows(shown_zoom)
  var found = @tables.current().markers_in(main, shown_zoom)
  if second is some(window) {
    found.append(@tables.current().markers_in(window, shown_zoom))
  }

  found
}

// Returns the listings that are now in a bubble's cell and match its filter, in no particular
// order. It's the way to reach homes that never split.
pub fn ClusterMap.listings_in(self, bubble: Bubble) -> List<Listing> {
  claim every listing in result { is_for_filter(:pin(listing), bubble.filter, @tables.catalog) }

  matching_listings(@tables, bubble.key, bubble.filter)
}

// Returns that many of the homes that `listings_in` would, with the cheapest first, or all of them
// if there are fewer. Homes with no price come last. It looks at every home in the bubble's cell.
pub fn ClusterMap.cheapest_in(self, bubble: Bubble, count: Int) -> List<DetailedListing>
    fails NegativeCount {
  claim fails == (count < 0)
  claim if succeeds {
    result.size == min(count, @listings_in(bubble).size) and rise_in_price(result)
  }

  claim if succeeds { are_among(result, @listings_in(bubble), @tables.catalog) }
  claim if succeeds {
    skip_no_cheaper(result, @listings_in(bubble), @tables.catalog)
  }

  if count < 0 { fail NegativeCount { count } }
  cheapest_of(@listings_in(bubble), @tables.catalog, count)
}

// One more listing could need a new cell at every zoom. An exact count is slow, and is only needed
// near the limit.
inline fn ClusterMap.is_full(self) -> Bool {
  most_cells = max_cells - @max_zoom - 1
  @size() >= max_listings
    or (@tables.pyramid.cell_count + max_extra_cells > most_cells and @cell_count() > most_cells)
}
