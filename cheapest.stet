// Picks the cheapest few of a list of homes, without sorting the rest.

import ./catalog { Catalog }
import ./cell { Listing, ListingNumber }
import ./details { Details, Kind, Price }
import ./position { Position }

const prefetch_distance = 16

pub data DetailedListing { number: ListingNumber, position: Position, kind: Kind, price: Price? }

// Returns the cheapest first, and all of the homes if there are fewer than the count.
pub simd fn cheapest_of(
  listings: [Listing],
  catalog: Catalog,
  count: Int,
) -> List<DetailedListing> {
  // The dearest home that's kept is on top, ready to make way for a cheaper one.
  var kept = Heap<DetailedListing>()
  for at, listing in listings {
    if listings.get(at + prefetch_distance) is some(later) { catalog.prefetch(later.number) }
    home = with_details(listing, catalog)
    if kept.size < count {
      kept.push(home, comes_after)
    } else if kept.peek() is some(dearest) and comes_before(home, dearest) {
      kept.replace_first(home, comes_after)
    }
  }

  var cheapest = kept.into_list()
  cheapest.sort_with(comes_before)
  cheapest
}

inline fn with_details(listing: Listing, catalog: Catalog) -> DetailedListing {
  Details { kind, price } = catalog.details_of(listing.number)
  DetailedListing { number: listing.number, position: listing.position, kind, price }
}

// A tie goes by number. Otherwise the homes' order, and so the map's secret, would decide which of
// them are shown.
inline fn comes_before(a: DetailedListing, b: DetailedListing) -> Bool {
  if a.price == b.price { return a.number < b.number }
  price = a.price else return false
  b.price is not some(other) or price < other
}

inline fn comes_after(a: DetailedListing, b: DetailedListing) -> Bool { comes_before(b, a) }
