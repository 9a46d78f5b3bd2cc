// Picks the cheapest few of a list of homes, without sorting the rest.

import ./catalog { Catalog }
import ./cell { Listing, ListingNumber }
import ./details { Details, Kind, Price }
import ./position { Position }

// How many listings ahead to fetch, so that their details have arrived by the time they're read.
const prefetch_distance = 16

pub data DetailedListing { number: ListingNumber, position: Position, kind: Kind, price: Price? }

spec fn DetailedListing.listing(self) -> Listing {
  Listing { number: @number, position: @position }
}

// No price at all is dearer than the largest.
spec fn rank(price: Price?) -> Int {
  if price is some(amount) { amount } else { 1 << 64 }
}

// Each home is one of the listings, with its own kind and price, and none is repeated unless the
// listings repeat it.
pub spec fn are_among(homes: [DetailedListing], listings: [Listing], catalog: Catalog) -> Bool {
  every home: DetailedListing {
    homes.count_of(home)
      <= if catalog.lookup(home.number) == Details { kind: home.kind, price: home.price } {
        listings.count_of(home.listing())
      } else {
        0
      }
  }
}

// No listing that's passed over is cheaper than a home that's shown.
pub spec fn skip_no_cheaper(
  homes: [DetailedListing],
  listings: [Listing],
  catalog: Catalog,
) -> Bool {
  every listing in listings {
    (any home in homes { home.listing() == listing }) or every home in homes {
      rank(home.price) <= rank(catalog.lookup(listing.number).price)
    }
  }
}

pub spec fn rise_in_price(homes: [DetailedListing]) -> Bool {
  every later in 0..homes.size, earlier in 0..later {
    rank(homes[earlier].price) <= rank(homes[later].price)
  }
}

// Returns the cheapest first, and all of the homes if there are fewer than the count.
pub simd fn cheapest_of(
  listings: [Listing],
  catalog: Catalog,
  count: Int,
) -> List<DetailedListing> {
  proved require catalog.is_valid() and count >= 0
  claim result.size == min(count, listings.size) and rise_in_price(result)
  claim are_among(result, listings, catalog) and skip_no_cheaper(result, listings, catalog)

  // The dearest home that's kept is on top, ready to make way for a cheaper one.
  var kept = Heap<DetailedListing>()
  for at, listing in listings {
    invariant kept.size == min(count, at) and is_heap(kept.items(), comes_after)
    invariant are_among(kept.items(), listings[..at], catalog)
    invariant skip_no_cheaper(kept.items(), listings[..at], catalog)
    invariant if at <= count {
      every seen in listings[..at] {
        any home in kept.items() { home.listing() == seen }
      }
    }

    proof heap_root_is_minimum(kept.items(), comes_after)
    if listings.get(at + prefetch_distance) is some(later) { catalog.prefetch(later.number) }
    home = with_details(listing, catalog)
    if kept.size < count {
      kept.push(home, comes_after)
    } else if kept.peek() is some(dearest) and comes_before(home, dearest) {
      kept.replace_first(home, comes_after)
    }
  }

  var cheapest = kept.into_list()
  cheapest.sort_with(comes_before)
  cheapest
}

inline fn with_details(listing: Listing, catalog: Catalog) -> DetailedListing {
  Details { kind, price } = catalog.details_of(listing.number)
  DetailedListing { number: listing.number, position: listing.position, kind, price }
}

// A tie goes by number. Otherwise the homes' order, and so the map's secret, would decide which of
// them are shown.
inline fn comes_before(a: DetailedListing, b: DetailedListing) -> Bool {
  if a.price == b.price { return a.number < b.number }
  price = a.price else return false
  b.price is not some(other) or price < other
}

inline fn comes_after(a: DetailedListing, b: DetailedListing) -> Bool { comes_before(b, a) }
