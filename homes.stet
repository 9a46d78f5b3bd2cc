// The plain meaning of a map, which only claims use. It's a list of homes, from which any cell's
// totals are added up from scratch.

part proofs/homes

import ./cell { Listing, Totals, a_home_can_join_either_part, totals_of }
import ./grid { CellKey, Zoom, ancestor, ancestors_compose, contains, level }
import ./locate { home_key }

pub spec data Homes { listings: List<Listing> = [], max_zoom: Zoom }

pub spec fn Homes.key_of(self, listing: Listing) -> CellKey {
  home_key(listing.position, @max_zoom)
}

pub spec fn Homes.totals(self, key: CellKey) -> Totals {
  opaque

  decreases @listings.size
  claim result.count >= 0
  claim if result.count == 0 { result == Totals {} } else { 0 <= level(key) <= @max_zoom }

  last = @listings.last() else return Totals {}
  rest = @without_last().totals(key)
  if contains(key, @key_of(last)) { rest.plus(last) } else { rest }
}

pub spec fn Homes.count(self, key: CellKey) -> Int { @totals(key).count }

pub spec fn Homes.plus(self, listing: Listing) -> Homes {
  opaque

  claim result.max_zoom == @max_zoom and result.listings.size == @listings.size + 1
  claim every other: Listing {
    result.listings.count_of(other) == @listings.count_of(other) + Int(other == listing)
  }

  Homes { ..self, listings: @listings + [listing] }
}

pub spec fn Homes.minus(self, listing: Listing) -> Homes {
  opaque

  claim result.max_zoom == @max_zoom
  claim if @listings.has(listing) {
    result.listings.size == @listings.size - 1 and every other: Listing {
      result.listings.count_of(other) == @listings.count_of(other) - Int(other == listing)
    }
  }

  at = @listings.find(listing) else return self
  Homes { ..self, listings: @listings.without(at) }
}

pub spec fn Homes.without_last(self) -> Homes {
  Homes { ..self, listings: @listings[..max(@listings.size - 1, 0)] }
}

// Whether each cell's totals are those of the other homes and this listing.
pub spec fn Homes.is_one_more_than(self, fewer: Homes, listing: Listing) -> Bool {
  @max_zoom == fewer.max_zoom and every key: CellKey {
    @totals(key)
      == if contains(key, @key_of(listing)) {
        fewer.totals(key).plus(listing)
      } else {
        fewer.totals(key)
      }
  }
}

// Whether these homes are just those of the two parts, in any order.
pub spec fn Homes.is_made_of(self, a: Homes, b: Homes) -> Bool {
  a.max_zoom == @max_zoom and b.max_zoom == @max_zoom and every listing: Listing {
    @listings.count_of(listing) == a.listings.count_of(listing) + b.listings.count_of(listing)
  }
}
