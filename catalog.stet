// The listings' kinds and prices. Nothing is stored for the kind 0 or for a missing price, so a map
// that has no others pays almost nothing for them.

import ./cell { ListingNumber }
import ./details { Details, Price }
import ./filter { Filter }
import ./hash { Hash }
import ./hash_table { HashTable }

pub type Catalog { kinds: HashTable<u8>, prices: HashTable<Price> }

pub fn Catalog.new(hash: Hash) -> Catalog {
  Catalog { kinds: HashTable.new(hash, u8(0)), prices: HashTable.new(hash, Price(0)) }
}

// A number that isn't listed has the default details.
pub inline fn Catalog.details_of(self, number: ListingNumber) -> Details {
  Details { kind: @kinds.get(number) else 0, price: @prices.get(number) }
}

pub simd fn Catalog.matches(self, number: ListingNumber, filter: Filter) -> Bool {
  filter.matches(@details_of(number))
}

pub inline fn Catalog.prefetch(self, number: ListingNumber) {
  @kinds.prefetch(number, bucket_count: 2)
  @prices.prefetch(number, bucket_count: 2)
}

// To forget a listing, give it the default details.
pub simd fn Catalog.set(edit self, number: ListingNumber, details: Details) {
  _ = @kinds.remove(number)
  if details.kind != 0 { @kinds.insert(number, u8(details.kind)) }
  _ = @prices.remove(number)
  if details.price is some(price) { @prices.insert(number, price) }
}
