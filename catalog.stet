// The listings' kinds and prices, and each kind's totals. Nothing is stored for the kind 0 or for a
// missing price, so a map that has no others pays almost nothing for them.

import ./cell { Cell, Listing, ListingNumber }
import ./details { Details, Kind, Price }
import ./filter { Filter, Kinds, has_kind }
import ./grid { CellKey, Zoom }
import ./hash { Hash }
import ./hash_table { HashTable }
import ./homes { last_key_of }
import ./totals_tree { TotalsTree }

pub type Catalog {
  pub readonly max_zoom: Zoom,
  kinds: HashTable<u8>,
  prices: HashTable<Price>,

  // There's a tree for each kind up to the highest so far. The first stays empty.
  trees: List<TotalsTree> = [],
}

pub fn Catalog.new(max_zoom: Zoom, hash: Hash) -> Catalog {
  Catalog { max_zoom, kinds: HashTable.new(hash, u8(0)), prices: HashTable.new(hash, Price(0)) }
}

// A number that isn't listed has the default details.
pub inline fn Catalog.details_of(self, number: ListingNumber) -> Details {
  Details { kind: @kinds.get(number) else 0, price: @prices.get(number) }
}

pub simd fn Catalog.matches(self, number: ListingNumber, filter: Filter) -> Bool {
  filter.matches(@details_of(number))
}

// The totals of a cell's homes of some kinds, which mustn't include 0.
pub fn Catalog.cell(self, key: CellKey, kinds: Kinds) -> Cell {
  var sum = Cell.empty()
  for kind, tree in @trees {
    if has_kind(kinds, kind) { sum.add_all(tree.cell(key)) }
  }

  sum
}

pub inline fn Catalog.prefetch(self, number: ListingNumber) {
  @kinds.prefetch(number, bucket_count: 2)
  @prices.prefetch(number, bucket_count: 2)
}

// To forget a listing, give it the default details.
pub simd fn Catalog.set(edit self, listing: Listing, details: Details) {
  kind = @kinds.get(listing.number) else 0
  if kind != details.kind {
    if kind != 0 { @leave_kind(listing, kind) }
    if details.kind != 0 { @join_kind(listing, details.kind) }
  }

  _ = @prices.remove(listing.number)
  if details.price is some(price) { @prices.insert(listing.number, price) }
}

inline fn Catalog.join_kind(edit self, listing: Listing, kind: Kind) {
  if kind >= @trees.size {
    @trees.grow_to(kind + 1, TotalsTree.new(proof_only(@max_zoom)))
  }

  @trees[kind].add(listing, last_key_of(listing.position, @max_zoom))
  @kinds.insert(listing.number, u8(kind))
}

inline fn Catalog.leave_kind(edit self, listing: Listing, kind: Kind) {
  @trees[kind].remove(listing, last_key_of(listing.position, @max_zoom))
  _ = @kinds.remove(listing.number)
}
