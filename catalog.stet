// The listings' kinds and prices, and each kind's totals. Nothing is stored for the kind 0 or for a
// missing price, so a map that has no others pays almost nothing for them.

part proofs/catalog

import ./cell { Listing, ListingNumber, Sums, Totals, totals_of }
import ./details { Details, Kind, Price, kind_count }
import ./filter { Filter, Kinds, has_kind, next_kind, no_filter }
import ./grid { CellKey, Zoom, level }
import ./hash { Hash }
import ./hash_table { HashTable }
import ./homes {
  Homes, a_home_is_counted, a_lone_home_stands_for_the_rest, the_order_of_homes_is_ignored,
  two_parts_add_up,
}
import ./locate { last_key_of }
import ./square { Square }
import ./totals_tree { TotalsTree, prefetch_both }

// How many listings ahead to fetch, so that an entry has arrived by the time it's read.
const prefetch_distance = 32

pub type Catalog {
  pub readonly max_zoom: Zoom,
  kinds: HashTable<u8>,
  prices: HashTable<Price>,

  // There's a tree for each kind up to the highest so far. The first stays empty.
  trees: List<TotalsTree> = [],

  // The homes that it has been told of.
  pub readonly homes: ProofOnly<Homes>,
}

pub spec fn Catalog.kind_of(self, number: ListingNumber) -> Kind {
  Kind.of(@kinds.lookup(number) else 0) else 0
}

pub spec fn Catalog.lookup(self, number: ListingNumber) -> Details {
  Details { kind: @kind_of(number), price: @prices.lookup(number) }
}

// Each kind's tree has just the homes of that kind.
pub spec fn Catalog.is_valid(self) -> Bool {
  opaque

  claim if result { @homes.max_zoom == @max_zoom }

  @has_sound_parts() and every kind in 1..kind_count, listing: Listing {
    @copies(kind, listing)
      == if @kind_of(listing.number) == kind { @homes.listings.count_of(listing) } else { 0 }
  }
}

// The homes that match a filter, as a plain list.
pub spec fn Catalog.matching(self, filter: Filter) -> Homes {
  opaque

  claim result.max_zoom == @homes.max_zoom and every listing: Listing {
    result.listings.count_of(listing)
      == if filter.matches(@lookup(listing.number)) { @homes.listings.count_of(listing) } else { 0 }
  }

  Homes {
    ..@homes,
    listings: @homes.listings.filter(listing => filter.matches(@lookup(listing.number))),
  }
}

pub spec fn Catalog.of_kinds(self, kinds: Kinds) -> Homes { @of_kinds_before(kinds, kind_count) }

pub fn Catalog.new(max_zoom: Zoom, hash: Hash) -> Catalog {
  claim result.is_valid() and identical(result.homes, Homes { max_zoom })
  claim every number: ListingNumber { result.lookup(number) == Details {} }

  (kinds, prices) = (HashTable.new(hash, u8(0)), HashTable.new(hash, Price(0)))
  Catalog { max_zoom, kinds, prices, homes: proof_only(Homes { max_zoom }) }
}

// A number that isn't listed has the default details.
pub inline fn Catalog.details_of(self, number: ListingNumber) -> Details {
  claim if @is_valid() { result == @lookup(number) }

  Details { kind: @kinds.get(number) else 0, price: @prices.get(number) }
}

pub simd fn Catalog.matches(self, number: ListingNumber, filter: Filter) -> Bool {
  claim if @is_valid() { result == filter.matches(@lookup(number)) }

  filter.matches(@details_of(number))
}

// Removes the listings that don't match a filter. It only reads the tables that the filter needs.
pub simd fn Catalog.keep_matching(self, edit listings: List<Listing>, filter: Filter) {
  claim if @is_valid() {
    every listing in listings { filter.matches(@lookup(listing.number)) }
  }

  if filter.kinds != no_filter.kinds {
    keep_where(edit listings, @kinds, kind => has_kind(filter.kinds, kind else 0))
  }

  if filter.limits_price() {
    keep_where(edit listings, @prices, price => filter.allows(price))
  }
}

// Like `retain`, but it fetches each listing's value ahead of time, and has no branch on the
// result.
inline fn keep_where<Value: Plain>(
  edit listings: List<Listing>,
  table: HashTable<Value>,
  is_kept: pure fn(Value?) -> Bool,
) {
  claim every listing in listings {
    (old listings).has(listing) and (not table.is_valid() or is_kept(table.lookup(listing.number)))
  }

  spec before = listings
  var kept = 0
  for at in 0..listings.size {
    invariant 0 <= kept <= at and listings.size == before.size and listings[at..] == before[at..]
    invariant every listing in listings[..kept] {
      before.has(listing) and (not table.is_valid() or is_kept(table.lookup(listing.number)))
    }

    if listings.get(at + prefetch_distance) is some(later) { table.prefetch(later.number) }
    listing = listings[at]
    listings[kept] = listing
    kept += Int(is_kept(table.get(listing.number)))
  }

  listings.truncate(kept)
}

// The sums of a cell's homes of some kinds, which mustn't include 0.
pub simd fn Catalog.sums(self, key: CellKey, kinds: Kinds) -> Sums {
  spec is_sound = @is_valid() and 0 <= level(key) <= @max_zoom and not has_kind(kinds, 0)
  claim if is_sound { result.totals() == @of_kinds(kinds).totals(key) }

  square = Square.of(key, @max_zoom)
  var sums = Sums.empty(), kind = next_kind(kinds, 0)
  spec var done = 0
  while kind < @trees.size {
    invariant 0 <= done <= kind
      and skips_no_kind(kinds, done, kind)
      and (kind == kind_count or has_kind(kinds, kind))
    invariant if is_sound { sums.totals() == @of_kinds_before(kinds, done).totals(key) }

    proof if is_sound { one_more_kind(self, kinds, done, kind, key) }
    sums.add_all(@trees[kind].sums_in(square))
    spec done = kind + 1
    kind = next_kind(kinds, kind + 1)
  }

  proof if is_sound {
    the_order_of_homes_is_ignored(@of_kinds(kinds), @of_kinds_before(kinds, done))
  }

  sums
}

// No home has this kind or a higher one, unless it's 0.
pub inline fn Catalog.kind_limit(self) -> Size { @trees.size }

// How many homes of a kind are in a square. The kind has to be above 0 and below the limit.
pub inline fn Catalog.count_in(self, kind: Kind, square: Square) -> u32 {
  @trees[kind].sums_in(square).count
}

pub inline fn Catalog.prefetch(self, number: ListingNumber) {
  @kinds.prefetch(number, bucket_count: 2)
  @prices.prefetch(number, bucket_count: 2)
}

// Whether only this listing may have come or gone, and no other has its number. While it's away, it
// has the kind 0.
pub spec fn Catalog.can_set(self, listing: Listing, kind: Kind, now: Homes) -> Bool {
  (count_before, count_now) = (@homes.listings.count_of(listing), now.listings.count_of(listing))
  now.max_zoom == @max_zoom
    and (@kind_of(listing.number) == 0 or count_before == 1)
    and (kind == 0 or count_now == 1)
    and every other: Listing {
      other == listing
        or (now.listings.count_of(other) == @homes.listings.count_of(other)
          and (other.number != listing.number or now.listings.count_of(other) == 0))
    }
}

// Call this after each add or withdrawal too. To forget a listing, give it the default details.
pub simd fn Catalog.set(edit self, listing: Listing, details: Details, now: ProofOnly<Homes>) {
  proved require @is_valid() and @can_set(listing, details.kind, now)
  claim @is_valid() and identical(@homes, now)
  claim every number: ListingNumber {
    @lookup(number) == if number == listing.number { details } else { (old self).lookup(number) }
  }

  kind = @kinds.get(listing.number) else 0
  if kind != details.kind {
    if kind != 0 and 0 < details.kind < @trees.size {
      prefetch_both(@trees[kind], @trees[details.kind], last_key_of(listing.position, @max_zoom))
    }

    if kind != 0 { @leave_kind(listing, kind) }
    if details.kind != 0 { @join_kind(listing, details.kind) }
  }

  _ = @prices.remove(listing.number)
  if details.price is some(price) { @prices.insert(listing.number, price) }
  @homes = now
}

inline fn Catalog.join_kind(edit self, listing: Listing, kind: Kind) {
  proved require @has_sound_parts() and kind != 0 and @kind_of(listing.number) == 0
  claim @has_sound_parts() and @kinds.follows(old @kinds, listing.number, u8(kind))
  claim every at: Int, other: Listing {
    @copies(at, other) == (old self).copies(at, other) + Int(at == kind and other == listing)
  }

  if kind >= @trees.size {
    @trees.grow_to(kind + 1, TotalsTree.new(proof_only(@max_zoom)))
  }

  @trees[kind].add(listing, last_key_of(listing.position, @max_zoom))
  @kinds.insert(listing.number, u8(kind))
}

inline fn Catalog.leave_kind(edit self, listing: Listing, kind: Kind) {
  proved require @has_sound_parts() and @copies(kind, listing) == 1
  claim @has_sound_parts() and @kinds.follows(old @kinds, listing.number, none)
  claim every at: Int, other: Listing {
    @copies(at, other) == (old self).copies(at, other) - Int(at == kind and other == listing)
  }

  @trees[kind].remove(listing, last_key_of(listing.position, @max_zoom))
  _ = @kinds.remove(listing.number)
}
