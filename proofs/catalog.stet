// Why the trees of some kinds add up to the homes of those kinds.

part of catalog

spec fn Catalog.has_sound_parts(self) -> Bool {
  @kinds.is_valid()
    and @prices.is_valid()
    and @homes.max_zoom == @max_zoom
    and @trees.size <= kind_count
    and (every at in 0..@trees.size {
      @trees[at].is_valid() and @trees[at].homes.max_zoom == @max_zoom
    })
    and every number: ListingNumber {
      if @kinds.lookup(number) is some(kind) { 0 < kind < @trees.size }
    }
}

// How many times a kind's tree has a listing.
spec fn Catalog.copies(self, kind: Int, listing: Listing) -> Int {
  if @trees.get(kind) is some(tree) { tree.homes.listings.count_of(listing) } else { 0 }
}

spec fn Catalog.of_kinds_before(self, kinds: Kinds, end: Int) -> Homes {
  opaque

  claim result.max_zoom == @homes.max_zoom and every listing: Listing {
    result.listings.count_of(listing)
      == if @is_among(listing, kinds, end) { @homes.listings.count_of(listing) } else { 0 }
  }

  Homes { ..@homes, listings: @homes.listings.filter(listing => @is_among(listing, kinds, end)) }
}

spec fn Catalog.is_among(self, listing: Listing, kinds: Kinds, end: Int) -> Bool {
  @kind_of(listing.number) < end and has_kind(kinds, @kind_of(listing.number))
}

spec fn skips_no_kind(kinds: Kinds, from: Int, to: Int) -> Bool {
  every kind in 0..kind_count {
    if from <= kind < to { not has_kind(kinds, kind) }
  }
}

proof fn one_more_kind(catalog: Catalog, kinds: Kinds, done: Int, kind: Kind, key: CellKey) {
  require catalog.is_valid(), not has_kind(kinds, 0), kind < catalog.trees.size
  require done <= kind, skips_no_kind(kinds, done, kind), has_kind(kinds, kind)

  spec (fewer, more) =
    (catalog.of_kinds_before(kinds, done), catalog.of_kinds_before(kinds, kind + 1))
  claim more.totals(key) == fewer.totals(key).plus_all(catalog.trees[kind].homes.totals(key))

  two_parts_add_up(more, fewer, catalog.trees[kind].homes, key)
}

pub proof fn the_other_kinds_are_the_rest(catalog: Catalog, kinds: Kinds, key: CellKey) {
  claim catalog.homes.totals(key)
    == catalog.of_kinds(kinds).totals(key).plus_all(catalog.of_kinds(~kinds).totals(key))

  two_parts_add_up(catalog.homes, catalog.of_kinds(kinds), catalog.of_kinds(~kinds), key)
}

pub proof fn a_kind_is_in_one_set(kinds: Kinds) {
  claim every kind in 0..kind_count { has_kind(~kinds, kind) != has_kind(kinds, kind) } by bits
}

pub proof fn only_kinds_matter(catalog: Catalog, filter: Filter) {
  require not filter.limits_price()
  claim every key: CellKey {
    catalog.matching(filter).totals(key) == catalog.of_kinds(filter.kinds).totals(key)
  }

  the_order_of_homes_is_ignored(catalog.matching(filter), catalog.of_kinds(filter.kinds))
}

pub proof fn a_filter_adds_no_homes(catalog: Catalog, filter: Filter, key: CellKey) {
  claim catalog.matching(filter).count(key) <= catalog.homes.count(key)

  rest =
    catalog.homes.listings.filter(listing => not filter.matches(catalog.lookup(listing.number)))
  two_parts_add_up(
    catalog.homes,
    catalog.matching(filter),
    Homes { ..catalog.homes, listings: rest },
    key,
  )
}

pub proof fn a_lone_home_matches_or_goes(
  catalog: Catalog,
  filter: Filter,
  key: CellKey,
  home: Listing,
) {
  require catalog.homes.totals(key) == totals_of(home)
  claim catalog.matching(filter).totals(key)
    == if filter.matches(catalog.lookup(home.number)) { totals_of(home) } else { Totals {} }

  listings =
    catalog.homes.listings.filter(listing => not filter.matches(catalog.lookup(listing.number)))
  rest = Homes { ..catalog.homes, listings }
  two_parts_add_up(catalog.homes, catalog.matching(filter), rest, key)
  a_lone_home_stands_for_the_rest(catalog.homes, key, key, home)
  a_home_is_counted(
    if filter.matches(catalog.lookup(home.number)) { catalog.matching(filter) } else { rest },
    home,
    key,
  )
}

pub proof fn no_filter_leaves_every_home(catalog: Catalog) {
  claim every key: CellKey {
    catalog.matching(no_filter).totals(key) == catalog.homes.totals(key)
  }

  the_order_of_homes_is_ignored(catalog.matching(no_filter), catalog.homes)
}
