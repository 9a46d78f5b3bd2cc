// How a cell's totals follow a list of homes as it's changed, reordered or divided.

part of homes

pub proof fn a_home_is_added(homes: Homes, listing: Listing) {
  claim homes.plus(listing).is_one_more_than(homes, listing)
}

pub proof fn a_home_is_taken_away(homes: Homes, listing: Listing) {
  require homes.listings.has(listing)
  claim homes.is_one_more_than(homes.minus(listing), listing)

  if homes.listings.find(listing) is some(at) {
    fewer = homes.minus(listing)
    prove every key: CellKey {
      homes.totals(key)
        == if contains(key, homes.key_of(listing)) {
          fewer.totals(key).plus(listing)
        } else {
          fewer.totals(key)
        }
    } by {
      any_home_can_be_last(homes, at, key)
    }
  }
}

proof fn any_home_can_be_last(homes: Homes, at: Int, key: CellKey) {
  require 0 <= at < homes.listings.size

  spec fewer = Homes { ..homes, listings: homes.listings.without(at) }
  claim homes.totals(key)
    == if contains(key, homes.key_of(homes.listings[at])) {
      fewer.totals(key).plus(homes.listings[at])
    } else {
      fewer.totals(key)
    }

  decreases homes.listings.size

  if at < homes.listings.size - 1 {
    any_home_can_be_last(homes.without_last(), at, key)
    prove identical(fewer.without_last(), Homes {
      ..homes,
      listings: homes.without_last().listings.without(at),
    })

    the_order_of_two_homes_is_ignored(
      fewer.without_last().totals(key),
      homes.listings[at],
      homes.listings[homes.listings.size - 1],
    )
  }
}

proof fn the_order_of_two_homes_is_ignored(totals: Totals, a: Listing, b: Listing) {
  claim totals.plus(a).plus(b) == totals.plus(b).plus(a)
}

pub proof fn two_parts_add_up(whole: Homes, a: Homes, b: Homes, key: CellKey) {
  require whole.is_made_of(a, b)
  claim whole.totals(key) == a.totals(key).plus_all(b.totals(key))
  decreases whole.listings.size

  if whole.listings.last() is some(last) {
    a_home_is_taken_away(whole, last)
    if a.listings.has(last) {
      two_parts_add_up(whole.minus(last), a.minus(last), b, key)
      a_home_is_taken_away(a, last)
      a_home_can_join_either_part(a.minus(last).totals(key), b.totals(key), last)
    } else {
      two_parts_add_up(whole.minus(last), a, b.minus(last), key)
      a_home_is_taken_away(b, last)
      a_home_can_join_either_part(a.totals(key), b.minus(last).totals(key), last)
    }
  } else {
    prove a.listings.is_empty() and b.listings.is_empty()
  }
}

pub proof fn the_order_of_homes_is_ignored(a: Homes, b: Homes) {
  require a.max_zoom == b.max_zoom
  require every listing: Listing { a.listings.count_of(listing) == b.listings.count_of(listing) }
  claim every key: CellKey { a.totals(key) == b.totals(key) } by {
    two_parts_add_up(a, b, Homes { max_zoom: a.max_zoom }, key)
  }
}

pub proof fn an_inner_cell_has_no_more(homes: Homes, outer: CellKey, inner: CellKey) {
  claim if contains(outer, inner) { homes.count(inner) <= homes.count(outer) }
  decreases homes.listings.size

  if homes.listings.last() is some(last) {
    an_inner_cell_has_no_more(homes.without_last(), outer, inner)
    ancestors_compose(homes.key_of(last), level(inner), level(outer))
  }
}

// A cell with the totals of one home has that home, and so its inner cells have that one or none.
pub proof fn a_lone_home_stands_for_the_rest(
  homes: Homes,
  outer: CellKey,
  inner: CellKey,
  home: Listing,
) {
  require homes.totals(outer) == totals_of(home)
  claim homes.listings.has(home) and contains(outer, homes.key_of(home))
  claim if contains(outer, inner) {
    homes.totals(inner)
      == if contains(inner, homes.key_of(home)) { totals_of(home) } else { Totals {} }
  }

  decreases homes.listings.size

  if homes.listings.last() is some(last) {
    ancestors_compose(homes.key_of(last), level(inner), level(outer))
    if contains(outer, homes.key_of(last)) {
      an_inner_cell_has_no_more(homes.without_last(), outer, inner)
      prove last == home
    } else {
      a_lone_home_stands_for_the_rest(homes.without_last(), outer, inner, home)
    }
  }
}

pub proof fn a_home_is_counted(homes: Homes, listing: Listing, key: CellKey) {
  require homes.listings.has(listing), contains(key, homes.key_of(listing))
  claim homes.count(key) > 0 and (homes.count(key) > 1 or homes.totals(key) == totals_of(listing))
}

// Cells at one zoom that have each home once between them have counts that add up to the homes.
pub proof fn counts_follow_the_homes(homes: Homes, keys: [CellKey], zoom: Int) {
  require 0 <= zoom <= homes.max_zoom, every key in keys { level(key) == zoom }
  require every listing in homes.listings {
    keys.count_of(ancestor(homes.key_of(listing), zoom)) == 1
  }

  claim keys.sum(key => homes.count(key)) == homes.listings.size
  decreases homes.listings.size

  if homes.listings.last() is some(last) {
    counts_follow_the_homes(homes.without_last(), keys, zoom)
    the_last_home_counts_once(homes, keys, zoom)
  }
}

proof fn the_last_home_counts_once(homes: Homes, keys: [CellKey], zoom: Int) {
  require homes.listings.size > 0,
    0 <= zoom <= homes.max_zoom,
    every key in keys { level(key) == zoom }

  spec last_key = ancestor(homes.key_of(homes.listings[homes.listings.size - 1]), zoom)
  claim keys.sum(key => homes.count(key))
    == keys.sum(key => homes.without_last().count(key)) + keys.count_of(last_key)

  decreases keys.size

  if keys.last() is some(key) {
    the_last_home_counts_once(homes, keys[..keys.size - 1], zoom)
    unfold homes.totals(key)
  }
}
