// Why a tree's totals are right. A branch stands for the list of its leaves' buildings, and a
// list's totals don't depend on its order.

part of totals_tree

pub spec fn is_cell(key: CellKey) -> Bool { 0 <= level(key) <= deepest_zoom }

spec fn quarter(key: CellKey, at: Int) -> CellKey { u64.of(4 * key + at) else 0 }

spec fn Building.totals(self, key: CellKey) -> Totals {
  if contains(key, @key) { @cell.totals() } else { Totals {} }
}

spec fn totals_inside(buildings: [Building], key: CellKey) -> Totals {
  last = buildings.last() else return Totals {}
  totals_inside(buildings[..buildings.size - 1], key).plus_all(last.totals(key))
}

spec fn are_inside(buildings: [Building], key: CellKey) -> Bool {
  every building in buildings { is_cell(building.key) and contains(key, building.key) }
}

spec fn Branch.all(self) -> [Building] {
  match self {
    :leaf(buildings) => buildings
    :fork(fork) => fork.quarters[0].all()
      + fork.quarters[1].all()
      + fork.quarters[2].all()
      + fork.quarters[3].all()
  }
}

spec fn Branch.totals(self, key: CellKey) -> Totals { totals_inside(@all(), key) }

spec fn TotalsTree.totals(self, key: CellKey) -> Totals {
  if @roots.get(ancestor(key, 0) - root_count) is some(root) { root.totals(key) } else { Totals {} }
}

// Each building is in the right branch, and each fork has the totals of those under it.
spec fn Branch.is_for(self, key: CellKey) -> Bool {
  are_inside(@all(), key) and match self {
    :leaf(_) => true
    :fork(fork) => fork.cell.totals() == @totals(key)
      and fork.quarters[0].is_for(quarter(key, 0))
      and fork.quarters[1].is_for(quarter(key, 1))
      and fork.quarters[2].is_for(quarter(key, 2))
      and fork.quarters[3].is_for(quarter(key, 3))
  }
}

spec fn Branch.is_around(self, key: CellKey, zoom: Zoom) -> Bool {
  is_cell(key) and zoom <= level(key) and @is_for(ancestor(key, zoom))
}

spec fn has_one_more(
  more: [Building],
  fewer: [Building],
  listing: Listing,
  last_key: CellKey,
) -> Bool {
  every key: CellKey {
    totals_inside(more, key)
      == if contains(key, last_key) {
        totals_inside(fewer, key).plus(listing)
      } else {
        totals_inside(fewer, key)
      }
  }
}

spec fn has_no_other_keys(now: [Building], before: [Building], last_key: CellKey) -> Bool {
  every key: CellKey {
    if are_inside(before, key) and is_cell(last_key) and contains(key, last_key) {
      are_inside(now, key)
    }
  }
}

spec fn are_divided(quarters: [List<Building>; 4], buildings: [Building], key: CellKey) -> Bool {
  (every at in 0..4 {
    are_inside(quarters[at], quarter(key, at)) and are_inside(quarters[at], key)
  })
    and every cell: CellKey {
      totals_inside(quarters[0] + quarters[1] + quarters[2] + quarters[3], cell)
        == totals_inside(buildings, cell)
    }
}

spec fn sum_of(parts: [Totals; 4]) -> Totals {
  parts[0].plus_all(parts[1]).plus_all(parts[2]).plus_all(parts[3])
}

proof fn one_of_four_grows(more: [Totals; 4], fewer: [Totals; 4], at: Quarter, extra: Totals) {
  require more[at] == fewer[at].plus_all(extra)
  require every other in 0..4 { other == at or more[other] == fewer[other] }
  claim sum_of(more) == sum_of(fewer).plus_all(extra)

  (a, b, c, d) = (fewer[0], fewer[1], fewer[2], fewer[3])
  totals_can_be_regrouped(a, b, extra)
  totals_can_be_regrouped(a.plus_all(b), c, extra)
  totals_can_be_regrouped(a.plus_all(b).plus_all(c), d, extra)
}

proof fn two_lists_add_up(a: [Building], b: [Building], key: CellKey) {
  claim totals_inside(a + b, key) == totals_inside(a, key).plus_all(totals_inside(b, key))
  decreases b.size

  if b.last() is some(last) {
    rest = b[..b.size - 1]
    two_lists_add_up(a, rest, key)
    totals_can_be_regrouped(totals_inside(a, key), totals_inside(rest, key), last.totals(key))
  }
}

proof fn four_lists_add_up(
  a: [Building],
  b: [Building],
  c: [Building],
  d: [Building],
  key: CellKey,
) {
  claim totals_inside(a + b + c + d, key)
    == totals_inside(a, key)
      .plus_all(totals_inside(b, key))
      .plus_all(totals_inside(c, key))
      .plus_all(totals_inside(d, key))

  two_lists_add_up(a + b, c, key)
}

proof fn any_building_can_be_last(buildings: [Building], at: Int, key: CellKey) {
  require 0 <= at < buildings.size
  claim totals_inside(buildings, key)
    == totals_inside(buildings.without(at), key).plus_all(buildings[at].totals(key))

  (before, after) = (buildings[..at], buildings[at + 1..])
  two_lists_add_up(buildings[..at + 1], after, key)
  two_lists_add_up(before, after, key)
  totals_can_be_regrouped(
    totals_inside(before, key),
    buildings[at].totals(key),
    totals_inside(after, key),
  )
}

proof fn one_building_changes(more: [Building], fewer: [Building], at: Int, listing: Listing) {
  require 0 <= at < more.size, more.size == fewer.size, more.without(at) == fewer.without(at)
  require more[at].key == fewer[at].key,
    more[at].cell.totals() == fewer[at].cell.totals().plus(listing)
  claim has_one_more(more, fewer, listing, more[at].key)

  prove every key: CellKey {
    totals_inside(more, key)
      == if contains(key, more[at].key) {
        totals_inside(fewer, key).plus(listing)
      } else {
        totals_inside(fewer, key)
      }
  } by {
    any_building_can_be_last(more, at, key)
    any_building_can_be_last(fewer, at, key)
    a_home_can_join_either_part(
      totals_inside(fewer.without(at), key),
      fewer[at].totals(key),
      listing,
    )
  }
}

proof fn an_empty_building_adds_nothing(buildings: [Building], at: Int) {
  require 0 <= at < buildings.size, buildings[at].cell.totals() == Totals {}
  claim every key: CellKey {
    totals_inside(buildings.without(at), key) == totals_inside(buildings, key)
  }
}

proof fn a_building_joins_a_quarter(
  now: [List<Building>; 4],
  before: [List<Building>; 4],
  buildings: [Building],
  at: Quarter,
  key: CellKey,
) {
  require buildings.size > 0, are_divided(before, buildings[..buildings.size - 1], key)

  spec last = buildings[buildings.size - 1]

  require is_cell(last.key), contains(key, last.key), contains(quarter(key, at), last.key)
  require now[at] == before[at] + [last],
    every other in 0..4 { other == at or now[other] == before[other] }

  claim are_divided(now, buildings, key)

  prove every cell: CellKey {
    totals_inside(now[0] + now[1] + now[2] + now[3], cell) == totals_inside(buildings, cell)
  } by {
    four_lists_add_up(now[0], now[1], now[2], now[3], cell)
    four_lists_add_up(before[0], before[1], before[2], before[3], cell)
    one_of_four_grows(
      totals_of_each(now, cell),
      totals_of_each(before, cell),
      at,
      last.totals(cell),
    )
  }
}

spec fn totals_of_each(lists: [List<Building>; 4], key: CellKey) -> [Totals; 4] {
  [
    totals_inside(lists[0], key),
    totals_inside(lists[1], key),
    totals_inside(lists[2], key),
    totals_inside(lists[3], key),
  ]
}

spec fn Fork.parts(self, key: CellKey) -> [Totals; 4] {
  [
    @quarters[0].totals(key),
    @quarters[1].totals(key),
    @quarters[2].totals(key),
    @quarters[3].totals(key),
  ]
}

proof fn a_fork_stays_right(
  now: Branch,
  before: Branch,
  zoom: Zoom,
  at: Quarter,
  last_key: CellKey,
) {
  spec key = ancestor(last_key, zoom)

  require before.is_around(last_key, zoom),
    zoom < level(last_key),
    ancestor(last_key, zoom + 1) == quarter(key, at)
  require now is :fork(a)
    and before is :fork(b)
    and a.cell.totals() == now.totals(key)
    and a.quarters[at].is_for(quarter(key, at))
    and every other in 0..4 {
      other == at or identical(a.quarters[other], b.quarters[other])
    }

  claim now.is_for(key)

  if now is :fork(a) and before is :fork(b) {
    prove every building in a.quarters[at].all() {
      is_cell(building.key) and contains(key, building.key)
    } by {
      ancestors_compose(building.key, zoom + 1, zoom)
    }

    prove every other in 0..4 { are_inside(b.quarters[other].all(), key) }
  }
}

// A fork's totals change just as its quarter's do.
proof fn one_quarter_changes(
  more: Branch,
  fewer: Branch,
  at: Quarter,
  listing: Listing,
  last_key: CellKey,
) {
  require more is :fork(a)
    and fewer is :fork(b)
    and has_one_more(a.quarters[at].all(), b.quarters[at].all(), listing, last_key)
    and every other in 0..4 {
      other == at or identical(a.quarters[other], b.quarters[other])
    }

  claim has_one_more(more.all(), fewer.all(), listing, last_key)

  if more is :fork(a) and fewer is :fork(b) {
    prove every key: CellKey {
      more.totals(key)
        == if contains(key, last_key) { fewer.totals(key).plus(listing) } else { fewer.totals(key) }
    } by {
      a_fork_adds_up(a.value, key)
      a_fork_adds_up(b.value, key)
      if contains(key, last_key) {
        one_of_four_grows(a.parts(key), b.parts(key), at, totals_of(listing))
        a_home_can_join_either_part(b.quarters[at].totals(key), Totals {}, listing)
        a_home_can_join_either_part(fewer.totals(key), Totals {}, listing)
      }
    }
  }
}

proof fn a_fork_adds_up(fork: Fork, key: CellKey) {
  spec (a, b, c, d) = (fork.quarters[0], fork.quarters[1], fork.quarters[2], fork.quarters[3])
  claim totals_inside(a.all() + b.all() + c.all() + d.all(), key)
    == a.totals(key).plus_all(b.totals(key)).plus_all(c.totals(key)).plus_all(d.totals(key))

  four_lists_add_up(a.all(), b.all(), c.all(), d.all(), key)
}

proof fn buildings_elsewhere_add_nothing(buildings: [Building], outer: CellKey, key: CellKey) {
  require are_inside(buildings, outer), level(outer) <= level(key)
  claim contains(outer, key) or totals_inside(buildings, key) == Totals {}
  decreases buildings.size

  if buildings.last() is some(last) {
    buildings_elsewhere_add_nothing(buildings[..buildings.size - 1], outer, key)
    ancestors_compose(last.key, level(key), level(outer))
  }
}

proof fn one_quarter_has_a_cell(branch: Branch, zoom: Zoom, key: CellKey) {
  require branch.is_around(key, zoom)
  claim if branch is :fork(fork) and zoom < level(key) {
    every at in 0..4 {
      if quarter(ancestor(key, zoom), at) == ancestor(key, zoom + 1) {
        fork.quarters[at].totals(key) == branch.totals(key)
      }
    }
  }

  if branch is :fork(fork) and zoom < level(key) {
    a_fork_adds_up(fork.value, key)
    prove every at in 0..4 {
      quarter(ancestor(key, zoom), at) == ancestor(key, zoom + 1)
        or fork.quarters[at].totals(key) == Totals {}
    } by {
      buildings_elsewhere_add_nothing(
        fork.quarters[at].all(),
        quarter(ancestor(key, zoom), at),
        key,
      )
    }
  }
}

// A home is only in the cells under its own root.
proof fn a_home_has_one_root(last_key: CellKey) {
  claim every key: CellKey {
    if contains(key, last_key) { ancestor(key, 0) == ancestor(last_key, 0) }
  }
}

proof fn a_home_can_be_canceled(a: Totals, b: Totals, listing: Listing) {
  claim if a.plus(listing) == b.plus(listing) { a == b }
}
