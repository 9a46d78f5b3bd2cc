// Why a tree's totals are right. A node's totals for any square are those of its own buildings and
// of its inner nodes, and each change only touches its own buildings and one quarter.

part of totals_tree

spec fn totals_under(branch: Branch, square: Square) -> Totals {
  if branch is some(node) { node.totals(square) } else { Totals {} }
}

spec fn Node.totals(self, square: Square) -> Totals {
  @buildings.totals(square).plus_all(
    totals_under(@quarters[0], square)
      .plus_all(totals_under(@quarters[1], square))
      .plus_all(totals_under(@quarters[2], square).plus_all(totals_under(@quarters[3], square)))
  )
}

// What its own buildings and one quarter have in a square.
spec fn Node.share(self, quarter: Quarter, square: Square) -> Totals {
  @buildings.totals(square).plus_all(totals_under(@quarters[quarter], square))
}

// What the other three quarters have.
spec fn Node.rest(self, quarter: Quarter, square: Square) -> Totals {
  (neighbor, far) = (quarter + 1 - 2 * (quarter % 2), if quarter < 2 { 2 } else { 0 })
  totals_under(@quarters[neighbor], square).plus_all(
    totals_under(@quarters[far], square).plus_all(totals_under(@quarters[far + 1], square))
  )
}

// Each building is in the innermost node that has it, and each node has the totals of its homes.
spec fn Node.is_valid(self) -> Bool {
  @sums.totals() == @totals(@square) and are_inside(@buildings, @square) and every quarter in 0..4 {
    if @quarters[quarter] is some(inner) {
      inner.is_valid()
        and @has_in_quarter(inner.square, quarter)
        and are_outside(@buildings, inner.square)
    }
  }
}

spec fn are_inside(buildings: Buildings, square: Square) -> Bool {
  every key: CellKey {
    if buildings.has(key) { square.includes(key) }
  }
}

spec fn are_outside(buildings: Buildings, square: Square) -> Bool {
  every key: CellKey {
    if buildings.has(key) { not square.includes(key) }
  }
}

spec fn Node.has_in_quarter(self, square: Square, quarter: Int) -> Bool {
  square.height < @square.height
    and @square.covers(square)
    and @square.quarter_with(square.last_key) == quarter
}

spec fn is_inside(branch: Branch, square: Square) -> Bool {
  branch is not some(node) or (node.square.height < square.height and square.covers(node.square))
}

// Whether these can be all that a node has.
spec fn can_share(square: Square, buildings: Buildings, branch: Branch) -> Bool {
  are_inside(buildings, square)
    and is_inside(branch, square)
    and (branch is not some(node) or (node.is_valid() and are_outside(buildings, node.square)))
}

spec fn Node.is_one_more_than(self, fewer: Node, home: KeyedListing) -> Bool {
  @square == fewer.square and every square: Square {
    @totals(square) == fewer.totals(square).plus_all(home.totals(square))
  }
}

spec fn Node.is_rearranged(self, before: Node) -> Bool {
  @is_valid()
    and @square == before.square
    and every square: Square { @totals(square) == before.totals(square) }
}

spec fn Node.differs_only_in(self, other: Node, quarter: Quarter) -> Bool {
  @square == other.square and every at in 0..4 {
    at == quarter or identical(@quarters[at], other.quarters[at])
  }
}

proof fn a_part_can_be_canceled(a: Totals, b: Totals, extra: Totals) {
  claim if a.plus_all(extra) == b.plus_all(extra) { a == b }
}

proof fn two_parts_can_swap(a: Totals, b: Totals) { claim a.plus_all(b) == b.plus_all(a) }

proof fn a_share_and_the_rest_add_up(node: Node, quarter: Quarter, square: Square) {
  claim node.totals(square) == node.share(quarter, square).plus_all(node.rest(quarter, square))

  (a, b) = (totals_under(node.quarters[0], square), totals_under(node.quarters[1], square))
  (c, d) = (totals_under(node.quarters[2], square), totals_under(node.quarters[3], square))
  two_parts_can_swap(c, d)
  totals_can_be_regrouped(a, b, c.plus_all(d))
  totals_can_be_regrouped(c, d, a.plus_all(b))
  totals_can_be_regrouped(
    node.buildings.totals(square),
    totals_under(node.quarters[quarter], square),
    node.rest(quarter, square),
  )
}

proof fn a_node_is_inside_or_outside(node: Node, square: Square) {
  require node.is_valid()
  claim if square.covers(node.square) { node.totals(square) == node.sums.totals() }
  claim if not square.covers(node.square) and not node.square.covers(square) {
    node.totals(square) == Totals {}
  }

  decreases node.square.height

  squares_are_nested_or_apart(square, node.square)
  only_the_buildings_matter(node.buildings, square, node.square)
  prove every quarter in 0..4 {
    (not square.covers(node.square)
        or totals_under(node.quarters[quarter], square)
          == totals_under(node.quarters[quarter], node.square))
      and (square.covers(node.square)
        or node.square.covers(square)
        or totals_under(node.quarters[quarter], square) == Totals {})
  } by {
    if node.quarters[quarter] is some(inner) {
      squares_nest(node.square, inner.square)
      a_node_is_inside_or_outside(inner.value, square)
      a_node_is_inside_or_outside(inner.value, node.square)
    }
  }
}

proof fn squares_are_nested_or_apart(a: Square, b: Square) {
  claim every key: CellKey {
    (not a.covers(b) or not b.includes(key) or a.includes(key))
      and (a.covers(b) or b.covers(a) or not (a.includes(key) and b.includes(key)))
  }

  if a.height >= b.height { squares_nest(a, b) } else { squares_nest(b, a) }
}

// Only one quarter can have homes in a square. If its inner node has the whole square, so that none
// of the node's own buildings are there, it has all of them.
proof fn one_quarter_has_a_square(node: Node, quarter: Quarter, square: Square) {
  require node.is_valid(), node.has_in_quarter(square, quarter)
  claim node.totals(square) == match node.quarters[quarter] {
    some(inner) if square.height < inner.square.height and inner.square.covers(square) =>
      inner.totals(square)
    some(inner) if square.covers(inner.square) => if square.height == inner.square.height {
      inner.sums.totals()
    } else {
      inner.sums.totals().plus_all(node.buildings.totals(square))
    }
    else => node.buildings.totals(square)
  }

  a_quarter_is_a_square(node.square, square.last_key)
  whole_quarter = Square { ..square, height: node.square.height - 1 }
  squares_nest(whole_quarter, square)
  prove every other in 0..4 {
    other == quarter or totals_under(node.quarters[other], square) == Totals {}
  } by {
    if node.quarters[other] is some(inner) {
      squares_nest(whole_quarter, inner.square)
      a_node_is_inside_or_outside(inner.value, square)
    }
  }

  if node.quarters[quarter] is some(inner) {
    a_node_is_inside_or_outside(inner.value, square)
    squares_are_nested_or_apart(inner.square, square)
    only_the_buildings_matter(node.buildings, square, square)
  }
}

proof fn one_quarter_gains_a_home(more: Node, fewer: Node, quarter: Quarter, home: KeyedListing) {
  require more.differs_only_in(fewer, quarter)
  require (identical(more.quarters[quarter], fewer.quarters[quarter]) and every square: Square {
    more.buildings.totals(square) == fewer.buildings.totals(square).plus_all(home.totals(square))
  })
    or (identical(more.buildings, fewer.buildings) and every square: Square {
      totals_under(more.quarters[quarter], square)
        == totals_under(fewer.quarters[quarter], square).plus_all(home.totals(square))
    })

  claim more.is_one_more_than(fewer, home)

  prove every square: Square {
    more.totals(square) == fewer.totals(square).plus_all(home.totals(square))
  } by {
    a_share_and_the_rest_add_up(more, quarter, square)
    a_share_and_the_rest_add_up(fewer, quarter, square)
    totals_can_be_regrouped(
      fewer.buildings.totals(square),
      totals_under(fewer.quarters[quarter], square),
      home.totals(square),
    )
    totals_can_be_regrouped(
      fewer.share(quarter, square),
      fewer.rest(quarter, square),
      home.totals(square),
    )
  }
}

// After a change to one quarter, the node only needs the right buildings and the right node there.
proof fn a_node_stays_valid(node: Node, before: Node, quarter: Quarter) {
  require before.is_valid(),
    node.differs_only_in(before, quarter),
    node.sums.totals() == node.totals(node.square)
  require every key: CellKey {
    if node.buildings.has(key) {
      before.buildings.has(key)
        or (node.square.includes(key) and node.square.quarter_with(key) == quarter)
    }
  }

  require if node.quarters[quarter] is some(inner) {
    inner.is_valid()
      and node.has_in_quarter(inner.square, quarter)
      and are_outside(node.buildings, inner.square)
  }

  claim node.is_valid()

  prove every other in 0..4 {
    if node.quarters[other] is some(inner) { are_outside(node.buildings, inner.square) }
  } by {
    if node.quarters[other] is some(inner) {
      a_square_keeps_to_its_quarter(node, inner.square, other)
    }
  }
}

proof fn a_square_keeps_to_its_quarter(node: Node, square: Square, quarter: Int) {
  require node.has_in_quarter(square, quarter)
  claim every key: CellKey {
    if square.includes(key) {
      node.square.includes(key) and node.square.quarter_with(key) == quarter
    }
  }

  a_quarter_is_a_square(node.square, square.last_key)
}

proof fn a_node_is_absorbed(node: Node, before: Node, gone: Node, quarter: Quarter, heir: Quarter) {
  require before.is_valid(), node.differs_only_in(before, quarter), node.sums == before.sums
  require before.quarters[quarter] is some(inner) and identical(inner.value, gone)
  require identical(node.quarters[quarter], gone.quarters[heir])
  require every other in 0..4 { other == heir or gone.quarters[other] is none }
  require node.buildings.is_made_of(before.buildings, gone.buildings)
  require every key: CellKey {
    if node.buildings.has(key) { before.buildings.has(key) or gone.buildings.has(key) }
  }

  claim node.is_rearranged(before)

  prove every square: Square { node.totals(square) == before.totals(square) } by {
    a_share_and_the_rest_add_up(node, quarter, square)
    a_share_and_the_rest_add_up(before, quarter, square)
    prove gone.totals(square) == gone.share(heir, square)
    totals_can_be_regrouped(
      before.buildings.totals(square),
      gone.buildings.totals(square),
      totals_under(gone.quarters[heir], square),
    )
  }

  prove gone.is_valid()

  a_square_keeps_to_its_quarter(before, gone.square, quarter)
  if gone.quarters[heir] is some(inner) { a_square_keeps_to_its_quarter(gone, inner.square, heir) }
  a_node_stays_valid(node, before, quarter)
}

proof fn a_node_is_divided(node: Node, before: Node, quarter: Quarter, given: Buildings) {
  require before.is_valid(), node.differs_only_in(before, quarter), node.sums == before.sums
  require before.buildings.is_made_of(node.buildings, given)
  require every key: CellKey {
    if node.buildings.has(key) { before.buildings.has(key) }
  }

  require node.quarters[quarter] is some(inner)
    and inner.is_valid()
    and node.has_in_quarter(inner.square, quarter)
    and are_outside(node.buildings, inner.square)
    and every square: Square {
      inner.totals(square)
        == given.totals(square).plus_all(totals_under(before.quarters[quarter], square))
    }

  claim node.is_rearranged(before)

  prove every square: Square { node.totals(square) == before.totals(square) } by {
    a_share_and_the_rest_add_up(node, quarter, square)
    a_share_and_the_rest_add_up(before, quarter, square)
    totals_can_be_regrouped(
      node.buildings.totals(square),
      given.totals(square),
      totals_under(before.quarters[quarter], square),
    )
  }
}

// A home adds to the squares of just the cells that it's in.
proof fn a_home_is_in_its_cells(more: Homes, fewer: Homes, listing: Listing) {
  require more.is_one_more_than(fewer, listing)

  spec home = KeyedListing { last_key: more.key_of(listing), listing }
  claim every square: Square, key: CellKey {
    if square.is_cell(key, more.max_zoom) {
      more.totals(key) == fewer.totals(key).plus_all(home.totals(square))
    }
  } by {
    a_square_has_its_cells_homes(square, key, home.last_key, more.max_zoom)
  }
}
