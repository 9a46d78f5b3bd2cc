// Why the buildings' totals are right. A list's totals don't depend on its order.

part of buildings

spec fn has_key<T: Building + Plain + Equal>(list: [T], key: CellKey) -> Bool {
  any building in list { building.key() == key }
}

spec fn are_in_order<T: Building + Plain + Equal>(list: [T]) -> Bool {
  every later in 0..list.size, earlier in 0..later { list[earlier].key() <= list[later].key() }
}

spec fn keeps_order<T: Building + Plain + Equal>(now: [T], before: [T]) -> Bool {
  if are_in_order(before) { are_in_order(now) } else { true }
}

spec fn share_of<T: Building + Plain + Equal>(building: T, square: Square) -> Totals {
  if square.includes(building.key()) { building.sums().totals() } else { Totals {} }
}

spec fn totals_inside<T: Building + Plain + Equal>(list: [T], square: Square) -> Totals {
  last = list.last() else return Totals {}
  totals_inside(list[..list.size - 1], square).plus_all(share_of(last, square))
}

spec fn has_one_more<T: Building + Plain + Equal>(more: [T], fewer: [T], building: T) -> Bool {
  every square: Square {
    totals_inside(more, square) == totals_inside(fewer, square).plus_all(share_of(building, square))
  }
}

spec fn add_up_to<T: Building + Plain + Equal>(a: [T], b: [T], whole: [T]) -> Bool {
  every square: Square {
    totals_inside(whole, square) == totals_inside(a, square).plus_all(totals_inside(b, square))
  }
}

proof fn any_building_can_be_last<T: Building + Plain + Equal>(list: [T], at: Int) {
  require 0 <= at < list.size
  claim has_one_more(list, list.without(at), list[at])
  decreases list.size

  if at < list.size - 1 {
    (rest, last) = (list[..list.size - 1], list[list.size - 1])
    any_building_can_be_last(rest, at)
    prove every square: Square {
      totals_inside(list, square)
        == totals_inside(list.without(at), square).plus_all(share_of(list[at], square))
    } by {
      totals_can_be_regrouped(
        totals_inside(rest.without(at), square),
        share_of(list[at], square),
        share_of(last, square),
      )
    }
  }
}

proof fn the_parts_add_up<T: Building + Plain + Equal>(a: [T], b: [T], whole: [T]) {
  require every building: T {
    whole.count_of(building) == a.count_of(building) + b.count_of(building)
  }

  claim add_up_to(a, b, whole)
  decreases whole.size

  if whole.last() is some(last) {
    rest = whole[..whole.size - 1]
    if a.find(last) is some(at) {
      the_parts_add_up(a.without(at), b, rest)
      any_building_can_be_last(a, at)
      prove every square: Square {
        totals_inside(whole, square) == totals_inside(a, square).plus_all(totals_inside(b, square))
      } by {
        totals_can_be_regrouped(
          totals_inside(a.without(at), square),
          totals_inside(b, square),
          share_of(last, square),
        )
      }
    } else if b.find(last) is some(at) {
      the_parts_add_up(a, b.without(at), rest)
      any_building_can_be_last(b, at)
      prove every square: Square {
        totals_inside(whole, square) == totals_inside(a, square).plus_all(totals_inside(b, square))
      } by {
        totals_can_be_regrouped(
          totals_inside(a, square),
          totals_inside(b.without(at), square),
          share_of(last, square),
        )
      }
    }
  } else {
    prove a.is_empty() and b.is_empty()
  }
}

proof fn both_lists_add_up(whole: Buildings, a: Buildings, b: Buildings) {
  require add_up_to(a.homes, b.homes, whole.homes), add_up_to(a.blocks, b.blocks, whole.blocks)
  claim every square: Square {
    whole.totals(square) == a.totals(square).plus_all(b.totals(square))
  } by {
    pairs_can_be_regrouped(
      totals_inside(a.homes, square),
      totals_inside(b.homes, square),
      totals_inside(a.blocks, square),
      totals_inside(b.blocks, square),
    )
  }
}

proof fn pairs_can_be_regrouped(a: Totals, b: Totals, c: Totals, d: Totals) {
  claim a.plus_all(b).plus_all(c.plus_all(d)) == a.plus_all(c).plus_all(b.plus_all(d))
}

proof fn a_home_is_alone(more: Buildings, fewer: Buildings, home: KeyedListing) {
  require has_one_more(more.homes, fewer.homes, home), more.blocks == fewer.blocks
  claim every square: Square {
    more.totals(square) == fewer.totals(square).plus_all(home.totals(square))
  } by {
    totals_can_be_regrouped(
      totals_inside(fewer.homes, square),
      home.totals(square),
      totals_inside(fewer.blocks, square),
    )
  }
}

proof fn a_second_home_makes_a_block(
  more: Buildings,
  fewer: Buildings,
  first: KeyedListing,
  block: Block,
  home: KeyedListing,
) {
  require has_one_more(fewer.homes, more.homes, first),
    has_one_more(more.blocks, fewer.blocks, block)
  require first.last_key == home.last_key, block.last_key == home.last_key
  require block.sums.totals() == totals_of(first.listing).plus(home.listing)
  claim every square: Square {
    more.totals(square) == fewer.totals(square).plus_all(home.totals(square))
  } by {
    (homes, blocks) = (totals_inside(more.homes, square), totals_inside(fewer.blocks, square))
    totals_can_be_regrouped(homes, blocks, share_of(block, square))
    totals_can_be_regrouped(homes.plus_all(blocks), first.totals(square), home.totals(square))
    totals_can_be_regrouped(homes, blocks, first.totals(square))
  }
}

proof fn a_block_gains_a_home(more: Buildings, fewer: Buildings, at: Int, home: KeyedListing) {
  require more.homes == fewer.homes,
    0 <= at < more.blocks.size,
    more.blocks.size == fewer.blocks.size
  require more.blocks.without(at) == fewer.blocks.without(at)
  require more.blocks[at].last_key == home.last_key, fewer.blocks[at].last_key == home.last_key
  require more.blocks[at].sums.totals() == fewer.blocks[at].sums.totals().plus(home.listing)
  claim every square: Square {
    more.totals(square) == fewer.totals(square).plus_all(home.totals(square))
  } by {
    any_building_can_be_last(more.blocks, at)
    any_building_can_be_last(fewer.blocks, at)
    totals_can_be_regrouped(
      totals_inside(fewer.blocks.without(at), square),
      share_of(fewer.blocks[at], square),
      home.totals(square),
    )
    totals_can_be_regrouped(
      totals_inside(fewer.homes, square),
      totals_inside(fewer.blocks, square),
      home.totals(square),
    )
  }
}

pub proof fn no_buildings_add_nothing(buildings: Buildings) {
  require buildings.size() == 0
  claim every key: CellKey { not buildings.has(key) }
  claim every square: Square { buildings.totals(square) == Totals {} }
}

// A square's totals depend only on which of the buildings it has.
pub proof fn only_the_buildings_matter(buildings: Buildings, a: Square, b: Square) {
  claim if every key: CellKey { not buildings.has(key) or a.includes(key) == b.includes(key) } {
    buildings.totals(a) == buildings.totals(b)
  }

  claim if every key: CellKey { not buildings.has(key) or not a.includes(key) } {
    buildings.totals(a) == Totals {}
  }

  only_the_list_matters(buildings.homes, a, b)
  only_the_list_matters(buildings.blocks, a, b)
}

proof fn only_the_list_matters<T: Building + Plain + Equal>(list: [T], a: Square, b: Square) {
  claim if every building in list { a.includes(building.key()) == b.includes(building.key()) } {
    totals_inside(list, a) == totals_inside(list, b)
  }

  claim if every building in list { not a.includes(building.key()) } {
    totals_inside(list, a) == Totals {}
  }

  decreases list.size

  if list.size > 0 { only_the_list_matters(list[..list.size - 1], a, b) }
}

proof fn later_buildings_add_nothing<T: Building + Plain + Equal>(
  list: [T],
  at: Int,
  square: Square,
) {
  require are_in_order(list), 0 <= at < list.size
  require list[at].key() > square.last_key, not square.includes(list[at].key())
  claim totals_inside(list, square) == totals_inside(list[..at], square)
  decreases list.size

  a_square_has_no_gaps(square, list[at].key(), list[list.size - 1].key())
  if at < list.size - 1 {
    later_buildings_add_nothing(list[..list.size - 1], at, square)
  }
}
