// A short list of buildings, with the totals of each. A building is an occupied cell at the map's
// last zoom.
//
// Most of the memory that kinds need is in these lists. So they keep no spare room, and a building
// with one home, which is the usual case, has just that home in place of its totals.

part proofs/buildings

import ./cell {
  Listing, Sums, Totals, a_home_can_join_either_part, totals_can_be_regrouped, totals_of,
}
import ./grid { CellKey }
import ./square { Square, a_square_has_no_gaps }

// A home, with the key of its building.
pub data KeyedListing { last_key: CellKey, listing: Listing }

// It has two homes or more.
data Block { last_key: CellKey, sums: Sums }

trait Building {
  key(self) -> CellKey
  sums(self) -> Sums
}

KeyedListing is Building {
  fn key(self) -> CellKey { @last_key }
  fn sums(self) -> Sums { Sums.of(@listing) }
}

Block is Building {
  fn key(self) -> CellKey { @last_key }
  fn sums(self) -> Sums { @sums }
}

// Each list is in order of key, so a square's buildings are side by side.
pub type Buildings { homes: List<KeyedListing>, blocks: List<Block> }
  claim are_in_order(@homes) and are_in_order(@blocks)

pub spec fn Buildings.has(self, key: CellKey) -> Bool {
  opaque
  has_key(@homes, key) or has_key(@blocks, key)
}

// The totals of the buildings that are inside a square.
pub spec fn Buildings.totals(self, square: Square) -> Totals {
  opaque
  totals_inside(@homes, square).plus_all(totals_inside(@blocks, square))
}

// What a home adds to a square's totals.
pub spec fn KeyedListing.totals(self, square: Square) -> Totals {
  if square.includes(@last_key) { totals_of(@listing) } else { Totals {} }
}

pub fn Buildings.new() -> Buildings {
  claim result.size() == 0

  Buildings { homes: [], blocks: [] }
}

pub inline fn Buildings.size(self) -> Int { @homes.size + @blocks.size }

pub fn Buildings.keys(self) -> List<CellKey> {
  claim every key in result { @has(key) }

  @homes.map(home => home.last_key) + @blocks.map(block => block.last_key)
}

pub inline fn Buildings.sums_in(self, square: Square) -> Sums {
  claim result.totals() == @totals(square)

  var sums = sums_inside(@homes, square)
  sums.add_all(sums_inside(@blocks, square))
  sums
}

// A cache line holds at least two homes, but only one whole block.
pub inline fn Buildings.prefetch(self) {
  for at in 0..@homes.size by 2 { @homes.prefetch(at) }
  for at in 0..@blocks.size { @blocks.prefetch(at) }
}

pub inline fn Buildings.add(edit self, home: KeyedListing) {
  claim every square: Square {
    @totals(square) == (old self).totals(square).plus_all(home.totals(square))
  }

  claim every key: CellKey {
    if @has(key) { (old self).has(key) or key == home.last_key }
  }

  spec before = self
  KeyedListing { last_key, listing } = home
  if @homes.find_where(other => other.last_key == last_key) is some(at) {
    var sums = take_out(edit @homes, at).sums()
    sums.add(listing)
    put_in(edit @blocks, Block { last_key, sums })
    proof a_second_home_makes_a_block(
      self,
      before,
      before.homes[at],
      Block { last_key, sums },
      home,
    )
  } else if @blocks.find_where(block => block.last_key == last_key) is some(at) {
    @blocks[at].sums.add(listing)
    proof a_block_gains_a_home(self, before, at, home)
  } else {
    put_in(edit @homes, home)
    proof a_home_is_alone(self, before, home)
  }
}

// The home has to be one that was added.
pub inline fn Buildings.remove(edit self, home: KeyedListing) {
  claim every square: Square {
    (old self).totals(square) == @totals(square).plus_all(home.totals(square))
  }

  claim every key: CellKey {
    if @has(key) { (old self).has(key) }
  }

  spec before = self
  KeyedListing { last_key, listing } = home
  if @homes.find(home) is some(at) {
    _ = take_out(edit @homes, at)
    proof a_home_is_alone(before, self, home)
    return
  }

  at = @blocks.find_where(block => block.last_key == last_key) else panic("the home was added")
  if @blocks[at].sums.count > 2 {
    @blocks[at].sums.remove(listing)
    proof a_block_gains_a_home(before, self, at, home)
  } else {
    var sums = take_out(edit @blocks, at).sums
    sums.remove(listing)
    neighbor = KeyedListing { last_key, listing: sums.only_listing() }
    put_in(edit @homes, neighbor)
    proof a_second_home_makes_a_block(before, self, neighbor, before.blocks[at], home)
  }
}

// Removes the buildings that are inside a square, and returns them.
pub fn Buildings.split_off(edit self, inside: Square) -> Buildings {
  claim (old self).is_made_of(self, result)
  claim every key: CellKey {
    if result.has(key) { (old self).has(key) and inside.includes(key) }
  }

  claim every key: CellKey {
    if @has(key) { (old self).has(key) and not inside.includes(key) }
  }

  spec before = self
  taken = Buildings {
    homes: split_off(edit @homes, inside),
    blocks: split_off(edit @blocks, inside),
  }

  proof both_lists_add_up(before, self, taken)
  taken
}

pub fn Buildings.extend(edit self, more: Buildings) {
  claim @is_made_of(old self, more)
  claim every key: CellKey {
    if @has(key) { (old self).has(key) or more.has(key) }
  }

  spec before = self
  extend(edit @homes, more.homes)
  extend(edit @blocks, more.blocks)
  proof both_lists_add_up(self, before, more)
}

pub spec fn Buildings.is_made_of(self, a: Buildings, b: Buildings) -> Bool {
  every square: Square {
    @totals(square) == a.totals(square).plus_all(b.totals(square))
  }
}

inline fn sums_inside<T: Building + Plain + Equal>(list: [T], square: Square) -> Sums {
  claim if are_in_order(list) { result.totals() == totals_inside(list, square) }

  var sums = Sums.empty()
  for at, building in list {
    if square.has(building.key()) {
      sums.add_all(building.sums())
    } else if building.key() > square.last_key {
      proof if are_in_order(list) { later_buildings_add_nothing(list, at, square) }
      break
    }
  }

  sums
}

inline fn put_in<T: Building + Plain + Equal>(edit list: List<T>, building: T) {
  claim has_one_more(list, old list, building) and keeps_order(list, old list)
  claim every other in list { other == building or (old list).has(other) }

  at = list.find_where(other => other.key() > building.key()) else list.size
  list.reserve_exact(1)
  list.insert(at, building)
  proof any_building_can_be_last(list, at)
}

inline fn take_out<T: Building + Plain + Equal>(edit list: List<T>, at: Int) -> T {
  claim 0 <= at < old list.size and result == (old list)[at] and list == (old list).without(at)
  claim has_one_more(old list, list, result) and keeps_order(list, old list)

  spec before = list
  building = list.remove(at)
  proof any_building_can_be_last(before, at)
  list.shrink_to_fit()
  building
}

fn split_off<T: Building + Plain + Equal>(edit list: List<T>, square: Square) -> List<T> {
  claim add_up_to(list, result, old list)
  claim keeps_order(list, old list) and keeps_order(result, old list)
  claim every building in result { (old list).has(building) and square.includes(building.key()) }
  claim every building in list {
    (old list).has(building) and not square.includes(building.key())
  }

  spec before = list
  var inside = list.filter(building => square.has(building.key()))
  list.retain(building => not square.has(building.key()))
  proof the_parts_add_up(list, inside, before)
  inside.shrink_to_fit()
  list.shrink_to_fit()
  inside
}

fn extend<T: Building + Plain + Equal>(edit list: List<T>, more: [T]) {
  claim add_up_to(old list, more, list) and are_in_order(list)
  claim every building in list { (old list).has(building) or more.has(building) }

  spec before = list
  list.reserve_exact(more.size)
  list.extend(more)
  list.sort_by(building => building.key())
  proof the_parts_add_up(before, more, list)
}
