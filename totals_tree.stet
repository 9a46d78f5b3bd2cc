// Gives the totals of some homes in any cell, in a time that doesn't depend on how many there are.
//
// There's one of these for each kind. A pyramid would do, but it has a cell at every zoom for any
// two homes that are close together, so a block of flats would need them all again for each kind.
// This is a quadtree that only divides a cell once it has too many buildings to add up.

part proofs/totals_tree

import ./cell {
  Cell, Listing, Totals, a_home_can_join_either_part, totals_can_be_regrouped, totals_of,
}
import ./grid {
  CellKey, Quarter, Zoom, ancestor, ancestors_are_parents, ancestors_compose, contains,
  deepest_zoom, level, levels_are_zooms, outer_key, outer_keys_are_ancestors, zoom_of,
}
import ./homes { Homes, a_home_is_added, a_home_is_taken_away }

// A cell is divided when it has more buildings than this, and joined when it's down to half as many
// homes. The margin keeps one home that comes and goes from doing both each time.
const most_buildings = 16

// The cells at zoom 0 have the keys from 16 to 31.
const root_count = 16

// An occupied cell at the map's last zoom.
data Building { key: CellKey, cell: Cell }

// The homes in one cell.
type Branch = leaf(List<Building>) | fork(Box<Fork>)

data Fork { cell: Cell, quarters: [Branch; 4] }

pub type TotalsTree { roots: List<Branch>, pub readonly homes: ProofOnly<Homes> }

// Each cell's totals are those of the homes inside it.
pub spec fn TotalsTree.is_valid(self) -> Bool {
  opaque
  @roots.size == root_count
    and (every root in 0..root_count { @roots[root].is_for(u64(root + root_count)) })
    and every key: CellKey {
      if is_cell(key) { @totals(key) == @homes.totals(key) }
    }
}

pub fn TotalsTree.new(max_zoom: ProofOnly<Zoom>) -> TotalsTree {
  claim result.is_valid() and identical(result.homes, Homes { max_zoom })

  TotalsTree { roots: List.filled(root_count, :leaf([])), homes: proof_only(Homes { max_zoom }) }
}

// The last key is that of the home's cell at the map's last zoom.
pub fn TotalsTree.add(edit self, listing: Listing, last_key: CellKey) {
  proved require @is_valid() and last_key == @homes.key_of(listing)
  claim @is_valid() and identical(@homes, (old @homes).plus(listing))

  spec before = self
  @roots[root_of(last_key)].add(0, listing, last_key)
  @homes = proof_only(@homes.plus(listing))
  proof {
    a_home_is_added(before.homes, listing)
    a_home_has_one_root(last_key)
  }
}

pub fn TotalsTree.remove(edit self, listing: Listing, last_key: CellKey) {
  proved require @is_valid() and last_key == @homes.key_of(listing) and @homes.listings.has(listing)
  claim @is_valid() and identical(@homes, (old @homes).minus(listing))

  spec before = self
  @roots[root_of(last_key)].remove(0, listing, last_key)
  @homes = proof_only(@homes.minus(listing))
  proof {
    a_home_is_taken_away(before.homes, listing)
    a_home_has_one_root(last_key)
  }

  prove every key: CellKey {
    if is_cell(key) { @totals(key) == @homes.totals(key) }
  } by {
    a_home_can_be_canceled(@totals(key), @homes.totals(key), listing)
  }
}

// The cell's `splits_at` means nothing.
pub fn TotalsTree.cell(self, key: CellKey) -> Cell {
  claim if @is_valid() and is_cell(key) { result.totals() == @homes.totals(key) }

  @roots[root_of(key)].cell(0, key)
}

// A walk down a tree waits for memory at each step. This makes two at once, so that they share the
// waits, and leaves both paths in the cache.
pub fn prefetch_both(a: TotalsTree, b: TotalsTree, last_key: CellKey) {
  prefetch_branches(a.roots[root_of(last_key)], b.roots[root_of(last_key)], 0, last_key)
}

fn prefetch_branches(a: Branch, b: Branch, zoom: Zoom, last_key: CellKey) {
  if a is :leaf(first) and b is :leaf(second) {
    for at in 0..first.size { first.prefetch(at) }
    for at in 0..second.size { second.prefetch(at) }
  } else {
    quarter = quarter_of(last_key, zoom)
    prefetch_branches(a.inner(quarter), b.inner(quarter), zoom + 1, last_key)
  }
}

inline fn Branch.inner(self, quarter: Quarter) -> read Branch {
  if self is :fork(fork) { fork.quarters[quarter] } else { self }
}

inline fn root_of(key: CellKey) -> Int { Int(key_around(key, 0)) - root_count }

// The cell at a zoom that has this one inside it.
inline fn key_around(key: CellKey, zoom: Zoom) -> CellKey {
  claim if is_cell(key) { zoom <= level(key) and result == ancestor(key, zoom) }

  zooms_out: Zoom = zoom_of(key) - zoom
  proof if is_cell(key) {
    levels_are_zooms(key, level(key))
    outer_keys_are_ancestors(key, zooms_out)
  }

  outer_key(key, zooms_out)
}

// Which quarter of the cell around it at a zoom a smaller cell is in.
inline fn quarter_of(key: CellKey, zoom: Zoom) -> Quarter {
  claim if is_cell(key) {
    zoom < level(key) and ancestor(key, zoom + 1) == quarter(ancestor(key, zoom), result)
  } by {
    ancestors_are_parents(key, zoom + 1)
  }

  Int(key_around(key, zoom + 1) % 4)
}

// In each of these, the branch is that of the cell around the key at the zoom that's given.
fn Branch.cell(self, zoom: Zoom, key: CellKey) -> Cell {
  claim if @is_around(key, zoom) { result.totals() == @totals(key) }

  proof if @is_around(key, zoom) {
    levels_are_zooms(key, level(key))
    one_quarter_has_a_cell(self, zoom, key)
  }

  match self {
    :leaf(buildings) => sum_inside(buildings, key)
    :fork(fork) if zoom == zoom_of(key) => fork.cell
    :fork(fork) => fork.quarters[quarter_of(key, zoom)].cell(zoom + 1, key)
  }
}

fn Branch.add(edit self, zoom: Zoom, listing: Listing, last_key: CellKey) {
  proved require @is_around(last_key, zoom)
  claim @is_around(last_key, zoom) and has_one_more(@all(), (old self).all(), listing, last_key)

  spec before = self
  match edit self {
    :leaf(buildings) => {
      add_to(edit buildings, listing, last_key)
      if buildings.size > most_buildings { self = divided(buildings, key_around(last_key, zoom)) }
    }
    :fork(fork) => {
      fork.cell.add(listing)
      quarter = quarter_of(last_key, zoom)
      fork.quarters[quarter].add(zoom + 1, listing, last_key)
      proof {
        one_quarter_changes(self, before, quarter, listing, last_key)
        a_fork_stays_right(self, before, zoom, quarter, last_key)
      }
    }
  }
}

fn Branch.remove(edit self, zoom: Zoom, listing: Listing, last_key: CellKey) {
  proved require @is_around(last_key, zoom)
  claim @is_around(last_key, zoom) and has_one_more((old self).all(), @all(), listing, last_key)

  spec before = self
  match edit self {
    :leaf(buildings) => remove_from(edit buildings, listing, last_key)
    :fork(fork) => {
      fork.cell.remove(listing)
      quarter = quarter_of(last_key, zoom)
      fork.quarters[quarter].remove(zoom + 1, listing, last_key)
      is_small = fork.cell.count <= most_buildings / 2
      proof {
        one_quarter_changes(before, self, quarter, listing, last_key)
        a_fork_stays_right(self, before, zoom, quarter, last_key)
      }

      if is_small { self = :leaf(@buildings()) }
    }
  }
}

fn Branch.buildings(self) -> List<Building> {
  claim result == @all()

  match self {
    :leaf(buildings) => buildings
    :fork(fork) => {
      [a, b, c, d] = fork.quarters
      a.buildings() + b.buildings() + c.buildings() + d.buildings()
    }
  }
}

// If one quarter gets all of the buildings, it's divided in turn by the next add there.
fn divided(buildings: [Building], key: CellKey) -> Branch {
  proved require is_cell(key) and are_inside(buildings, key)
  claim result.is_for(key)
  claim every cell: CellKey { result.totals(cell) == totals_inside(buildings, cell) }

  var quarters: [List<Building>; 4] = [[], [], [], []]
  for at, building in buildings {
    // The buildings so far are each in their own quarter, and none has been lost.
    invariant are_divided(quarters, buildings[..at], key)

    spec before = quarters
    quarter = quarter_of(building.key, zoom_of(key))
    quarters[quarter].push(building)
    proof {
      levels_are_zooms(key, level(key))
      a_building_joins_a_quarter(quarters, before, buildings[..at + 1], quarter, key)
    }
  }

  [a, b, c, d] = quarters
  leaves: [Branch; 4] = [:leaf(copy a), :leaf(copy b), :leaf(copy c), :leaf(copy d)]
  :fork(Box.of(Fork { cell: sum_inside(buildings, key), quarters: leaves }))
}

inline fn sum_inside(buildings: [Building], key: CellKey) -> Cell {
  spec are_cells = is_cell(key) and every building in buildings { is_cell(building.key) }
  claim if are_cells { result.totals() == totals_inside(buildings, key) }

  var sum = Cell.empty()
  proof if are_cells { levels_are_zooms(key, level(key)) }
  for building in buildings {
    if key_around(building.key, zoom_of(key)) == key { sum.add_all(building.cell) }
  }

  sum
}

inline fn add_to(edit buildings: List<Building>, listing: Listing, last_key: CellKey) {
  claim has_one_more(buildings, old buildings, listing, last_key)
  claim has_no_other_keys(buildings, old buildings, last_key)

  spec before = buildings
  match buildings.find_where(building => building.key == last_key) {
    some(at) => {
      buildings[at].cell.add(listing)
      proof one_building_changes(buildings, before, at, listing)
    }
    none => buildings.push(Building { key: last_key, cell: Cell.of(listing) })
  }
}

inline fn remove_from(edit buildings: List<Building>, listing: Listing, last_key: CellKey) {
  claim has_one_more(old buildings, buildings, listing, last_key)
  claim has_no_other_keys(buildings, old buildings, last_key)

  spec before = buildings
  at = buildings.find_where(building => building.key == last_key) else panic("the home was added")
  buildings[at].cell.remove(listing)
  proof one_building_changes(before, buildings, at, listing)
  if buildings[at].cell == Cell.empty() {
    proof an_empty_building_adds_nothing(buildings, at)
    buildings.remove(at)
  }
}
