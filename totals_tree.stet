// Gives the totals of some homes in any cell, in a time that doesn't depend on how many there are.
//
// There's one of these for each kind. A pyramid would do, but it has a cell at every zoom for any
// two homes that are close together, so a block of flats would need them all again for each kind.
// This is a quadtree that only divides a cell once it has too many buildings to add up.

import ./cell { Cell, Listing }
import ./grid { CellKey, Quarter, Zoom, outer_key, zoom_of }

// A cell is divided when it has more buildings than this, and joined when it's down to half as many
// homes. The margin keeps one home that comes and goes from doing both each time.
const most_buildings = 16

// The cells at zoom 0 have the keys from 16 to 31.
const root_count = 16

// An occupied cell at the map's last zoom.
data Building { key: CellKey, cell: Cell }

// The homes in one cell.
type Branch = leaf(List<Building>) | fork(Box<Fork>)

data Fork { cell: Cell, quarters: [Branch; 4] }

pub type TotalsTree { roots: List<Branch> }

pub fn TotalsTree.new() -> TotalsTree { TotalsTree { roots: List.filled(root_count, :leaf([])) } }

// The last key is that of the home's cell at the map's last zoom.
pub fn TotalsTree.add(edit self, listing: Listing, last_key: CellKey) {
  @roots[root_of(last_key)].add(0, listing, last_key)
}

// The listing has to be one that was added.
pub fn TotalsTree.remove(edit self, listing: Listing, last_key: CellKey) {
  @roots[root_of(last_key)].remove(0, listing, last_key)
}

// The cell's `splits_at` means nothing.
pub fn TotalsTree.cell(self, key: CellKey) -> Cell { @roots[root_of(key)].cell(0, key) }

inline fn root_of(key: CellKey) -> Int { Int(key_around(key, 0)) - root_count }

// The cell at a zoom that has this one inside it.
inline fn key_around(key: CellKey, zoom: Zoom) -> CellKey { outer_key(key, zoom_of(key) - zoom) }

// Which quarter of the cell around it at a zoom a smaller cell is in.
inline fn quarter_of(key: CellKey, zoom: Zoom) -> Quarter { Int(key_around(key, zoom + 1) % 4) }

// In each of these, the branch is that of the cell around the key at the zoom that's given.
fn Branch.cell(self, zoom: Zoom, key: CellKey) -> Cell {
  match self {
    :leaf(buildings) => sum_inside(buildings, key)
    :fork(fork) if zoom == zoom_of(key) => fork.cell
    :fork(fork) => fork.quarters[quarter_of(key, zoom)].cell(zoom + 1, key)
  }
}

fn Branch.add(edit self, zoom: Zoom, listing: Listing, last_key: CellKey) {
  match edit self {
    :leaf(buildings) => {
      add_to(edit buildings, listing, last_key)
      if buildings.size > most_buildings { self = divided(buildings, key_around(last_key, zoom)) }
    }
    :fork(fork) => {
      fork.cell.add(listing)
      fork.quarters[quarter_of(last_key, zoom)].add(zoom + 1, listing, last_key)
    }
  }
}

fn Branch.remove(edit self, zoom: Zoom, listing: Listing, last_key: CellKey) {
  match edit self {
    :leaf(buildings) => remove_from(edit buildings, listing, last_key)
    :fork(fork) => {
      fork.cell.remove(listing)
      fork.quarters[quarter_of(last_key, zoom)].remove(zoom + 1, listing, last_key)
      if fork.cell.count <= most_buildings / 2 { self = :leaf(@buildings()) }
    }
  }
}

fn Branch.buildings(self) -> List<Building> {
  match self {
    :leaf(buildings) => buildings
    :fork(fork) => {
      [a, b, c, d] = fork.quarters
      a.buildings() + b.buildings() + c.buildings() + d.buildings()
    }
  }
}

// If one quarter gets all of the buildings, it's divided in turn by the next add there.
fn divided(buildings: [Building], key: CellKey) -> Branch {
  quarters: [Branch; 4] = [
    :leaf(inside(buildings, 4 * key)),
    :leaf(inside(buildings, 4 * key + 1)),
    :leaf(inside(buildings, 4 * key + 2)),
    :leaf(inside(buildings, 4 * key + 3)),
  ]

  :fork(Box.of(Fork { cell: sum_inside(buildings, key), quarters }))
}

fn inside(buildings: [Building], key: CellKey) -> List<Building> {
  buildings.filter(building => building.is_inside(key))
}

inline fn Building.is_inside(self, key: CellKey) -> Bool { key_around(@key, zoom_of(key)) == key }

inline fn sum_inside(buildings: [Building], key: CellKey) -> Cell {
  var sum = Cell.empty()
  for building in buildings {
    if building.is_inside(key) { sum.add_all(building.cell) }
  }

  sum
}

inline fn add_to(edit buildings: List<Building>, listing: Listing, last_key: CellKey) {
  match buildings.find_where(building => building.key == last_key) {
    some(at) => buildings[at].cell.add(listing)
    none => buildings.push(Building { key: last_key, cell: Cell.of(listing) })
  }
}

inline fn remove_from(edit buildings: List<Building>, listing: Listing, last_key: CellKey) {
  at = buildings.find_where(building => building.key == last_key) else panic("the home was added")
  buildings[at].cell.remove(listing)
  if buildings[at].cell == Cell.empty() { buildings.swap_remove(at) }
}
