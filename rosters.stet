// The numbers of the homes that share a cell at a map's last zoom. No marker ever names those
// homes, so this is the only way to reach them. Markers don't depend on it.

import ./cell { ListingNumber }
import ./grid { CellKey }
import ./hash_table { HashTable }

data Member {}

pub type Rosters { by_cell: Map<CellKey, HashTable<Member>> = Map() }

pub fn Rosters.new() -> Rosters { Rosters {} }

pub simd fn Rosters.add(edit self, key: CellKey, number: ListingNumber) {
  @by_cell.get_or_insert_by(key, () => HashTable.new(Member {})).insert(number, Member {})
}

pub simd fn Rosters.remove(edit self, key: CellKey, number: ListingNumber) {
  _ = @by_cell[key].remove(number)
}

pub fn Rosters.drop(edit self, key: CellKey) { @by_cell.swap_remove(key) }

pub fn Rosters.for_each_in(self, key: CellKey, visit: fn(ListingNumber)) {
  if @by_cell.get(key) is some(roster) { roster.for_each((number, _) => visit(number)) }
}
