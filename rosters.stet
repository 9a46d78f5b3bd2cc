// The numbers of the homes that share a cell at a map's last zoom. No marker ever names those
// homes, so this is the only way to reach them. Markers don't depend on it.
//
// Rosters are seldom read, so their edits are saved up and made in batches. That way the waits for
// memory overlap.

import ./cell { ListingNumber }
import ./grid { CellKey }
import ./hash { Hash }
import ./hash_table { HashTable }

const batch_size = 64

data Member {}

type Roster = HashTable<Member>

// The listing joins the cell's roster or leaves it.
data Edit { key: CellKey, number: ListingNumber, is_joining: Bool }

pub type Rosters {
  // Where each cell's roster is in the list, which has no gaps.
  places: HashTable<u32>,
  list: List<(CellKey, Roster)>,
  edits: List<Edit>,
}

pub fn Rosters.new(hash: Hash) -> Rosters {
  Rosters { places: HashTable.new(hash, u32(0)), list: [], edits: [] }
}

pub inline fn Rosters.add(edit self, key: CellKey, number: ListingNumber) {
  @save(Edit { key, number, is_joining: true })
}

// A home that's left alone is a pin again, so it leaves the roster too.
pub inline fn Rosters.remove(edit self, key: CellKey, number: ListingNumber) {
  @save(Edit { key, number, is_joining: false })
}

pub simd fn Rosters.add_numbers_in(self, key: CellKey, edit numbers: List<ListingNumber>) {
  var roster = if @places.get(key) is some(place) { copy @list[place].1 } else { @empty_roster() }
  for change in @edits {
    if change.key == key and not apply(edit roster, change) { roster = @empty_roster() }
  }

  roster.for_each((number, _) => numbers.push(number))
}

fn Rosters.empty_roster(self) -> Roster { HashTable.new(@places.hash, Member {}) }

// Returns false if the roster is no longer needed.
inline fn apply(edit roster: Roster, change: Edit) -> Bool {
  if change.is_joining {
    roster.insert(change.number, Member {})
    return true
  }

  _ = roster.remove(change.number)
  roster.size() > 1
}

inline fn Rosters.save(edit self, change: Edit) {
  @places.prefetch(change.key)
  @edits.push(change)
  if @edits.size == batch_size { @apply_edits() }
}

simd fn Rosters.apply_edits(edit self) {
  for change in @edits {
    if @places.get(change.key) is some(place) { @list.prefetch(place) }
  }

  for change in @edits {
    if @places.get(change.key) is some(place) { @list[place].1.prefetch(change.number) }
  }

  for at in 0..@edits.size {
    change = @edits[at]
    place = @places.get(change.key) else @open(change.key)
    if not apply(edit @list[place].1, change) { @close(place) }
  }

  @edits.clear()
}

fn Rosters.open(edit self, key: CellKey) -> u32 {
  place = u32(@list.size)
  @places.insert(key, place)
  @list.push((key, @empty_roster()))
  place
}

fn Rosters.close(edit self, place: u32) {
  _ = @places.remove(@list.swap_remove(place).0)
  if place < @list.size { @places.set(@list[place].0, place) }
}
