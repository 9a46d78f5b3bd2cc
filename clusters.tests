import random { Rng }
import ./cell { Cell }
import ./model
import ./samples { Place, listing_near }

fn at(latitude: F64, longitude: F64) -> Position { Position.from_degrees(latitude, longitude) }

fn ClusterMap.cell_at(self, position: Position, zoom: Zoom) -> Cell? {
  @cells.get(key_at(project(position), zoom))
}

// Makes one random change to both the map and a plain list of its homes.
fn change_both(edit map: ClusterMap, edit homes: List<Listing>, place: Place, edit rng: Rng) {
  Listing { number, position } = listing_near(place, edit rng)
  found = homes.find_where(home => home.number == number)
  if rng.chance(0.4) {
    expect map.withdraw(number) == found.map(index => homes[index].position)
    homes.retain(home => home.number != number)
  } else if found is none {
    map.add(number, position)
    homes.push(Listing { number, position })
  } else {
    expect map.add(number, position) fails :already_listed(_)
  }
}

fn expect_cells_of(homes: [Listing], map: ClusterMap) {
  var occupied = 0
  for zoom in 0..=map.max_zoom {
    for group in model.groups(homes, zoom) {
      cell = map.cell_at(group[0].position, zoom) else panic("a home has no cell")
      expect cell.count == group.size and cell.center() == model.mean(group)
      if group.size == 1 { expect cell.only_listing() == group[0] }
      occupied += 1
    }
  }

  expect map.cell_count() == occupied and map.size() == homes.size
}

test "the cells are those of the homes that are left" (place: Place, max_zoom: Zoom, seed: u32) {
  var map = ClusterMap.new(max_zoom), homes = List<Listing>(), rng = random.new(seed)
  for step in 1..=120 {
    change_both(edit map, edit homes, place, edit rng)
    if step % 20 == 0 { expect_cells_of(homes, map) }
  }

  for home in homes { expect map.withdraw(home.number) == home.position }
  expect map.cell_count() == 0
}

fn ClusterMap.cells_of(self, homes: [Listing]) -> List<Cell?> {
  var cells = List<Cell?>()
  for home in homes {
    for zoom in 0..=@max_zoom { cells.push(@cell_at(home.position, zoom)) }
  }

  cells
}

test "adding and then withdrawing a listing restores every cell" (place: Place, seed: u32) {
  var map = ClusterMap.new(), homes = List<Listing>(), rng = random.new(seed)
  for _ in 0..30 { change_both(edit map, edit homes, place, edit rng) }
  visitor = Listing { number: 1000, position: samples.position_near(place, edit rng) }
  homes.push(visitor)
  before = (map.cells_of(homes), map.cell_count())

  map.add(visitor.number, visitor.position)
  expect map.withdraw(visitor.number) == visitor.position
  expect (map.cells_of(homes), map.cell_count()) == before
}

test "a repeated number is refused, and the first position stands" {
  var map = ClusterMap.new()
  map.add(7, at(51.5, -0.12))
  expect map.add(7, at(48.85, 2.35)) fails :already_listed(7)
  expect map.position_of(7) == at(51.5, -0.12) and map.cell_count() == 21
}
