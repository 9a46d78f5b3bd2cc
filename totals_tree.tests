import random
import ./locate { locate }
import ./model
import ./position { Position }
import ./samples { Place, position_near }

fn plain_cell(homes: [Listing], around: Position, zoom: Zoom) -> Cell {
  var cell = Cell.empty()
  for home in homes {
    if model.column_and_row(home.position, zoom) == model.column_and_row(around, zoom) {
      cell.add(home)
    }
  }

  cell
}

// No leaf is too long to add up, and nothing is kept for homes that have gone.
fn Branch.is_tidy(self, zoom: Zoom) -> Bool {
  match self {
    :leaf(buildings) =>
      buildings.size <= most_buildings + zoom and buildings.all(building => building.cell.count > 0)
    :fork(fork) => fork.cell.count > most_buildings / 2
      and fork.quarters.all(quarter => quarter.is_tidy(zoom + 1))
  }
}

test "a tree has a plain list's totals as it fills and empties" (
  place: Place,
  max_zoom: Zoom,
  seed: u32,
) {
  var rng = random.new(seed), tree = TotalsTree.new(proof_only(max_zoom)), homes = List<Listing>()
  for step in 0..400 {
    var home = Listing { number: rng.next(), position: position_near(place, edit rng) }
    if homes.is_empty() or rng.chance(if step < 200 { 0.85 } else { 0.15 }) {
      tree.add(home, locate(home.position, max_zoom))
      homes.push(home)
    } else {
      home = homes.swap_remove(rng.below(homes.size))
      tree.remove(home, locate(home.position, max_zoom))
    }

    zoom = rng.between(0, max_zoom)
    around = if rng.chance(0.5) { home.position } else { position_near(place, edit rng) }
    expect tree.cell(locate(around, zoom)) == plain_cell(homes, around, zoom)
    expect tree.roots.all(root => root.is_tidy(0))
  }
}

test "a block of flats is one building, however many there are" {
  var tree = TotalsTree.new(proof_only(20))
  position = Position.from_degrees(51.5, -0.12)
  key = locate(position, 20)
  for number in 0..100 { tree.add(Listing { number: u64(number), position }, key) }
  expect tree.roots[root_of(key)] is :leaf([building]) and building.cell.count == 100
}
