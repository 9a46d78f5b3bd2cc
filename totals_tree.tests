import random
import ./locate { locate }
import ./model
import ./position { Position }
import ./samples { Place, position_near }

fn plain_sums(homes: [Listing], around: Position, zoom: Zoom) -> Sums {
  var sums = Sums.empty()
  for home in homes {
    if model.column_and_row(home.position, zoom) == model.column_and_row(around, zoom) {
      sums.add(home)
    }
  }

  sums
}

// No list is too long to add up, and each inner node is worth its memory.
fn Node.is_tidy(self, depth: Int) -> Bool {
  @buildings.size() <= most_buildings + depth * fewest_buildings and @quarters.all(branch => {
    branch is not some(inner)
      or (inner.is_tidy(depth + 1)
        and (inner.buildings.size() >= fewest_buildings or inner.inner_count() > 1))
  })
}

test "a tree has a plain list's totals as it fills and empties" (
  place: Place,
  max_zoom: Zoom,
  seed: u32,
) {
  var rng = random.new(seed), tree = TotalsTree.new(proof_only(max_zoom)), homes = List<Listing>()
  for step in 0..400 {
    var home = Listing { number: rng.next(), position: position_near(place, edit rng) }
    if homes.is_empty() or rng.chance(if step < 200 { 0.85 } else { 0.15 }) {
      tree.add(home, locate(home.position, max_zoom))
      homes.push(home)
    } else {
      home = homes.swap_remove(rng.below(homes.size))
      tree.remove(home, locate(home.position, max_zoom))
    }

    zoom = rng.between(0, max_zoom)
    around = if rng.chance(0.5) { home.position } else { position_near(place, edit rng) }
    expect tree.sums_in(Square.of(locate(around, zoom), max_zoom))
      == plain_sums(homes, around, zoom)
    expect if tree.root is some(root) {
      root.is_tidy(0) and not homes.is_empty()
    } else {
      homes.is_empty()
    }
  }
}

test "a block of flats is one building, however many there are" {
  var tree = TotalsTree.new(proof_only(20))
  position = Position.from_degrees(51.5, -0.12)
  key = locate(position, 20)
  for number in 0..100 { tree.add(Listing { number: u64(number), position }, key) }
  expect tree.root is some(root) and root.buildings.keys() == [key] and root.inner_count() == 0
  expect tree.sums_in(Square.of(key, 20)).count == 100
}

fn Node.count_below(self) -> Int {
  @quarters.sum(branch => if branch is some(inner) { 1 + inner.count_below() } else { 0 })
}

// The keys are drawn at every scale around a few others, so there are clusters within clusters. A
// tree this large divides and absorbs nodes that have inner ones.
test "a tree has at most one node for four buildings, and its totals, whatever its shape" (
  seed: u32,
) {
  var rng = random.new(seed)
  var root = Node.new(everywhere, Buildings.new(), none)
  var homes = List<KeyedListing>()
  centers = List.filled_by(rng.between(1, 8), _ => (u64(1) << 44) | (rng.next() >> 20))
  most_bits = rng.between(6, 44)
  for step in 0..1600 {
    if homes.is_empty() or rng.chance(if step < 700 { 0.95 } else { 0.15 }) {
      last_key = centers[rng.below(centers.size)] ^ (rng.next() >> (64 - rng.between(4, most_bits)))
      position = Position { latitude_e7: i32(step), longitude_e7: i32(-step) }
      homes.push(KeyedListing { last_key, listing: Listing { number: rng.next(), position } })
      root.add(homes[homes.size - 1])
    } else {
      root.remove(homes.swap_remove(rng.below(homes.size)))
    }

    if step % 10 != 0 or homes.is_empty() { continue }
    square = Square { last_key: homes[rng.below(homes.size)].last_key, height: rng.between(0, 20) }
    var sums = Sums.empty()
    for home in homes {
      if home.last_key >> (2 * square.height) == square.last_key >> (2 * square.height) {
        sums.add(home.listing)
      }
    }

    expect root.sums_in(square) == sums and root.is_tidy(0)
    expect root.count_below() <= Set.of(homes.map(home => home.last_key)).size / 4
  }
}
