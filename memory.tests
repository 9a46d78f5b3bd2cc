// Tests what kinds and prices add to a map's memory, for any size, layout and history. They cost
// most where a building's flats are of different kinds, since the plain map has one cell for them
// all.

import bytes
import random { Rng }
import ./clusters { ClusterMap, Kind, Position, Zoom }
import ./samples { Place, position_near }

// Two maps that are given the same adds and withdrawals. Only one has kinds and prices.
type Twins { detailed: ClusterMap, plain: ClusterMap, next_number: u64 = 0 }

fn Twins.add_flats(edit self, position: Position, kinds: [Kind]) -> List<u64> {
  var numbers = List<u64>()
  for kind in kinds {
    @detailed.add(@next_number, position, kind, price: @next_number)
    @plain.add(@next_number, position)
    numbers.push(@next_number)
    @next_number += 1
  }

  numbers
}

fn Twins.withdraw(edit self, numbers: [u64]) {
  for number in numbers { expect @detailed.withdraw(number) == @plain.withdraw(number) }
}

fn size_of(map: ClusterMap) -> Int { bytes.memory_size(map) else panic("a map has a size") }

fn Twins.check(self) { expect size_of(@detailed) <= 4 * size_of(@plain) }

// Small counts are as likely as large ones.
fn any_count(most_bits: Int, edit rng: Rng) -> Int {
  rng.between(1, 1 << rng.between(0, most_bits))
}

// The kinds of a building's flats. They begin anywhere, and may come round again.
fn any_kinds(edit rng: Rng) -> List<Kind> {
  (first, count) = (rng.below(64), if rng.chance(0.5) { 64 } else { any_count(7, edit rng) })
  List.filled_by(count, flat => (first + flat) % 64)
}

// A compact estate's buildings are in rows. Another's are at every distance from its center.
fn any_estate(place: Place, edit rng: Rng) -> List<Position> {
  count = if rng.chance(0.5) { 48 } else { any_count(5, edit rng) }
  if rng.chance(0.3) {
    return List.filled_by(count, _ => position_near(place, edit rng))
  }

  (latitude, longitude) = (160.0 * rng.float() - 80.0, 340.0 * rng.float() - 170.0)
  (step, columns) = (F64(any_count(16, edit rng)) / 1e7, rng.between(1, 8))
  List.filled_by(count, at => {
    Position.from_degrees(latitude + step * F64(at / columns), longitude + step * F64(at % columns))
  })
}

test "kinds and prices never make a map over four times as large" (
  place: Place,
  max_zoom: Zoom,
  seed: u32,
) {
  set_time_limit(120s)
  var rng = random.new(seed)
  empty = ClusterMap.new(max_zoom, secret: rng.next())
  var twins = Twins { detailed: empty, plain: empty }, listed = List<u64>()
  for _ in 0..any_count(3, edit rng) {
    kinds = any_kinds(edit rng)
    var buildings = any_estate(place, edit rng).map(position => twins.add_flats(position, kinds))
    twins.check()

    rng.shuffle(edit buildings)
    for flats in buildings.split_off(rng.between(0, buildings.size)) { twins.withdraw(flats) }
    listed.append(buildings.flatten())
    twins.check()

    // Some homes are given each of these kinds in turn, and keep the last.
    for number in listed.last_items(any_count(5, edit rng)) {
      for kind in any_kinds(edit rng) { twins.detailed.amend(number, kind, price: rng.next()) }
    }

    twins.check()
  }

  rng.shuffle(edit listed)
  for numbers in listed.chunks(listed.size / 8 + 1) {
    twins.withdraw(numbers)
    twins.check()
  }
}
