// Ways to fill maps on which kinds and prices cost the most memory. test/memory.stet counts the
// bytes that they keep, and slow/peaks.sh measures their processes.

import clusters { ClusterMap, Kind, Position }
import random

pub type Load =
  | quarter_left
  | half_left
  | small_buildings
  | lists_of_1
  | lists_of_10
  | lists_of_30
  | amended_lists
  | in_rounds
  | refilled

// Numbers the homes from 0, and prices each by its number. A plain one is given the same adds and
// withdrawals, with no kinds or prices.
type Site { map: ClusterMap, is_plain: Bool, next_number: u64 = 0 }

fn Site.new(is_plain: Bool) -> Site { Site { map: ClusterMap.new(20, secret: 12345), is_plain } }

fn Site.add(edit self, position: Position, kind: Kind) -> ignorable u64 {
  number = @next_number
  @next_number += 1
  if @is_plain {
    @map.add(number, position)
  } else {
    @map.add(number, position, kind, price: 100_000 + number)
  }

  number
}

fn Site.amend(edit self, number: u64, kind: Kind) {
  if not @is_plain { @map.amend(number, kind, price: 100_000 + number) }
}

fn Site.withdraw(edit self, numbers: [u64]) {
  for number in numbers { _ = @map.withdraw(number) else panic("{number} was lost") }
}

// Each estate has 36 buildings, whose flats are all of different kinds, and then loses some.
fn estates(is_plain: Bool, count: Int, flat_count: Int, kept_count: Int) -> ClusterMap {
  var site = Site.new(is_plain)
  for estate in 0..count {
    var numbers = List<u64>()
    for building in 0..36 {
      position = Position.from_degrees(
        30.0 + 0.4 * F64(estate / 50) + 0.0002 * F64(building / 6),
        -120.0 + 0.9 * F64(estate % 50) + 0.0002 * F64(building % 6),
      )
      for kind in 0..flat_count { numbers.push(site.add(position, kind)) }
    }

    site.withdraw(numbers[kept_count * flat_count..])
  }

  site.map
}

// A buyer's few homes, which have the highest kinds.
fn shortlist(is_plain: Bool, home_count: Int) -> Site {
  var site = Site.new(is_plain)
  for home in 0..home_count {
    site.add(Position.from_degrees(51.5 + 0.0001 * F64(home), 0.0001 * F64(home)), 63 - home)
  }

  site
}

fn amended_shortlist(is_plain: Bool) -> Site {
  var site = shortlist(is_plain, 1)
  for kind in reverse 1..63 { site.amend(0, kind) }
  site
}

// The middle of a cell at zoom 20, near where the equator meets Greenwich.
fn spot(column: Int, row: Int) -> Position {
  width = 360.0 / F64(4 << 20)
  Position.from_degrees(width * (F64(row) + 0.5), width * (F64(column) + 0.5))
}

// With this many flats, a building takes the least memory for each of them in a plain map.
const tightest_flat_count = 51

// Each round gives every estate one more building, a flat at a time and in no order. So all of the
// kinds' lists grow in step, and the allocator can seldom use the room that they leave.
fn estates_in_rounds(is_plain: Bool) -> ClusterMap {
  var site = Site.new(is_plain), rng = random.new(1)
  var flats = List.filled_by(1100 * tightest_flat_count, flat => flat)
  for building in 0..11 {
    rng.shuffle(edit flats)
    for flat in flats {
      estate = flat / tightest_flat_count
      position = spot(8 * (estate % 64) + building % 8, 8 * (estate / 64) + building / 8)
      site.add(position, flat % tightest_flat_count)
    }
  }

  site.map
}

// Only half of the first homes have a kind and a price. Once most have gone, the table of positions
// has shrunk and theirs haven't, and the new homes then just fill the smaller one.
fn refilled(is_plain: Bool) -> ClusterMap {
  var site = Site.new(is_plain)
  for _ in 0..30_000 { site.add(spot(0, 0), 1) }
  bare = List.filled_by(30_000, at => u64(1_000_000 + at))
  for number in bare { site.map.add(number, spot(0, 0)) }
  site.withdraw(bare)
  site.withdraw(List.filled_by(23_200, at => u64(6800 + at)))
  for home in 0..20_400 {
    if home < 6800 { site.withdraw([u64(home)]) }
    building = home / tightest_flat_count
    site.add(spot(building % 2, building / 2), home % tightest_flat_count)
  }

  site.map
}

pub fn Load.maps(self, is_plain: Bool) -> List<ClusterMap> {
  match self {
    :quarter_left => [estates(is_plain, count: 1500, flat_count: 64, kept_count: 9)]
    :half_left => [estates(is_plain, count: 750, flat_count: 64, kept_count: 18)]
    :small_buildings => [estates(is_plain, count: 6000, flat_count: 16, kept_count: 9)]
    :lists_of_1 => List.filled_by(20_000, _ => shortlist(is_plain, 1).map)
    :lists_of_10 => List.filled_by(20_000, _ => shortlist(is_plain, 10).map)
    :lists_of_30 => List.filled_by(20_000, _ => shortlist(is_plain, 30).map)
    :amended_lists => List.filled_by(20_000, _ => amended_shortlist(is_plain).map)
    :in_rounds => [estates_in_rounds(is_plain)]
    :refilled => List.filled_by(20, _ => refilled(is_plain))
  }
}
