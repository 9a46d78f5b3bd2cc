// What's stored for a cell of the map. It has totals that can be undone exactly, and no list.

part proofs/cell

import ./position { Position, half_turn, quarter_turn }

pub type ListingNumber = u64

pub data Listing { number: ListingNumber, position: Position }

// With no more listings than this, a sum of longitudes fits in an Int.
pub const max_listings = 0xffff_ffff

// It's later than any zoom.
pub const never_splits: u8 = 255

pub type Cell {
  pub readonly count: u32 = 0,

  // The first zoom at which its homes aren't all in one cell. It fits in what would otherwise be
  // padding.
  pub splits_at: u8 = never_splits,
  latitude_sum: Int = 0,
  longitude_sum: Int = 0,
  number_xor: ListingNumber = 0,
}

// What a cell's homes add up to.
pub spec data Totals {
  count: Int = 0,
  latitude_sum: Int = 0,
  longitude_sum: Int = 0,
  number_xor: ListingNumber = 0,
}

pub spec fn Totals.plus(self, listing: Listing) -> Totals {
  Totals {
    count: @count + 1,
    latitude_sum: @latitude_sum + listing.position.latitude_e7,
    longitude_sum: @longitude_sum + listing.position.longitude_e7,
    number_xor: @number_xor ^ listing.number,
  }
}

pub spec fn Totals.plus_all(self, other: Totals) -> Totals {
  opaque

  claim result.count == @count + other.count
  claim (other != Totals {} or result == self) and (self != Totals {} or result == other)

  Totals {
    count: @count + other.count,
    latitude_sum: @latitude_sum + other.latitude_sum,
    longitude_sum: @longitude_sum + other.longitude_sum,
    number_xor: @number_xor ^ other.number_xor,
  }
}

pub spec fn totals_of(listing: Listing) -> Totals { Totals {}.plus(listing) }

pub spec fn Cell.totals(self) -> Totals {
  Totals {
    count: @count,
    latitude_sum: @latitude_sum,
    longitude_sum: @longitude_sum,
    number_xor: @number_xor,
  }
}

pub fn Cell.empty() -> Cell {
  claim result.totals() == Totals {}

  Cell {}
}

pub fn Cell.of(listing: Listing) -> Cell {
  claim result.totals() == totals_of(listing)

  var cell = Cell.empty()
  cell.add(listing)
  cell
}

pub fn Cell.add(edit self, listing: Listing) {
  claim @totals() == (old self).totals().plus(listing) and @splits_at == old @splits_at

  @count += 1
  @latitude_sum += listing.position.latitude_e7
  @longitude_sum += listing.position.longitude_e7
  @number_xor ^= listing.number
}

// The listing has to be one that was added, with the same position.
pub fn Cell.remove(edit self, listing: Listing) {
  claim @splits_at == old @splits_at
  claim every rest: Totals {
    if rest.plus(listing) == (old self).totals() { @totals() == rest }
  }

  @count -= 1
  @latitude_sum -= listing.position.latitude_e7
  @longitude_sum -= listing.position.longitude_e7
  @number_xor ^= listing.number
}

// Adds all of another cell's homes.
pub fn Cell.add_all(edit self, other: Cell) {
  claim @totals() == (old self).totals().plus_all(other.totals())

  @count += other.count
  @latitude_sum += other.latitude_sum
  @longitude_sum += other.longitude_sum
  @number_xor ^= other.number_xor
}

// The other cell's homes have to be among this one's.
pub fn Cell.remove_all(edit self, other: Cell) {
  claim every rest: Totals {
    if rest.plus_all(other.totals()) == (old self).totals() { @totals() == rest }
  }

  @count -= other.count
  @latitude_sum -= other.latitude_sum
  @longitude_sum -= other.longitude_sum
  @number_xor ^= other.number_xor
}

// The totals of one listing are the listing itself.
pub inline fn Cell.only_listing(self) -> Listing {
  require @count == 1
  claim totals_of(result) == @totals()

  Listing { number: @number_xor, position: on_the_earth(@latitude_sum, @longitude_sum) }
}

// The mean of the homes' positions, rounded to the south and west.
pub inline fn Cell.center(self) -> Position {
  require @count > 0
  claim result.latitude_e7 == @latitude_sum.floor_div(@count)
  claim result.longitude_e7 == @longitude_sum.floor_div(@count)

  on_the_earth(mean(@latitude_sum, @count), mean(@longitude_sum, @count))
}

// This compiles to two comparisons, where the conversions' own guards would take eight.
inline fn on_the_earth(latitude_e7: Int, longitude_e7: Int) -> Position {
  if not (-quarter_turn <= latitude_e7 <= quarter_turn
      and -half_turn <= longitude_e7 <= half_turn) {
    panic("a mean of positions is a position")
  }

  Position { latitude_e7: i32(latitude_e7), longitude_e7: i32(longitude_e7) }
}

// For each of the usual counts, about 2^63 divided by it.
const reciprocals: List<Int> = List.filled_by(1024, count => Int.max_value() / max(count, 1))

// Division is slow, so this multiplies by a reciprocal where it has one, and checks the result.
inline fn mean(sum: Int, count: u32) -> Int {
  require count > 0
  claim result == sum.floor_div(count)

  if count < reciprocals.size {
    guess = Int((i128(2 * sum + 1) * reciprocals[count]) >> 64)
    if 0 <= sum - guess * count < count { return guess }
  }

  sum.floor_div(count)
}
