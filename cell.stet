// What's stored for a cell of the map. It has sums that can be undone exactly, and no list.
//
// A `Cell` always knows the zoom at which its homes split. Code that only adds homes up has `Sums`,
// and claims describe both by their `Totals`.

part proofs/cell

import ./position { Position, half_turn, quarter_turn }

pub type ListingNumber = u64

pub data Listing { number: ListingNumber, position: Position }

// With no more listings than this, a sum of longitudes fits in an Int.
pub const max_listings = 0xffff_ffff

// It's later than any zoom.
pub const never_splits: u8 = 255

pub type Sums {
  pub readonly count: u32 = 0,
  latitude_sum: Int = 0,
  longitude_sum: Int = 0,
  number_xor: ListingNumber = 0,
}

// What some homes add up to, in numbers that can't overflow.
pub spec data Totals {
  count: Int = 0,
  latitude_sum: Int = 0,
  longitude_sum: Int = 0,
  number_xor: ListingNumber = 0,
}

pub spec fn Totals.plus(self, listing: Listing) -> Totals {
  Totals {
    count: @count + 1,
    latitude_sum: @latitude_sum + listing.position.latitude_e7,
    longitude_sum: @longitude_sum + listing.position.longitude_e7,
    number_xor: @number_xor ^ listing.number,
  }
}

pub spec fn Totals.plus_all(self, other: Totals) -> Totals {
  opaque

  claim result.count == @count + other.count
  claim (other != Totals {} or result == self) and (self != Totals {} or result == other)

  Totals {
    count: @count + other.count,
    latitude_sum: @latitude_sum + other.latitude_sum,
    longitude_sum: @longitude_sum + other.longitude_sum,
    number_xor: @number_xor ^ other.number_xor,
  }
}

pub spec fn totals_of(listing: Listing) -> Totals { Totals {}.plus(listing) }

pub spec fn Sums.totals(self) -> Totals {
  Totals {
    count: @count,
    latitude_sum: @latitude_sum,
    longitude_sum: @longitude_sum,
    number_xor: @number_xor,
  }
}

pub fn Sums.empty() -> Sums {
  claim result.totals() == Totals {}

  Sums {}
}

pub fn Sums.of(listing: Listing) -> Sums {
  claim result.totals() == totals_of(listing)

  var sums = Sums.empty()
  sums.add(listing)
  sums
}

pub fn Sums.add(edit self, listing: Listing) {
  claim @totals() == (old self).totals().plus(listing)

  @count += 1
  @latitude_sum += listing.position.latitude_e7
  @longitude_sum += listing.position.longitude_e7
  @number_xor ^= listing.number
}

// The listing has to be one that was added, with the same position.
pub fn Sums.remove(edit self, listing: Listing) {
  claim every rest: Totals {
    if rest.plus(listing) == (old self).totals() { @totals() == rest }
  }

  @count -= 1
  @latitude_sum -= listing.position.latitude_e7
  @longitude_sum -= listing.position.longitude_e7
  @number_xor ^= listing.number
}

pub fn Sums.add_all(edit self, other: Sums) {
  claim @totals() == (old self).totals().plus_all(other.totals())

  @count += other.count
  @latitude_sum += other.latitude_sum
  @longitude_sum += other.longitude_sum
  @number_xor ^= other.number_xor
}

// The other homes have to be among these.
pub fn Sums.remove_all(edit self, other: Sums) {
  claim every rest: Totals {
    if rest.plus_all(other.totals()) == (old self).totals() { @totals() == rest }
  }

  @count -= other.count
  @latitude_sum -= other.latitude_sum
  @longitude_sum -= other.longitude_sum
  @number_xor ^= other.number_xor
}

// The sums of one listing are the listing itself.
pub inline fn Sums.only_listing(self) -> Listing {
  require @count == 1
  claim totals_of(result) == @totals()

  Listing { number: @number_xor, position: on_the_earth(@latitude_sum, @longitude_sum) }
}

// The mean of the homes' positions, rounded to the south and west.
pub inline fn Sums.center(self) -> Position {
  require @count > 0
  claim result.latitude_e7 == @latitude_sum.floor_div(@count)
  claim result.longitude_e7 == @longitude_sum.floor_div(@count)

  on_the_earth(mean(@latitude_sum, @count), mean(@longitude_sum, @count))
}

// This compiles to two comparisons, where the conversions' own guards would take eight.
inline fn on_the_earth(latitude_e7: Int, longitude_e7: Int) -> Position {
  if not (-quarter_turn <= latitude_e7 <= quarter_turn
      and -half_turn <= longitude_e7 <= half_turn) {
    panic("a mean of positions is a position")
  }

  Position { latitude_e7: i32(latitude_e7), longitude_e7: i32(longitude_e7) }
}

// For each of the usual counts, about 2^63 divided by it.
const reciprocals: List<Int> = List.filled_by(1024, count => Int.max_value() / max(count, 1))

// Division is slow, so this multiplies by a reciprocal where it has one, and checks the result.
inline fn mean(sum: Int, count: u32) -> Int {
  require count > 0
  claim result == sum.floor_div(count)

  if count < reciprocals.size {
    guess = Int((i128(2 * sum + 1) * reciprocals[count]) >> 64)
    if 0 <= sum - guess * count < count { return guess }
  }

  sum.floor_div(count)
}

// It repeats the fields of Sums, so that `splits_at` fits in their padding. With a Sums as a field,
// it would take 40 bytes in place of 32.
pub type Cell {
  pub readonly count: u32,

  // The first zoom at which its homes aren't all in one cell.
  pub splits_at: u8,
  latitude_sum: Int,
  longitude_sum: Int,
  number_xor: ListingNumber,
}

pub inline fn Cell.new(sums: Sums, splits_at: u8) -> Cell {
  claim result.sums() == sums and result.splits_at == splits_at

  Sums { count, latitude_sum, longitude_sum, number_xor } = sums
  Cell { count, splits_at, latitude_sum, longitude_sum, number_xor }
}

pub inline fn Cell.sums(self) -> Sums {
  Cell { count, latitude_sum, longitude_sum, number_xor, .. } = self
  Sums { count, latitude_sum, longitude_sum, number_xor }
}

pub spec fn Cell.totals(self) -> Totals { @sums().totals() }

pub fn Cell.empty() -> Cell {
  claim result.totals() == Totals {}

  Cell.new(Sums.empty(), never_splits)
}

pub fn Cell.of(listing: Listing) -> Cell {
  claim result.totals() == totals_of(listing)

  Cell.new(Sums.of(listing), never_splits)
}

// This and `remove` leave it to the caller to move `splits_at`. A change calls one at every zoom,
// so they edit the fields in place, which is quicker than going through `sums` and `new`.
pub fn Cell.add(edit self, listing: Listing) {
  claim @totals() == (old self).totals().plus(listing) and @splits_at == old @splits_at

  @count += 1
  @latitude_sum += listing.position.latitude_e7
  @longitude_sum += listing.position.longitude_e7
  @number_xor ^= listing.number
}

pub fn Cell.remove(edit self, listing: Listing) {
  claim @splits_at == old @splits_at
  claim every rest: Totals {
    if rest.plus(listing) == (old self).totals() { @totals() == rest }
  }

  @count -= 1
  @latitude_sum -= listing.position.latitude_e7
  @longitude_sum -= listing.position.longitude_e7
  @number_xor ^= listing.number
}
