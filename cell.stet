// What's stored for a cell of the map. It has totals that can be undone exactly, and no list.

import ./grid { CellKey, Quarter }
import ./position { Position }

pub type ListingNumber = u64

pub data Listing { number: ListingNumber, position: Position }

// With no more listings than this, a sum of longitudes fits in an Int.
pub const max_listings = 0xffff_ffff

pub type Cell {
  pub readonly key: CellKey,
  pub readonly count: u32 = 0,

  // A bit for each quarter that has homes, so that a query never looks for a cell that isn't there.
  // It's 0 at a map's last zoom, and it fits in what would otherwise be padding.
  quarters: u8 = 0,
  latitude_sum: Int = 0,
  longitude_sum: Int = 0,
  number_xor: ListingNumber = 0,
}

pub fn Cell.empty(key: CellKey) -> Cell {
  claim result.key == key and result.holds([])

  Cell { key }
}

pub fn Cell.add(edit self, listing: Listing) {
  @count += 1
  @latitude_sum += listing.position.latitude_e7
  @longitude_sum += listing.position.longitude_e7
  @number_xor ^= listing.number
}

// The listing has to be one that was added, with the same position.
pub fn Cell.remove(edit self, listing: Listing) {
  @count -= 1
  @latitude_sum -= listing.position.latitude_e7
  @longitude_sum -= listing.position.longitude_e7
  @number_xor ^= listing.number
}

pub fn Cell.has_quarter(self, quarter: Quarter) -> Bool { (@quarters >> quarter) & 1 == 1 }

pub fn Cell.mark_quarter(edit self, quarter: Quarter) { @quarters |= u8(1) << quarter }

pub fn Cell.clear_quarter(edit self, quarter: Quarter) { @quarters &= ~(u8(1) << quarter) }

// The quarter that has all of the cell's homes, if there is one.
pub fn Cell.only_quarter(self) -> Quarter? {
  if @quarters.count_ones() == 1 { @quarters.trailing_zeros() } else { none }
}

pub fn Cell.is_split(self) -> Bool { @quarters.count_ones() > 1 }

// The totals of one listing are the listing itself.
pub fn Cell.only_listing(self) -> Listing {
  require @count == 1

  position = Position { latitude_e7: i32(@latitude_sum), longitude_e7: i32(@longitude_sum) }
  Listing { number: @number_xor, position }
}

// The mean of the homes' positions, rounded to the south and west.
pub fn Cell.center(self) -> Position {
  require @count > 0

  Position {
    latitude_e7: i32(@latitude_sum.floor_div(@count)),
    longitude_e7: i32(@longitude_sum.floor_div(@count)),
  }
}

// Whether the cell's totals are those of exactly these listings.
pub spec fn Cell.holds(self, listings: [Listing]) -> Bool {
  @count == listings.size
    and @latitude_sum == listings.sum(listing => Int(listing.position.latitude_e7))
    and @longitude_sum == listings.sum(listing => Int(listing.position.longitude_e7))
    and @number_xor == xor_of_numbers(listings)
}

pub spec fn xor_of_numbers(listings: [Listing]) -> ListingNumber {
  last = listings.last() else return 0
  xor_of_numbers(listings[..listings.size - 1]) ^ last.number
}
