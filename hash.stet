// The hash of a table's keys. It depends on a map's secret, so that nobody else can tell which keys
// will be near each other in a table.

import siphash { siphash }

pub type Hash { mask: u64, multiplier: u64 }

// A secret such as 0 or 1 would be a poor multiplier, so both words are derived from it.
pub fn Hash.new(secret: u64) -> Hash {
  var key = [u8(0); 16]
  key.store_le64(0, secret)
  Hash { mask: siphash(key, "mask"), multiplier: siphash(key, "multiplier") | 1 }
}

// A table goes by the result's high bits. SipHash itself is too slow for this, since a change looks
// up a tile at every zoom. But with the mask, either half of the product or the last step left out,
// some secrets crowd evenly spaced keys together.
pub inline fn Hash.of(self, key: u64) -> u64 {
  masked = key ^ @mask
  ((masked *% @multiplier) ^ masked.mul_high(@multiplier)) *% 0x9e37_79b9_7f4a_7c15
}
