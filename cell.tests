import bytes
import ./position { half_turn, quarter_turn }

fn listing(number: ListingNumber, latitude: F64, longitude: F64) -> Listing {
  Listing { number, position: Position.from_degrees(latitude, longitude) }
}

test "the home that's left is named exactly" (first: Listing, kept: Listing, last: Listing) {
  var sums = Sums.empty()
  for added in [first, kept, last] { sums.add(added) }
  sums.remove(first)
  sums.remove(last)
  expect sums.only_listing() == kept
}

test "the center is the mean, rounded to the south and west" {
  var sums = Sums.empty()
  sums.add(listing(1, 10.0, -20.0))
  sums.add(listing(2, 11.0000001, -21.0000001))
  expect sums.center() == Position.from_degrees(10.5, -20.5000001)
}

// No test could add this many, so it starts one short.
test "the sums have room for the most listings, at the farthest corners" {
  sign = each(-1, 1)
  others = max_listings - 1
  var sums = Sums {
    count: u32(others),
    latitude_sum: others * sign * quarter_turn,
    longitude_sum: others * sign * half_turn,
  }

  corner = listing(1, F64(sign * 90), F64(sign * 180))
  sums.add(corner)
  expect sums.center() == corner.position
}

test "a cell takes no more memory than its sums" {
  expect bytes.memory_size(List.filled(1000, Cell.empty()))
    == bytes.memory_size(List.filled(1000, Sums.empty()))
}
