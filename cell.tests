import ./position { half_turn, quarter_turn }

fn listing(number: ListingNumber, latitude: F64, longitude: F64) -> Listing {
  Listing { number, position: Position.from_degrees(latitude, longitude) }
}

test "the home that's left is named exactly" (first: Listing, kept: Listing, last: Listing) {
  var cell = Cell.empty()
  for added in [first, kept, last] { cell.add(added) }
  cell.remove(first)
  cell.remove(last)
  expect cell.only_listing() == kept
}

test "the center is the mean, rounded to the south and west" {
  var cell = Cell.empty()
  cell.add(listing(1, 10.0, -20.0))
  cell.add(listing(2, 11.0000001, -21.0000001))
  expect cell.center() == Position.from_degrees(10.5, -20.5000001)
}

// No test could add this many, so it starts one short.
test "the sums have room for the most listings, at the farthest corners" {
  sign = each(-1, 1)
  others = max_listings - 1
  var cell = Cell {
    count: u32(others),
    latitude_sum: others * sign * quarter_turn,
    longitude_sum: others * sign * half_turn,
  }

  corner = listing(1, F64(sign * 90), F64(sign * 180))
  cell.add(corner)
  expect cell.center() == corner.position
}
