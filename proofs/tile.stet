// Facts about sets of spots, which let other proofs think in spots and not in bits.

part of tile

pub spec fn has_spot(spots: Spots, spot: Int) -> Bool {
  opaque
  0 <= spot < 16 and (u32(spots) >> spot) & 1 == 1
}

// How many of the spots come before this one.
pub spec fn rank(spots: Spots, spot: Int) -> Int {
  opaque

  claim 0 <= result <= max(spot, 0)

  if spot <= 0 { 0 } else { rank(spots, spot - 1) + Int(has_spot(spots, spot - 1)) }
}

pub proof fn ranks_count_bits(spots: Spots, spot: Int) {
  require 0 <= spot <= 16
  claim rank(spots, spot) == (u32(spots) & ((u32(1) << spot) - 1)).count_ones()
  claim if spot == 16 { rank(spots, spot) == spots.count_ones() }

  if spot > 0 { ranks_count_bits(spots, spot - 1) }
}

pub proof fn ranks_rise(spots: Spots, a: Int, b: Int) {
  require 0 <= a <= b
  claim rank(spots, a) + Int(a < b and has_spot(spots, a)) <= rank(spots, b)
  decreases b

  if a < b { ranks_rise(spots, a, b - 1) }
}

// Whether the spots are all from `first` on, with none of the others in that stretch.
pub spec fn is_block(spots: Spots, others: Spots, first: Int, last: Int) -> Bool {
  0 <= first <= last < 16 and every spot in 0..16 {
    if first <= spot <= last { not has_spot(others, spot) } else { not has_spot(spots, spot) }
  }
}

pub spec fn is_union(whole: Spots, a: Spots, b: Spots) -> Bool {
  every spot in 0..16 {
    has_spot(whole, spot) == (has_spot(a, spot) or has_spot(b, spot))
  }
}

// A block of spots moves just the ones after it, by its size.
pub proof fn a_block_shifts_ranks(
  whole: Spots,
  block: Spots,
  kept: Spots,
  first: Int,
  last: Int,
  spot: Int,
) {
  require is_union(whole, block, kept), is_block(block, kept, first, last), 0 <= spot <= 16
  claim rank(whole, spot) == rank(block, spot) + rank(kept, spot)
  claim if spot <= first { rank(block, spot) == 0 }
  claim if spot > last { rank(block, spot) == rank(block, last + 1) }
  claim if first <= spot <= last { rank(kept, spot) == rank(kept, first) }
  decreases spot

  if spot > 0 {
    a_block_shifts_ranks(whole, block, kept, first, last, spot - 1)
  }
}

pub proof fn bits_are_spots(a: Spots, b: Spots) {
  claim is_union(a | b, a, b) by bits
  claim every spot in 0..16 {
    has_spot(a & b, spot) == (has_spot(a, spot) and has_spot(b, spot))
  } by bits

  claim every spot in 0..16 {
    has_spot(a & ~b, spot) == (has_spot(a, spot) and not has_spot(b, spot))
  } by bits

  claim every spot in 0..16 {
    has_spot(a ^ b, spot) == (has_spot(a, spot) != has_spot(b, spot))
  } by bits
}

pub proof fn zero_is_no_spots() {
  claim every spot in 0..16 { not has_spot(0, spot) } by bits
  claim every spot in 0..17 { rank(0, spot) == 0 }
}

pub proof fn the_first_spot(spots: Spots, first: Int) {
  require has_spot(spots, first), every spot in 0..16 { spot >= first or not has_spot(spots, spot) }
  claim spots.trailing_zeros() == first by bits
}
