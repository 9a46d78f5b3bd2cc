// Totals can be added up in any order.

part of cell

pub proof fn totals_can_be_regrouped(a: Totals, b: Totals, c: Totals) {
  claim a.plus_all(b).plus_all(c) == a.plus_all(b.plus_all(c))
  claim a.plus_all(b).plus_all(c) == a.plus_all(c).plus_all(b)
}

pub proof fn a_home_can_join_either_part(a: Totals, b: Totals, listing: Listing) {
  claim a.plus(listing).plus_all(b) == a.plus_all(b).plus(listing)
  claim a.plus_all(b.plus(listing)) == a.plus_all(b).plus(listing)
}
