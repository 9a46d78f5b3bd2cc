// Why an estimate that's far enough from a border is in the right row.

part of locate

proof fn a_row_has_no_holes(y: u32, near: u32, zoom: Zoom) {
  require (Int(y) - max_error) >> (30 - zoom) == (Int(y) + max_error) >> (30 - zoom)
  require Int(y) - max_error <= near <= Int(y) + max_error
  claim y >> (30 - zoom) == near >> (30 - zoom) by bits
}
