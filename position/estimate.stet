// Estimates how much farther one ship is than another, with three multiplications.
//
// From a point p, the squared distance to b exceeds that to a by (b - a) * (a + b - 2p), added up
// over the three axes. That's the lead. Each factor is cut down to one limb, and the error that
// this brings has a fixed bound, so an estimate that's far enough from zero has the lead's sign.
//
// A cell is a cube whose side is 2^64 nm, or 18 million km, so a coordinate's high limb names a
// cell and its low limb is the place in that cell.
import ../nanospace { Coordinate, Position, exact_squared_distance }
import ../proofs/arithmetic { product_is_within }

// One axis's share of the lead.
spec fn exact_term(from: Int, first: Int, second: Int) -> Int {
  (second - first) * (first + second - 2 * from)
}

// A term is in units of 2^64 of the cut-down factors' product. Cutting them moves it by at most 1
// of those, and rounding it down takes off less than 1 more.
spec fn is_close(term: Int, exact: Int, unit: Int) -> Bool {
  (term - 1) * unit <= exact <= (term + 2) * unit
}

// These are the errors of three terms.
const max_excess = 3
const max_shortfall = 6

// Whether the lead is sure to have the estimate's sign, and so not to be zero.
pub inline fn is_decisive(estimate: Int) -> Bool { not (-max_shortfall <= estimate <= max_excess) }

// The estimate is positive if `first` seems to be nearer. Only its sign has a meaning for a caller.
pub inline fn lead(from: Position, first: Position, second: Position) -> Int {
  spec exact = exact_squared_distance(from, second) - exact_squared_distance(from, first)

  claim if is_decisive(result) { exact != 0 and (exact < 0) == (result < 0) }

  // An estimate that never decided would be right too, but slow.
  claim if exact.abs() > 9 << 192 { is_decisive(result) }
  claim if share_a_cell(first, second) and exact.abs() > 9 << 130 { is_decisive(result) }

  // Each axis is a difference of two squares.
  prove exact
    == exact_term(from.x, first.x, second.x)
      + exact_term(from.y, first.y, second.y)
      + exact_term(from.z, first.z, second.z)
  if share_a_cell(first, second) {
    term_within_cell(from.x, first.x, second.x)
      + term_within_cell(from.y, first.y, second.y)
      + term_within_cell(from.z, first.z, second.z)
  } else {
    term_across_cells(from.x, first.x, second.x)
      + term_across_cells(from.y, first.y, second.y)
      + term_across_cells(from.z, first.z, second.z)
  }
}

inline fn share_a_cell(a: Position, b: Position) -> Bool {
  cell(a.x) == cell(b.x) and cell(a.y) == cell(b.y) and cell(a.z) == cell(b.z)
}

// Both factors are in cells. The first is at most 2^62 and is off by less than 1, and the second is
// at most 2^63 and is off by less than 2.
inline fn term_across_cells(from: Coordinate, first: Coordinate, second: Coordinate) -> Int {
  claim is_close(result, exact_term(from, first, second), 1 << 192)
  claim result.abs() <= 1 << 61

  // This only wraps if both ships are on the universe's very edge, and then the other factor is 0.
  reach = (cell(first) - 2 * cell(from)) +% cell(second)
  proof if first != second {
    error_across_cells(second - first, first + second - 2 * from, cell(second) - cell(first), reach)
  }

  high_product(cell(second) - cell(first), reach)
}

// The first factor is in steps of 2 nm, so that it fits in an Int, and the second is in steps of
// two cells, so it's at most 2^62. Each is off by less than 1.
inline fn term_within_cell(from: Coordinate, first: Coordinate, second: Coordinate) -> Int {
  require cell(first) == cell(second)
  claim is_close(result, exact_term(from, first, second), 1 << 130)
  claim result.abs() <= 1 << 61

  (gap, reach) = (half_place(second) - half_place(first), cell(first) - cell(from))
  proof error_within_cell(second - first, first + second - 2 * from, gap, reach)
  high_product(gap, reach)
}

inline fn cell(n: Coordinate) -> Int { Int(n >> 64) }

inline fn half_place(n: Coordinate) -> Int { Int(u64.wrap(n) >> 1) }

// Returns the high limb of the product.
inline fn high_product(a: Int, b: Int) -> Int {
  claim result << 64 <= a * b < (result + 1) << 64

  Int.wrap((i128(a) * b) >> 64)
}

// Each of these bounds what cutting down the factors a and b does to their product.
proof fn error_across_cells(a: Int, b: Int, cut_a: Int, cut_b: Int) {
  require a.abs() <= 1 << 126, (a - (cut_a << 64)).abs() < 1 << 64
  require cut_b.abs() <= 1 << 63, (b - (cut_b << 64)).abs() < 1 << 65

  claim (a * b - ((cut_a * cut_b) << 128)).abs() <= 1 << 192
  claim (cut_a * cut_b).abs() <= 1 << 125

  product_is_within(a, b - (cut_b << 64), 1 << 126, 1 << 65)
  product_is_within(a - (cut_a << 64), cut_b, 1 << 64, 1 << 63)
  product_is_within(cut_a, cut_b, 1 << 62, 1 << 63)
}

proof fn error_within_cell(a: Int, b: Int, cut_a: Int, cut_b: Int) {
  require a.abs() <= 1 << 64, (a - 2 * cut_a).abs() <= 1
  require cut_b.abs() <= 1 << 62, (b - (cut_b << 65)).abs() < 1 << 65

  claim (a * b - ((cut_a * cut_b) << 66)).abs() <= 1 << 130
  claim (cut_a * cut_b).abs() <= 1 << 125

  product_is_within(a, b - (cut_b << 65), 1 << 64, 1 << 65)
  product_is_within(cut_a, cut_b, 1 << 63, 1 << 62)
}
