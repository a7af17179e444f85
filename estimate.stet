// Estimates how much farther one ship is than another, with three multiplications.
//
// From a point p, the squared distance to b exceeds that to a by (b - a) * (a + b - 2p), added up
// over the three axes. That's the lead. Each factor is cut down to one limb, and the error that
// this brings has a fixed bound, so an estimate that's far enough from zero has the lead's sign.
//
// A cell is a cube whose side is 2^64 nm, or 18 million km, so a coordinate's high limb names a
// cell and its low limb is the place in that cell.
import ./nanospace { Coordinate, Position }

// The estimate is in units of 2^64 of the cut-down factors' product. Cutting them moves each axis's
// term by at most 1 + 2^-63 of those, and rounding it down takes off less than 1 more.
const max_excess = 3
const max_shortfall = 6

// Whether the lead is sure to have the estimate's sign, and so not to be zero.
pub inline fn is_decisive(estimate: Int) -> Bool { not (-max_shortfall <= estimate <= max_excess) }

// The estimate is positive if `first` seems to be nearer. Only its sign has a meaning for a caller.
pub inline fn lead(from: Position, first: Position, second: Position) -> Int {
  if share_a_cell(first, second) {
    term_within_cell(from.x, first.x, second.x)
      + term_within_cell(from.y, first.y, second.y)
      + term_within_cell(from.z, first.z, second.z)
  } else {
    term_across_cells(from.x, first.x, second.x)
      + term_across_cells(from.y, first.y, second.y)
      + term_across_cells(from.z, first.z, second.z)
  }
}

inline fn share_a_cell(a: Position, b: Position) -> Bool {
  cell(a.x) == cell(b.x) and cell(a.y) == cell(b.y) and cell(a.z) == cell(b.z)
}

// Both factors are in cells. The first is at most 2^62 and is off by less than 1, and the second is
// at most 2^63 and is off by less than 2.
inline fn term_across_cells(from: Coordinate, first: Coordinate, second: Coordinate) -> Int {
  // This only wraps if both ships are on the universe's very edge, and then the other factor is 0.
  reach = (cell(first) - 2 * cell(from)) +% cell(second)
  high_product(cell(second) - cell(first), reach)
}

// The first factor is in steps of 2 nm, so that it fits in an Int, and the second is in steps of
// two cells, so it's at most 2^62. Each is off by less than 1.
inline fn term_within_cell(from: Coordinate, first: Coordinate, second: Coordinate) -> Int {
  high_product(half_place(second) - half_place(first), cell(first) - cell(from))
}

inline fn cell(n: Coordinate) -> Int { Int(n >> 64) }

inline fn half_place(n: Coordinate) -> Int { Int(u64.wrap(n) >> 1) }

// Returns the high limb of the product.
inline fn high_product(a: Int, b: Int) -> Int { Int.wrap((i128(a) * b) >> 64) }
