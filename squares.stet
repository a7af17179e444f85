// Works out a squared distance with nine multiplications.
import u128
import ./nanospace { Coordinate, Position }
import ./u256 { U256 }

// The difference between two coordinates, which is high * 2^64 + low. Both halves are signed, so
// that a negative gap needs no correction.
data Gap { high: Int, low: Int }

// A gap's square is high^2 * 2^128 + 2 * high * low * 2^64 + low^2. The middle terms may be
// negative, so they're added up first, and then there's only one sign to extend.
pub inline fn sum_of_gaps(a: Position, b: Position) -> U256 {
  (x, y, z) = (gap(a.x, b.x), gap(a.y, b.y), gap(a.z, b.z))

  // Within about nine million km, only the low halves' squares are left.
  if (x.high | y.high | z.high) == 0 {
    return square(x.low).add(square(y.low)).0.add(square(z.low)).0
  }

  cross = product(x.high, x.low) + product(y.high, y.low) + product(z.high, z.low)
  middle = U256 {
    limb1: u64.wrap(cross) <<% 1,
    limb2: u64.wrap(cross >> 63),
    limb3: u64.wrap(cross >> 127),
  }

  middle.add(x.outer_terms()).0.add(y.outer_terms()).0.add(z.outer_terms()).0
}

inline fn square(n: Int) -> U256 {
  bits = u128.wrap(product(n, n))
  U256 { limb0: bits.low, limb1: bits.high }
}

// Returns high^2 * 2^128 + low^2.
inline fn Gap.outer_terms(self) -> U256 {
  (low, high) = (u128.wrap(product(@low, @low)), u128.wrap(product(@high, @high)))
  U256 { limb0: low.low, limb1: low.high, limb2: high.low, limb3: high.high }
}

inline fn gap(a: Coordinate, b: Coordinate) -> Gap {
  whole: i128 = a - b
  low = Int.wrap(whole)
  Gap { high: Int.wrap(whole >> 64) - (low >> 63), low }
}

inline fn product(a: Int, b: Int) -> i128 { i128(a) * b }
