// Works out a squared distance with nine multiplications.
import u128
import ../nanospace { Coordinate, Position, exact_squared_distance }
import ../proofs/arithmetic { product_is_within }
import ../u256 { U256 }

// The difference between two coordinates, which is high * 2^64 + low. Both halves are signed, so
// that a negative gap needs no correction.
data Gap { high: Int, low: Int }

spec fn Gap.value(self) -> Int { (@high << 64) + @low }

// A gap's square is high^2 * 2^128 + 2 * high * low * 2^64 + low^2. The middle terms may be
// negative, so they're added up first, and then there's only one sign to extend.
pub inline fn sum_of_gaps(a: Position, b: Position) -> U256 {
  claim result.value() == exact_squared_distance(a, b)
  claim result.value() <= 3 << 252

  (x, y, z) = (gap(a.x, b.x), gap(a.y, b.y), gap(a.z, b.z))
  proof square_splits(a.x - b.x, x.high, x.low)
  proof square_splits(a.y - b.y, y.high, y.low)
  proof square_splits(a.z - b.z, z.high, z.low)

  // Within about nine million km, only the low halves' squares are left.
  if (x.high | y.high | z.high) == 0 {
    prove x.high == 0 and y.high == 0 and z.high == 0
    return square(x.low).add(square(y.low)).0.add(square(z.low)).0
  }

  cross = product(x.high, x.low) + product(y.high, y.low) + product(z.high, z.low)
  middle = U256 {
    limb1: u64.wrap(cross) <<% 1,
    limb2: u64.wrap(cross >> 63),
    limb3: u64.wrap(cross >> 127),
  }

  prove middle.value() == (cross << 65) + if cross < 0 { 1 << 256 } else { 0 }
  middle.add(x.outer_terms()).0.add(y.outer_terms()).0.add(z.outer_terms()).0
}

inline fn square(n: Int) -> U256 {
  claim result.value() == n * n

  bits = u128.wrap(product(n, n))
  U256 { limb0: bits.low, limb1: bits.high }
}

// Returns high^2 * 2^128 + low^2.
inline fn Gap.outer_terms(self) -> U256 {
  claim result.value() == ((@high * @high) << 128) + @low * @low

  (low, high) = (u128.wrap(product(@low, @low)), u128.wrap(product(@high, @high)))
  U256 { limb0: low.low, limb1: low.high, limb2: high.low, limb3: high.high }
}

inline fn gap(a: Coordinate, b: Coordinate) -> Gap {
  claim result.value() == a - b

  whole: i128 = a - b
  low = Int.wrap(whole)
  Gap { high: Int.wrap(whole >> 64) - (low >> 63), low }
}

inline fn product(a: Int, b: Int) -> i128 { i128(a) * b }

// The three terms of a gap's square, and how large each can be.
proof fn square_splits(whole: Int, high: Int, low: Int) {
  require whole == (high << 64) + low, whole.abs() <= 1 << 126, low.abs() <= 1 << 63

  claim whole * whole == ((high * high) << 128) + ((high * low) << 65) + low * low
  claim 0 <= whole * whole <= 1 << 252 by { product_is_within(whole, whole, 1 << 126, 1 << 126) }
  claim (high * low).abs() <= 1 << 125 by { product_is_within(high, low, 1 << 62, 1 << 63) }
  claim if high == 0 { whole * whole == low * low }
}
