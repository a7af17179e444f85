// Arithmetic on arrays of 64-bit limbs, with the lowest limb first. They're unsigned unless a
// function says otherwise.
//
// Every array has a size that's known when the package is built, so the loops unroll. Sums,
// divisions and decimal digits use u256.stet, which is quicker on four limbs.

import u128 { U128 }
import ./proofs/arithmetic { product_is_within }

// The unsigned number that up to four limbs stand for.
pub spec fn value<n>(x: [u64; n]) -> Int { lowest_value(x, 4) }

// The same for just the lowest `count` of them.
spec fn lowest_value<n>(x: [u64; n], count: Int) -> Int {
  limb_or_zero(x, 0, count)
    + (limb_or_zero(x, 1, count) << 64)
    + (limb_or_zero(x, 2, count) << 128)
    + (limb_or_zero(x, 3, count) << 192)
}

spec fn limb_or_zero<n>(x: [u64; n], at: Int, count: Int) -> Int {
  if 0 <= at < n and at < count { x[at] } else { 0 }
}

// A number that's moved up by as many as four limbs. Each case is a constant, so that a proof
// needn't multiply.
pub spec fn raised(number: Int, places: Int) -> Int {
  match places {
    0 => number
    1 => number << 64
    2 => number << 128
    3 => number << 192
    else => number << 256
  }
}

// The number that they stand for in two's complement.
pub spec fn signed_value<n>(x: [u64; n]) -> Int {
  if limb_or_zero(x, n - 1, n) < 1 << 63 { value(x) } else { value(x) - (1 << (64 * n)) }
}

// The compiler turns a chain of these into add-with-carry instructions. It doesn't do that for a
// sum that's worked out in an i128.
pub inline fn add_with_carry(a: u64, b: u64, carry: Bool) -> (u64, Bool) {
  partial = a +% b
  sum = partial +% u64(carry)
  (sum, (partial < a) | (sum < partial))
}

pub inline fn sub_with_borrow(a: u64, b: u64, borrow: Bool) -> (u64, Bool) {
  partial = a -% b
  (partial -% u64(borrow), (a < b) | (partial < u64(borrow)))
}

// Returns the sum's low limbs, and whether it carried out of the top one.
pub inline fn add<n>(a: [u64; n], b: [u64; n]) -> ([u64; n], Bool) {
  claim value(result.0) + (if result.1 { 1 << (64 * n) } else { 0 }) == value(a) + value(b)

  var sum = [u64(0); n], carry = false
  for i in 0..n { (sum[i], carry) = add_with_carry(a[i], b[i], carry) }
  (sum, carry)
}

// Returns the difference's low limbs, and whether it borrowed from above the top one.
pub inline fn sub<n>(a: [u64; n], b: [u64; n]) -> ([u64; n], Bool) {
  claim value(result.0) - (if result.1 { 1 << (64 * n) } else { 0 }) == value(a) - value(b)

  var difference = [u64(0); n], borrow = false
  for i in 0..n {
    (difference[i], borrow) = sub_with_borrow(a[i], b[i], borrow)
  }

  (difference, borrow)
}

// Returns the low and high limbs of a * b + c + d, which always fits in two.
inline fn mul_add(a: u64, b: u64, c: u64, d: u64) -> (u64, u64) {
  claim result.0 + (result.1 << 64) == a * b + c + d

  total = u128.mul_wide(a, b).wrapping_add(U128 { low: c }).wrapping_add(U128 { low: d })
  (total.low, total.high)
}

// Returns the low and high halves of the full product.
inline fn mul<n>(a: [u64; n], b: [u64; n]) -> ([u64; n], [u64; n]) {
  require n > 0
  claim value(result.0) + (value(result.1) << (64 * n)) == value(a) * value(b)

  // Each row finishes one limb of the low half, and moves the rest of the total down by a limb.
  var low = [u64(0); n], high = [u64(0); n]
  for i in 0..n {
    invariant lowest_value(low, i) + raised(value(high), i) == lowest_value(a, i) * value(b)

    spec before = high
    var carry = u64(0)
    (low[i], carry) = mul_add(a[i], b[0], high[0], 0)
    for j in 1..n {
      invariant every k in j..n { high[k] == before[k] }
      invariant low[i] + (lowest_value(high, j - 1) << 64) + raised(carry, j)
        == a[i] * lowest_value(b, j) + lowest_value(before, j)

      (high[j - 1], carry) = mul_add(a[i], b[j], high[j], carry)
      prove low[i] + (lowest_value(high, j) << 64) + raised(carry, j + 1)
        == a[i] * lowest_value(b, j + 1) + lowest_value(before, j + 1)
    }

    high[n - 1] = carry
    prove low[i] + (value(high) << 64) == a[i] * value(b) + value(before)
    prove lowest_value(low, i + 1) + raised(value(high), i + 1) == lowest_value(a, i + 1) * value(b)
  }

  (low, high)
}

// Returns the low and high halves of the full product of two numbers in two's complement.
pub inline fn signed_mul<n>(a: [u64; n], b: [u64; n]) -> ([u64; n], [u64; n]) {
  require n > 0
  claim value(result.0) + (signed_value(result.1) << (64 * n)) == signed_value(a) * signed_value(b)

  // Read as unsigned, a negative factor is too large by 2^(64 n), which makes the high half too
  // large by the other factor.
  (low, high) = mul(a, b)
  excess = add(masked(a, sign_mask(b[n - 1])), masked(b, sign_mask(a[n - 1]))).0
  proof signs_change_product(a, b)
  (low, sub(high, excess).0)
}

// How the unsigned product differs from the signed one, which always fits in twice the limbs.
proof fn signs_change_product<n>(a: [u64; n], b: [u64; n]) {
  require n > 0

  spec whole = 1 << (64 * n)
  spec exact = signed_value(a) * signed_value(b)
  spec a_excess = if signed_value(a) < 0 { value(b) } else { 0 }
  spec b_excess = if signed_value(b) < 0 { value(a) } else { 0 }
  spec overlap = if signed_value(a) < 0 and signed_value(b) < 0 { whole } else { 0 }

  claim value(a) * value(b) == exact + ((a_excess + b_excess - overlap) << (64 * n))

  claim exact.abs() <= 1 << (128 * n - 2) by {
    product_is_within(signed_value(a), signed_value(b), whole / 2, whole / 2)
  }
}

// Returns all ones if the limb's top bit is set, and otherwise 0. Signs are hard to predict, so
// they're handled with masks and not with branches.
pub inline fn sign_mask(limb: u64) -> u64 {
  claim result == if limb < 1 << 63 { 0 } else { u64.max_value() }

  u64.wrap(Int.wrap(limb) >> 63)
}

inline fn masked<n>(x: [u64; n], mask: u64) -> [u64; n] {
  claim if mask == 0 { value(result) == 0 }
  claim if mask == u64.max_value() { value(result) == value(x) }

  var kept = x
  for i in 0..n { kept[i] &= mask }
  kept
}
