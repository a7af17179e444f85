// Arithmetic on arrays of 64-bit limbs, with the lowest limb first. They're unsigned unless a
// function says otherwise.
//
// Every array has a size that's known when the package is built, so the loops unroll. Sums,
// divisions and decimal digits use u256.stet, which is quicker on four limbs.

import u128 { U128 }

// The unsigned number that four limbs stand for.
pub spec fn value(x: [u64; 4]) -> Int { x[0] + (x[1] << 64) + (x[2] << 128) + (x[3] << 192) }

// The compiler turns a chain of these into add-with-carry instructions. It doesn't do that for a
// sum that's worked out in an i128.
pub inline fn add_with_carry(a: u64, b: u64, carry: Bool) -> (u64, Bool) {
  partial = a +% b
  sum = partial +% u64(carry)
  (sum, (partial < a) | (sum < partial))
}

pub inline fn sub_with_borrow(a: u64, b: u64, borrow: Bool) -> (u64, Bool) {
  partial = a -% b
  (partial -% u64(borrow), (a < b) | (partial < u64(borrow)))
}

// Returns the sum's low limbs, and whether it carried out of the top one.
pub inline fn add<n>(a: [u64; n], b: [u64; n]) -> ([u64; n], Bool) {
  var sum = [u64(0); n], carry = false
  for i in 0..n { (sum[i], carry) = add_with_carry(a[i], b[i], carry) }
  (sum, carry)
}

// Returns the difference's low limbs, and whether it borrowed from above the top one.
pub inline fn sub<n>(a: [u64; n], b: [u64; n]) -> ([u64; n], Bool) {
  var difference = [u64(0); n], borrow = false
  for i in 0..n {
    (difference[i], borrow) = sub_with_borrow(a[i], b[i], borrow)
  }

  (difference, borrow)
}

// Returns the low and high limbs of a * b + c + d, which always fits in two.
inline fn mul_add(a: u64, b: u64, c: u64, d: u64) -> (u64, u64) {
  total = u128.mul_wide(a, b).wrapping_add(U128 { low: c }).wrapping_add(U128 { low: d })
  (total.low, total.high)
}

// Returns the low and high halves of the full product.
inline fn mul<n>(a: [u64; n], b: [u64; n]) -> ([u64; n], [u64; n]) {
  require n > 0

  // Each row finishes one limb of the low half, and moves the rest of the total down by a limb.
  var low = [u64(0); n], high = [u64(0); n]
  for i in 0..n {
    var carry = u64(0)
    (low[i], carry) = mul_add(a[i], b[0], high[0], 0)
    for j in 1..n { (high[j - 1], carry) = mul_add(a[i], b[j], high[j], carry) }
    high[n - 1] = carry
  }

  (low, high)
}

// Returns the low and high halves of the full product of two numbers in two's complement.
pub inline fn signed_mul<n>(a: [u64; n], b: [u64; n]) -> ([u64; n], [u64; n]) {
  require n > 0

  // Read as unsigned, a negative factor is too large by 2^(64 n), which makes the high half too
  // large by the other factor.
  (low, high) = mul(a, b)
  excess = add(masked(a, sign_mask(b[n - 1])), masked(b, sign_mask(a[n - 1]))).0
  (low, sub(high, excess).0)
}

// Returns all ones if the limb's top bit is set, and otherwise 0. Signs are hard to predict, so
// they're handled with masks and not with branches.
pub inline fn sign_mask(limb: u64) -> u64 { u64.wrap(Int.wrap(limb) >> 63) }

inline fn masked<n>(x: [u64; n], mask: u64) -> [u64; n] {
  var kept = x
  for i in 0..n { kept[i] &= mask }
  kept
}
