// Arithmetic on arrays of 64-bit limbs, with the lowest limb first. They're unsigned unless a
// function says otherwise.
//
// Every array has a size that's known when the package is built, so the loops unroll and the limbs
// stay in registers.

import u128 { U128 }
import ./u256 { add_with_carry, sub_with_borrow }

pub type Limbs = [u64; 4]

// The unsigned number that four limbs stand for.
pub spec fn value(x: Limbs) -> Int { x[0] + (x[1] << 64) + (x[2] << 128) + (x[3] << 192) }

// Returns the sum's low limbs, and whether it carried out of the top one.
pub inline fn add<n>(a: [u64; n], b: [u64; n]) -> ([u64; n], Bool) {
  var sum = [u64(0); n], carry = false
  for i in 0..n { (sum[i], carry) = add_with_carry(a[i], b[i], carry) }
  (sum, carry)
}

// Returns the difference's low limbs, and whether it borrowed from above the top one.
pub inline fn sub<n>(a: [u64; n], b: [u64; n]) -> ([u64; n], Bool) {
  var difference = [u64(0); n], borrow = false
  for i in 0..n {
    (difference[i], borrow) = sub_with_borrow(a[i], b[i], borrow)
  }

  (difference, borrow)
}

// Returns the low and high limbs of a * b + c + d, which always fits in two.
inline fn mul_add(a: u64, b: u64, c: u64, d: u64) -> (u64, u64) {
  total = u128.mul_wide(a, b).wrapping_add(U128 { low: c }).wrapping_add(U128 { low: d })
  (total.low, total.high)
}

// Returns the product's low limbs, and the one above them.
pub inline fn mul_by_limb<n>(x: [u64; n], factor: u64) -> ([u64; n], u64) {
  var product = [u64(0); n], carry = u64(0)
  for i in 0..n { (product[i], carry) = mul_add(x[i], factor, carry, 0) }
  (product, carry)
}

// Returns the low and high halves of the full product.
inline fn mul<n>(a: [u64; n], b: [u64; n]) -> ([u64; n], [u64; n]) {
  require n > 0

  // Each row finishes one limb of the low half, and moves the rest of the total down by a limb.
  var low = [u64(0); n], high = [u64(0); n]
  for i in 0..n {
    var carry = u64(0)
    (low[i], carry) = mul_add(a[i], b[0], high[0], 0)
    for j in 1..n { (high[j - 1], carry) = mul_add(a[i], b[j], high[j], carry) }
    high[n - 1] = carry
  }

  (low, high)
}

// Returns the low and high halves of the full product of two numbers in two's complement.
pub inline fn signed_mul<n>(a: [u64; n], b: [u64; n]) -> ([u64; n], [u64; n]) {
  require n > 0

  // Read as unsigned, a negative factor is too large by 2^(64 n), which makes the high half too
  // large by the other factor.
  (low, high) = mul(a, b)
  excess = add(masked(a, sign_mask(b[n - 1])), masked(b, sign_mask(a[n - 1]))).0
  (low, sub(high, excess).0)
}

// Returns all ones if the limb's top bit is set, and otherwise 0. Signs are hard to predict, so
// they're handled with masks and not with branches.
pub inline fn sign_mask(limb: u64) -> u64 { u64.wrap(Int.wrap(limb) >> 63) }

inline fn masked<n>(x: [u64; n], mask: u64) -> [u64; n] {
  var kept = x
  for i in 0..n { kept[i] &= mask }
  kept
}

// Negates a number in two's complement if the mask is all ones, and leaves it alone if it's 0.
pub inline fn negate_if(x: Limbs, mask: u64) -> Limbs {
  sub([x[0] ^ mask, x[1] ^ mask, x[2] ^ mask, x[3] ^ mask], [mask; 4]).0
}

// Bits that leave the top limb are lost.
pub inline fn shift_left<n>(x: [u64; n], count: Int) -> [u64; n] {
  require 0 <= count < 64

  // The bits that cross between limbs move in two steps, since one shift can't be by 64.
  var shifted = x
  for i in 0..n { shifted[i] = x[i] <<% count }
  for i in 1..n { shifted[i] |= (x[i - 1] >> 1) >> (63 - count) }
  shifted
}

pub inline fn shift_right<n>(x: [u64; n], count: Int) -> [u64; n] {
  require 0 <= count < 64

  var shifted = x
  for i in 0..n { shifted[i] = x[i] >> count }
  for i in 1..n { shifted[i - 1] |= (x[i] <<% 1) <<% (63 - count) }
  shifted
}
