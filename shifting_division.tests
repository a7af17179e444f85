// A model that checks division.stet. It shifts every limb to normalise and corrects each guess in a
// loop, where the package shifts only the leading limbs and makes its first correction without a
// branch.
import u128 { U128 }
import ./limbs

pub type Limbs = [u64; 4]

// Returns the quotient and the remainder.
pub inline fn divide(dividend: Limbs, divisor: Limbs) -> (Limbs, Limbs) {
  require divisor != [0; 4]

  // Each length of divisor gets its own unrolled code.
  if divisor[3] != 0 {
    long_divide(dividend, divisor)
  } else if divisor[2] != 0 {
    long_divide(dividend, [divisor[0], divisor[1], divisor[2]])
  } else if divisor[1] != 0 {
    long_divide(dividend, [divisor[0], divisor[1]])
  } else {
    (quotient, remainder) = divide_by_limb(dividend, divisor[0])
    (quotient, [remainder, 0, 0, 0])
  }
}

// Returns the quotient and the remainder.
pub inline fn divide_by_limb(dividend: Limbs, divisor: u64) -> (Limbs, u64) {
  require divisor != 0

  var quotient = [u64(0); 4], remainder = u64(0)
  for i in reverse 0..4 {
    (quotient[i], remainder) = remainder.div_wide(dividend[i], divisor)
  }

  (quotient, remainder)
}

inline fn long_divide<n>(dividend: Limbs, divisor: [u64; n]) -> (Limbs, Limbs) {
  require 1 <= n <= 4, divisor[n - 1] != 0

  // Normalising shifts both numbers until the divisor's top bit is set. That leaves the quotient as
  // it was, and makes the guess at each of its limbs a close one.
  shift = divisor[n - 1].leading_zeros()
  normal_divisor = shift_left(divisor, shift)
  digits = shift_left([dividend[0], dividend[1], dividend[2], dividend[3], 0], shift)

  var quotient = [u64(0); 4], partial = [u64(0); n]
  for i in 0..n { partial[i] = digits[5 - n + i] }
  for i in reverse 0..5 - n {
    (quotient[i], partial) = divide_step(partial, digits[i], normal_divisor)
  }

  var remainder = [u64(0); 4]
  for i in 0..n { remainder[i] = partial[i] }
  (quotient, shift_right(remainder, shift))
}

// Brings `digit` down after `partial`, and returns one limb of the quotient and what's left. The
// divisor has to have its top bit set, and be greater than `partial`.
inline fn divide_step<n>(partial: [u64; n], digit: u64, divisor: [u64; n]) -> (u64, [u64; n]) {
  require n > 0

  var top = partial[n - 1], rest = [digit; n]
  for i in 1..n { rest[i] = partial[i - 1] }

  // A guess from the top limbs alone is never too small, and is too large by at most 2.
  leading = divisor[n - 1]
  var guess = if top < leading { top.div_wide(rest[n - 1], leading).0 } else { u64.max_value() }
  (multiple, multiple_top) = mul_by_limb(divisor, guess)
  (difference, borrow) = limbs.sub(rest, multiple)
  (top, rest) = (top -% multiple_top -% u64(borrow), difference)

  // If the guess was too large, the difference is negative, and its top limb isn't 0.
  while top != 0 {
    decreases guess

    (sum, carry) = limbs.add(rest, divisor)
    (top, rest) = (top +% u64(carry), sum)
    guess -= 1
  }

  (guess, rest)
}

// Returns the product's low limbs, and the one above them.
pub fn mul_by_limb<n>(x: [u64; n], factor: u64) -> ([u64; n], u64) {
  var product = [u64(0); n], carry = u64(0)
  for i in 0..n {
    total = u128.mul_wide(x[i], factor).wrapping_add(U128 { low: carry })
    (product[i], carry) = (total.low, total.high)
  }

  (product, carry)
}

// Bits that leave the top limb are lost.
fn shift_left<n>(x: [u64; n], count: Int) -> [u64; n] {
  require 0 <= count < 64

  // The bits that cross between limbs move in two steps, since one shift can't be by 64.
  var shifted = x
  for i in 0..n { shifted[i] = x[i] <<% count }
  for i in 1..n { shifted[i] |= (x[i - 1] >> 1) >> (63 - count) }
  shifted
}

pub fn shift_right<n>(x: [u64; n], count: Int) -> [u64; n] {
  require 0 <= count < 64

  var shifted = x
  for i in 0..n { shifted[i] = x[i] >> count }
  for i in 1..n { shifted[i - 1] |= (x[i] <<% 1) <<% (63 - count) }
  shifted
}
