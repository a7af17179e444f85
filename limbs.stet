// Unsigned arithmetic on arrays of 64-bit limbs, with the lowest limb first.
//
// Every array has a size that's known when the package is built, so the loops unroll and the limbs
// stay in registers.

pub type Limbs = [u64; 4]

// The unsigned number that four limbs stand for.
pub spec fn value(x: Limbs) -> Int { x[0] + (x[1] << 64) + (x[2] << 128) + (x[3] << 192) }

// The compiler turns a chain of these into add-with-carry instructions. It doesn't do that for a
// sum that's worked out in an i128.
inline fn add_with_carry(a: u64, b: u64, carry: Bool) -> (u64, Bool) {
  partial = a +% b
  sum = partial +% u64(carry)
  (sum, (partial < a) | (sum < partial))
}

inline fn sub_with_borrow(a: u64, b: u64, borrow: Bool) -> (u64, Bool) {
  partial = a -% b
  (partial -% u64(borrow), (a < b) | (partial < u64(borrow)))
}

// Returns the sum's low limbs, and whether it carried out of the top one.
pub inline fn add<n>(a: [u64; n], b: [u64; n]) -> ([u64; n], Bool) {
  var sum = [u64(0); n], carry = false
  for i in 0..n { (sum[i], carry) = add_with_carry(a[i], b[i], carry) }
  (sum, carry)
}

// Returns the difference's low limbs, and whether it borrowed from above the top one.
pub inline fn sub<n>(a: [u64; n], b: [u64; n]) -> ([u64; n], Bool) {
  var difference = [u64(0); n], borrow = false
  for i in 0..n {
    (difference[i], borrow) = sub_with_borrow(a[i], b[i], borrow)
  }

  (difference, borrow)
}
