// Unsigned arithmetic on four 64-bit limbs.
//
// The limbs are fields and not an array, since the compiler moves an array of this size into a
// vector register, and then has to take each limb out again for a carry chain.

pub data U256 { limb0: u64 = 0, limb1: u64 = 0, limb2: u64 = 0, limb3: u64 = 0 }

// The compiler turns a chain of these into add-with-carry instructions. It doesn't do that for a
// sum that's worked out in an i128.
pub inline fn add_with_carry(a: u64, b: u64, carry: Bool) -> (u64, Bool) {
  partial = a +% b
  sum = partial +% u64(carry)
  (sum, (partial < a) | (sum < partial))
}

pub inline fn sub_with_borrow(a: u64, b: u64, borrow: Bool) -> (u64, Bool) {
  partial = a -% b
  (partial -% u64(borrow), (a < b) | (partial < u64(borrow)))
}

// Returns the sum's low limbs, and whether it carried out of the top one.
pub inline fn U256.add(self, other: U256) -> (U256, Bool) {
  (limb0, carry0) = add_with_carry(@limb0, other.limb0, false)
  (limb1, carry1) = add_with_carry(@limb1, other.limb1, carry0)
  (limb2, carry2) = add_with_carry(@limb2, other.limb2, carry1)
  (limb3, carry3) = add_with_carry(@limb3, other.limb3, carry2)
  (U256 { limb0, limb1, limb2, limb3 }, carry3)
}
