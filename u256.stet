// Unsigned arithmetic on four 64-bit limbs.
//
// The limbs are fields and not an array, since the compiler moves an array of this size into a
// vector register, and then has to take each limb out again for a carry chain.
//
// Each chain starts with a call on an array of one limb. If it starts with a literal `false`, the
// compiler saves the first carry in a register and loads it back.
import u128
import ./limbs { add_with_carry, raised, sub_with_borrow }

pub data U256 { limb0: u64 = 0, limb1: u64 = 0, limb2: u64 = 0, limb3: u64 = 0 }

// The number that the limbs stand for.
pub spec fn U256.value(self) -> Int { @limb0 + (@limb1 << 64) + (@limb2 << 128) + (@limb3 << 192) }

// How many limbs a number has.
pub type LimbCount = Int where 1 <= it <= 4

pub inline fn U256.limb(self, at: Int) -> u64 {
  require 0 <= at < 4

  match at {
    0 => @limb0
    1 => @limb1
    2 => @limb2
    else => @limb3
  }
}

pub inline fn U256.to_i128(self) -> i128 {
  proved require @value() < 1 << 127
  claim result == @value()

  (i128(@limb1) << 64) + @limb0
}

// Keeps this many limbs, and clears the rest.
pub inline fn U256.lowest(self, length: LimbCount) -> U256 {
  U256 {
    limb0: @limb0,
    limb1: if length > 1 { @limb1 } else { 0 },
    limb2: if length > 2 { @limb2 } else { 0 },
    limb3: if length > 3 { @limb3 } else { 0 },
  }
}

// Returns the sum's low limbs, and whether it carried out of the top one.
pub inline fn U256.add(self, other: U256) -> (U256, Bool) {
  claim result.0.value() + (if result.1 { 1 << 256 } else { 0 }) == @value() + other.value()

  (lowest, carry0) = limbs.add([@limb0], [other.limb0])
  (limb1, carry1) = add_with_carry(@limb1, other.limb1, carry0)
  (limb2, carry2) = add_with_carry(@limb2, other.limb2, carry1)
  (limb3, carry3) = add_with_carry(@limb3, other.limb3, carry2)
  (U256 { limb0: lowest[0], limb1, limb2, limb3 }, carry3)
}

// Returns the difference's low limbs, and whether it borrowed from above the top one.
pub inline fn U256.sub(self, other: U256) -> (U256, Bool) {
  claim result.0.value() - (if result.1 { 1 << 256 } else { 0 }) == @value() - other.value()

  (lowest, borrow0) = limbs.sub([@limb0], [other.limb0])
  (limb1, borrow1) = sub_with_borrow(@limb1, other.limb1, borrow0)
  (limb2, borrow2) = sub_with_borrow(@limb2, other.limb2, borrow1)
  (limb3, borrow3) = sub_with_borrow(@limb3, other.limb3, borrow2)
  (U256 { limb0: lowest[0], limb1, limb2, limb3 }, borrow3)
}

pub inline fn U256.is_below(self, other: U256) -> Bool {
  claim result == (@value() < other.value())

  @sub(other).1
}

// Returns the product's low limbs, and the one above them. Only the lowest `length` limbs are read,
// since the compiler doesn't drop a multiplication by zero.
pub inline fn U256.mul_by_limb(self, factor: u64, length: LimbCount = 4) -> (U256, u64) {
  claim if @value() < raised(1, length) {
    result.0.value() + (result.1 << 256) == @value() * factor
  }

  p0 = u128.mul_wide(@limb0, factor)
  p1 = if length > 1 { u128.mul_wide(@limb1, factor) } else { u128.zero }
  p2 = if length > 2 { u128.mul_wide(@limb2, factor) } else { u128.zero }
  p3 = if length > 3 { u128.mul_wide(@limb3, factor) } else { u128.zero }
  highs = U256 { limb0: p0.high, limb1: p1.high, limb2: p2.high, limb3: p3.high }
  upper = highs.add(U256 { limb0: p1.low, limb1: p2.low, limb2: p3.low }).0
  (upper.with_lowest(p0.low), upper.limb3)
}

// Moves each limb up by one place, which loses the top one, and puts `limb` at the bottom.
pub inline fn U256.with_lowest(self, limb: u64) -> U256 {
  U256 { limb0: limb, limb1: @limb0, limb2: @limb1, limb3: @limb2 }
}

pub inline fn U256.shifted_right(self, count: Int) -> U256 {
  require 0 < count < 64
  claim result.value() == @value() >> count

  U256 {
    limb0: (@limb0 >> count) | (@limb1 <<% (64 - count)),
    limb1: (@limb1 >> count) | (@limb2 <<% (64 - count)),
    limb2: (@limb2 >> count) | (@limb3 <<% (64 - count)),
    limb3: @limb3 >> count,
  }
}

pub inline fn U256.masked(self, mask: u64) -> U256 {
  U256 { limb0: @limb0 & mask, limb1: @limb1 & mask, limb2: @limb2 & mask, limb3: @limb3 & mask }
}

// Negates a number in two's complement if the mask is all ones, and leaves it alone if it's 0.
pub inline fn U256.negated_if(self, mask: u64) -> U256 {
  claim if mask == 0 { result == self }
  claim if mask == u64.max_value() {
    result.value() == if @value() == 0 { 0 } else { (1 << 256) - @value() }
  }

  flipped = U256 {
    limb0: @limb0 ^ mask,
    limb1: @limb1 ^ mask,
    limb2: @limb2 ^ mask,
    limb3: @limb3 ^ mask,
  }

  flipped.sub(U256 { limb0: mask, limb1: mask, limb2: mask, limb3: mask }).0
}
