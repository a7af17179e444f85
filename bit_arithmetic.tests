// A model that checks I256's arithmetic and decimal text. It works one bit at a time, where the
// package works on limbs, and it calls nothing of the package's.

// This is wide enough for the product of any two 256-bit numbers, so nothing here overflows.
const width = 512

// A number in two's complement, with the lowest bit first.
pub data Bits { bits: [Bool; width] }

pub const zero = Bits { bits: [false; width] }

// Reads limbs in two's complement, with the lowest first.
pub fn from_limbs(limbs: [u64]) -> Bits {
  var number = zero
  for i in 0..width {
    source = min(i, 64 * limbs.size - 1)  // The sign bit is repeated.
    number.bits[i] = (limbs[source / 64] >> (source % 64)) & 1 == 1
  }

  number
}

// Returns the number as four limbs, or none if it's outside the signed 256-bit range.
pub fn Bits.to_limbs(self) -> [u64; 4]? {
  if @bits[256..].any(bit => bit != @bits[255]) { return none }
  var limbs = [u64(0); 4]
  for i in 0..256 {
    if @bits[i] { limbs[i / 64] |= u64(1) << (i % 64) }
  }

  limbs
}

pub fn Bits.is_negative(self) -> Bool { @bits[width - 1] }

pub fn Bits.plus(self, other: Bits) -> Bits {
  var sum = zero, carry = false
  for i in 0..width {
    ones = Int(@bits[i]) + Int(other.bits[i]) + Int(carry)
    sum.bits[i] = ones % 2 == 1
    carry = ones >= 2
  }

  sum
}

// Flips every bit above the lowest one that's set.
pub fn Bits.negated(self) -> Bits {
  var negation = zero, is_flipping = false
  for i in 0..width {
    negation.bits[i] = @bits[i] != is_flipping
    if @bits[i] { is_flipping = true }
  }

  negation
}

pub fn Bits.minus(self, other: Bits) -> Bits { @plus(other.negated()) }

pub fn Bits.abs(self) -> Bits {
  if @is_negative() { @negated() } else { self }
}

pub fn Bits.is_below(self, other: Bits) -> Bool { @minus(other).is_negative() }

fn Bits.doubled(self) -> Bits {
  var double = zero
  for i in 1..width { double.bits[i] = @bits[i - 1] }
  double
}

// Shifts and adds.
pub fn Bits.times(self, other: Bits) -> Bits {
  var product = zero
  for bit in reverse other.abs().bits[..256] {
    product = product.doubled()
    if bit { product = product.plus(self) }
  }

  if other.is_negative() { product.negated() } else { product }
}

// Shifts and subtracts. The quotient is rounded toward zero, and the divisor mustn't be zero.
pub fn Bits.quotient_and_remainder(self, divisor: Bits) -> (Bits, Bits) {
  dividend = @abs()
  step_down = divisor.abs().negated()
  var quotient = zero, remainder = zero
  for i in reverse 0..256 {
    remainder = remainder.doubled()
    remainder.bits[0] = dividend.bits[i]
    reduced = remainder.plus(step_down)
    if not reduced.is_negative() { (remainder, quotient.bits[i]) = (reduced, true) }
  }

  if @is_negative() != divisor.is_negative() { quotient = quotient.negated() }
  if @is_negative() { remainder = remainder.negated() }
  (quotient, remainder)
}

// Finds one bit of the root for every two of the number, which mustn't be negative.
pub fn Bits.root(self) -> Bits {
  var root = zero, remainder = zero
  for i in reverse 0..128 {
    remainder = remainder.doubled().doubled()
    (remainder.bits[1], remainder.bits[0]) = (@bits[2 * i + 1], @bits[2 * i])
    root = root.doubled()

    // Adding 1 to the root adds twice the root, and 1, to its square.
    var growth = root.doubled()
    growth.bits[0] = true
    root.bits[0] = not remainder.is_below(growth)
    if root.bits[0] { remainder = remainder.minus(growth) }
  }

  root
}

// Doubles a row of decimal digits for each bit, and adds the bit.
pub fn Bits.decimal(self) -> Text {
  var digits: List<Int> = [0]  // The lowest is first.
  for bit in reverse @abs().bits {
    var carry = Int(bit)
    for edit digit in digits {
      (digit, carry) = ((2 * digit + carry) % 10, (2 * digit + carry) / 10)
    }

    if carry > 0 { digits.push(carry) }
  }

  var text = if @is_negative() { "-" } else { "" }
  for digit in reverse digits { text.add_int(digit) }
  text
}
