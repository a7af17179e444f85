// A signed 256-bit integer, from -2^255 to 2^255 - 1.
//
// Nothing here wraps around. A call either returns the exact answer, or fails and says why.

pub module

import ./decimal_digits
import ./division
import ./limbs
import ./square_root
import ./u256 { U256 }

// The number is in two's complement. Its limbs are listed from the highest, and only that one is
// signed, so that ordering by fields, which is what `<` does, is ordering by value.
pub type I256 { limb3: Int, limb2: u64, limb1: u64, limb0: u64 }

I256 is Ordered

// A signed 512-bit product, which is high * 2^256 + low. `low` is unsigned, with its lowest limb
// first.
pub data WideProduct { high: I256, low: [u64; 4] }

internal fn WideProduct.is_at_most(self, other: WideProduct) -> Bool {
  claim result
    == ((@high.value() << 256) + limbs.value(@low)
      <= (other.high.value() << 256) + limbs.value(other.low))

  if @high == other.high { not limbs.sub(other.low, @low).1 } else { @high < other.high }
}

pub data Division { quotient: I256, remainder: I256 }

// Whether these are the answers that `/` and `%` give for unbounded integers. It's for use in
// claims.
pub spec fn Division.is_exact(self, dividend: Int, divisor: Int) -> Bool {
  divisor != 0
    and @quotient.value() == dividend / divisor
    and @remainder.value() == dividend % divisor
}

// The exact answer is outside the range that can be held.
pub data Overflow {}

Overflow is Shown {
  fn text(self) -> Text { "the number is out of range" }
}

pub data DivisionByZero {}

DivisionByZero is Shown {
  fn text(self) -> Text { "division by zero" }
}

// The text isn't an optional sign followed by one or more digits.
pub data NotANumber {}

NotANumber is Shown {
  fn text(self) -> Text { "the text isn't a whole number" }
}

// A number that has to be zero or more is below zero.
pub data NegativeNumber {}

NegativeNumber is Shown {
  fn text(self) -> Text { "the number is negative" }
}

pub const zero: I256 = I256.new(0)
pub const one: I256 = I256.new(1)
pub const min_value: I256 = I256.from_limbs([0, 0, 0, 1 << 63])
pub const max_value: I256 = I256.from_limbs([~0, ~0, ~0, (1 << 63) - 1])

claim zero.value() == 0 and one.value() == 1
claim min_value.value() == -(1 << 255) and max_value.value() == (1 << 255) - 1

// The number that this stands for, as an unbounded integer. It's for use in claims.
pub spec fn I256.value(self) -> Int { (@limb3 << 192) + (@limb2 << 128) + (@limb1 << 64) + @limb0 }

// Whether an I256 can hold the number.
pub spec fn fits(n: Int) -> Bool { -(1 << 255) <= n < 1 << 255 }

// Converts any of Stet's integers, as in `I256(-5)`.
pub inline fn I256.new(n: i128) -> I256 {
  claim result.value() == n
  claim never panics
  claim never allocates

  extension = Int(n >> 127)
  I256 {
    limb3: extension,
    limb2: u64.wrap(extension),
    limb1: u64.wrap(n >> 64),
    limb0: u64.wrap(n),
  }
}

pub fn I256.to_i128(self) -> i128 fails Overflow {
  claim if -(1 << 127) <= @value() < 1 << 127 { succeeds and result == @value() } else { fails }
  claim never panics
  claim never allocates

  low = @low_half()
  if I256(low) != self { fail Overflow {} }
  low
}

// Returns the two lower limbs, as a signed number.
internal inline fn I256.low_half(self) -> i128 {
  claim if -(1 << 127) <= @value() < 1 << 127 { result == @value() }

  (i128(Int.wrap(@limb1)) << 64) + @limb0
}

// Takes the four limbs of a number in two's complement, with the lowest first.
pub inline fn I256.from_limbs(limbs: [u64; 4]) -> I256 {
  claim result.limbs() == limbs
  claim never panics
  claim never allocates

  I256 { limb3: Int.wrap(limbs[3]), limb2: limbs[2], limb1: limbs[1], limb0: limbs[0] }
}

// Returns the four limbs of the number in two's complement, with the lowest first.
pub inline fn I256.limbs(self) -> [u64; 4] {
  claim limbs.signed_value(result) == @value()
  claim never panics
  claim never allocates

  [@limb0, @limb1, @limb2, u64.wrap(@limb3)]
}

// These two are `from_limbs` and `limbs` for the package's own arithmetic.
internal inline fn I256.from_bits(bits: U256) -> I256 {
  I256 { limb3: Int.wrap(bits.limb3), limb2: bits.limb2, limb1: bits.limb1, limb0: bits.limb0 }
}

inline fn I256.to_bits(self) -> U256 {
  U256 { limb0: @limb0, limb1: @limb1, limb2: @limb2, limb3: u64.wrap(@limb3) }
}

pub inline fn I256.is_negative(self) -> Bool {
  claim result == (@value() < 0)
  claim never panics
  claim never allocates

  @limb3 < 0
}

pub inline fn I256.add(self, other: I256) -> I256 fails Overflow {
  claim fails == not fits(@value() + other.value())
  claim if succeeds { result.value() == @value() + other.value() }
  claim never panics
  claim never allocates

  sum = I256.from_bits(@to_bits().add(other.to_bits()).0)

  // It overflowed if the sum's sign differs from both of theirs.
  if (sum.limb3 ^ @limb3) & (sum.limb3 ^ other.limb3) < 0 { fail Overflow {} }
  sum
}

// This is `add` for a sum that the package has proved to fit.
internal inline fn I256.add_in_range(self, other: I256) -> I256 {
  proved require fits(@value() + other.value())
  claim result.value() == @value() + other.value()

  I256.from_bits(@to_bits().add(other.to_bits()).0)
}

pub inline fn I256.sub(self, other: I256) -> I256 fails Overflow {
  claim fails == not fits(@value() - other.value())
  claim if succeeds { result.value() == @value() - other.value() }
  claim never panics
  claim never allocates

  difference = I256.from_bits(@to_bits().sub(other.to_bits()).0)

  // It overflowed if this number's sign differs from both the other's and the difference's.
  if (@limb3 ^ other.limb3) & (@limb3 ^ difference.limb3) < 0 { fail Overflow {} }
  difference
}

// Fails only for `min_value`.
pub fn I256.neg(self) -> I256 fails Overflow {
  claim if fits(-@value()) { succeeds and result.value() == -@value() } else { fails }
  claim never panics
  claim never allocates

  zero.sub(self)
}

// Fails only for `min_value`.
pub fn I256.abs(self) -> I256 fails Overflow {
  claim if fits(@value().abs()) { succeeds and result.value() == @value().abs() } else { fails }
  claim never panics
  claim never allocates

  if @is_negative() { @neg() } else { self }
}

// Multiplies two i128s. Their product always fits.
pub inline fn product(a: i128, b: i128) -> I256 {
  claim result.value() == a * b
  claim never panics
  claim never allocates

  (low, high) = limbs.signed_mul(limbs_of_i128(a), limbs_of_i128(b))
  I256.from_limbs([low[0], low[1], high[0], high[1]])
}

inline fn limbs_of_i128(n: i128) -> [u64; 2] { [u64.wrap(n), u64.wrap(n >> 64)] }

// Returns all 512 bits of the product, so it can't overflow.
pub inline fn I256.mul_wide(self, other: I256) -> WideProduct {
  claim (result.high.value() << 256) + limbs.value(result.low) == @value() * other.value()
  claim never panics
  claim never allocates

  (low, high) = limbs.signed_mul(@limbs(), other.limbs())
  WideProduct { high: I256.from_limbs(high), low }
}

pub fn I256.mul(self, other: I256) -> I256 fails Overflow {
  claim fails == not fits(@value() * other.value())
  claim if succeeds { result.value() == @value() * other.value() }
  claim never panics
  claim never allocates

  // The product fits if its high half only repeats the sign of its low half.
  wide = @mul_wide(other)
  if wide.high.limbs() != [limbs.sign_mask(wide.low[3]); 4] { fail Overflow {} }
  I256.from_limbs(wide.low)
}

// The quotient is rounded toward zero, so the remainder has the dividend's sign, as with an Int's
// `/` and `%`. Only `min_value` divided by -1 overflows.
pub fn I256.div_rem(self, divisor: I256) -> Division fails Overflow | DivisionByZero {
  claim (fails DivisionByZero) == (divisor.value() == 0)
  claim (fails Overflow) == (divisor.value() != 0 and not fits(@value() / divisor.value()))
  claim if succeeds { result.is_exact(@value(), divisor.value()) }
  claim if succeeds {
    result.quotient.value() * divisor.value() + result.remainder.value() == @value()
  }

  claim if succeeds { result.remainder.value().abs() < divisor.value().abs() }
  claim if succeeds { result.remainder.value() * @value() >= 0 }
  claim never panics
  claim terminates
  claim never allocates

  // A distance is never negative, so that case gets shorter code of its own.
  if @is_negative() { return @div_rem_if_negative(divisor) }
  (quotient, remainder) = division.divide(@to_bits(), divisor.magnitude())
    else fail DivisionByZero {}
  proof division.signs_follow(@value(), divisor.value(), quotient.value(), remainder.value())
  Division {
    quotient: I256.from_bits(quotient.negated_if(divisor.sign_mask())),
    remainder: I256.from_bits(remainder),
  }
}

fn I256.div_rem_if_negative(self, divisor: I256) -> Division fails Overflow | DivisionByZero {
  proved require @value() < 0
  claim (fails DivisionByZero) == (divisor.value() == 0)
  claim (fails Overflow) == (divisor.value() != 0 and not fits(@value() / divisor.value()))
  claim if succeeds { result.is_exact(@value(), divisor.value()) }

  if self == min_value and divisor == I256(-1) { fail Overflow {} }
  (quotient, remainder) = division.divide(@magnitude(), divisor.magnitude())
    else fail DivisionByZero {}
  proof division.signs_follow(@value(), divisor.value(), quotient.value(), remainder.value())
  Division {
    quotient: I256.from_bits(quotient.negated_if(@sign_mask() ^ divisor.sign_mask())),
    remainder: I256.from_bits(remainder.negated_if(@sign_mask())),
  }
}

// Returns the quotient, rounded toward zero.
pub fn I256.div(self, divisor: I256) -> I256 fails Overflow | DivisionByZero {
  claim (fails DivisionByZero) == (divisor.value() == 0)
  claim (fails Overflow) == (divisor.value() != 0 and not fits(@value() / divisor.value()))
  claim if succeeds { result.value() == @value() / divisor.value() }
  claim never panics
  claim terminates
  claim never allocates

  @div_rem(divisor).quotient
}

// Returns the remainder, which has the dividend's sign. It fits even if the quotient wouldn't.
pub fn I256.rem(self, divisor: I256) -> I256 fails DivisionByZero {
  claim fails == (divisor.value() == 0)
  claim if succeeds { result.value() == @value() % divisor.value() }
  claim never panics
  claim terminates
  claim never allocates

  (_quotient, remainder) = division.divide(@magnitude(), divisor.magnitude())
    else fail DivisionByZero {}
  proof division.signs_follow(@value(), divisor.value(), _quotient.value(), remainder.value())
  I256.from_bits(remainder.negated_if(@sign_mask()))
}

// Returns the largest whole number whose square isn't more than this one.
pub fn I256.sqrt(self) -> I256 fails NegativeNumber {
  claim fails == (@value() < 0)
  claim if succeeds {
    0 <= result.value() and result.value() * result.value() <= @value()
  }

  claim if succeeds { @value() < (result.value() + 1) * (result.value() + 1) }
  claim never panics
  claim terminates
  claim never allocates

  if @is_negative() { fail NegativeNumber {} }
  I256.from_bits(square_root.rounded_down(@to_bits()))
}

// Reads an optional + or -, and then one or more ASCII digits. Like `to_int`, it allows leading
// zeros, and no spaces or separators.
pub inline fn I256.parse(text: Str) -> I256 fails NotANumber | Overflow {
  claim (fails NotANumber) == (parsed_int(text) is none)
  claim (fails Overflow) == (parsed_int(text) is some(n) and not fits(n))
  claim if succeeds { parsed_int(text) == some(result.value()) }
  claim never panics
  claim terminates
  claim never allocates

  is_negative = text.starts_with("-")
  digits = if is_negative or text.starts_with("+") { text.bytes[1..] } else { text.bytes }
  magnitude = match decimal_digits.read(digits) {
    :number(unsigned) => unsigned
    :too_large => fail Overflow {}
    :malformed => fail NotANumber {}
  }

  number = I256.from_bits(magnitude.negated_if(if is_negative { ~0 } else { 0 }))

  // A magnitude that's too large comes out with the wrong sign.
  if number.is_negative() != is_negative and number != zero { fail Overflow {} }
  number
}

// Formats such as JSON write the number as a decimal string, which no reader will round.
pub I256 is Shown, FromText {
  // A format's proof that a number reads back goes by this, and by what `read` claims of it.
  spec fn printed(self) -> List<u8> { signed_decimal(@value()) }

  fn read(text: Str) -> I256? {
    claim (result is not none) == (parsed_int(text) is some(n) and fits(n))
    claim if result is some(number) { parsed_int(text) == some(number.value()) }
    claim every n: I256 {
      if text.bytes == signed_decimal(n.value()) { result == n }
    }

    claim never panics

    I256.parse(text) catch _ { none }
  }

  // Returns the number in decimal, as `"{n}"` does.
  fn text(self) -> Text {
    claim result == signed_decimal(@value())
    claim never panics
    claim terminates

    decimal_digits.write(@magnitude(), @is_negative())
  }
}

inline fn I256.sign_mask(self) -> u64 { limbs.sign_mask(u64.wrap(@limb3)) }

// The magnitude is unsigned, so even that of `min_value` fits.
inline fn I256.magnitude(self) -> U256 {
  claim result.value() == @value().abs()

  @to_bits().negated_if(@sign_mask())
}

pub proof fn order_is_by_value(a: I256, b: I256) {
  claim (a < b) == (a.value() < b.value())
  claim (a == b) == (a.value() == b.value())
}

// A number that's written in decimal reads back as the same number.
pub proof fn decimal_reads_back(n: I256) {
  claim if n.text() returns text { I256.parse(text) == n }
  claim if n.text() returns text { I256.read(text) == n }
}
