import json { Json }
import random
import ./bit_arithmetic { Bits }
import ./samples { all_ones, any_number, edge_numbers }

fn I256.bits(self) -> Bits { bit_arithmetic.from_limbs(@limbs()) }

// Expects the model's answer if that fits, and otherwise an overflow.
fn expect_exact(exact: Bits, operation: fn() -> I256 fails Overflow) {
  if exact.to_limbs() is some(expected) {
    expect operation().limbs() == expected
  } else {
    expect operation() fails Overflow {}
  }
}

fn expect_sums_agree(a: I256, b: I256) {
  expect_exact(a.bits().plus(b.bits()), () => a.add(b))
  expect_exact(a.bits().minus(b.bits()), () => a.sub(b))
  expect_exact(a.bits().negated(), () => a.neg())
  expect_exact(a.bits().abs(), () => a.abs())
  expect (a < b) == a.bits().is_below(b.bits())
}

test "sums and order agree with bit-by-bit arithmetic" (seed: u64) {
  var rng = random.new(seed)
  for _ in 0..10 {
    expect_sums_agree(any_number(edit rng), any_number(edit rng))
  }
}

test "sums and order agree with bit-by-bit arithmetic at every limb's boundary" {
  for a in edge_numbers() {
    for b in edge_numbers() { expect_sums_agree(a, b) }
  }
}

test "a carry or a borrow ripples through every limb" {
  below = I256.from_limbs([all_ones, all_ones, all_ones, 0])
  above = I256.from_limbs([0, 0, 0, 1])
  expect below.add(one) == above
  expect above.sub(one) == below
  expect I256(-1).add(one) == zero
  expect zero.sub(one).limbs() == [all_ones; 4]
}

test "a step past either end of the range is reported" {
  expect max_value.add(one) fails Overflow {}
  expect min_value.sub(one) fails Overflow {}
  expect min_value.neg() fails Overflow {}
  expect min_value.abs() fails Overflow {}
  expect min_value.add(max_value) == I256(-1)
  expect I256(-1).sub(min_value) == max_value
}

test "an i128 converts there and back" (n: i128) {
  expect I256(n).to_i128() == n
  expect I256(n).is_negative() == (n < 0)
}

test "a number that's too wide for an i128 is reported" {
  expect I256(i128.max_value()).add(one).to_i128() fails Overflow {}
  expect I256(i128.min_value()).sub(one).to_i128() fails Overflow {}
  expect I256.from_limbs([5, 0, 0, 1]).to_i128() fails Overflow {}
}

fn expect_products_agree(a: I256, b: I256) {
  exact = a.bits().times(b.bits())
  expect_exact(exact, () => a.mul(b))
  wide = a.mul_wide(b)
  expect bit_arithmetic.from_limbs(wide.low[..] + wide.high.limbs()[..]) == exact
}

test "products agree with bit-by-bit arithmetic" (seed: u64) {
  var rng = random.new(seed)
  for _ in 0..4 {
    expect_products_agree(any_number(edit rng), any_number(edit rng))
  }
}

test "products agree with bit-by-bit arithmetic at every limb's boundary" {
  a = each(edge_numbers())
  for b in edge_numbers() { expect_products_agree(a, b) }
}

test "a product of two i128s agrees with bit-by-bit arithmetic" (a: i128, b: i128) {
  expect product(a, b).bits() == I256(a).bits().times(I256(b).bits())
}

test "the extreme products of two i128s are exact" {
  extremes = [i128.min_value(), -(1 << 64), -1, 0, (1 << 64) - 1, i128.max_value()]
  (a, b) = (each(extremes), each(extremes))
  expect product(a, b).bits() == I256(a).bits().times(I256(b).bits())
}

test "a product of -2^255 fits, and one of 2^255 is reported" {
  two_to_the_128 = I256.from_limbs([0, 0, 1, 0])
  expect two_to_the_128.mul(I256(i128.min_value())) == min_value
  expect two_to_the_128.neg().mul(I256(i128.min_value())) fails Overflow {}
  expect min_value.mul(I256(-1)) fails Overflow {}
}

test "an overflow is reported even if the product's low half is zero" {
  expect min_value.mul(min_value) fails Overflow {}
}

fn expect_divisions_agree(a: I256, b: I256) {
  if b.bits() == bit_arithmetic.zero {
    expect a.div_rem(b) fails DivisionByZero {}
    expect a.div(b) fails DivisionByZero {}
    expect a.rem(b) fails DivisionByZero {}
    return
  }

  (quotient, remainder) = a.bits().quotient_and_remainder(b.bits())
  expect a.rem(b).bits() == remainder
  if quotient.to_limbs() is none {
    expect a.div_rem(b) fails Overflow {}
    expect a.div(b) fails Overflow {}
  } else {
    answer = a.div_rem(b)
    expect answer.quotient.bits() == quotient and answer.remainder.bits() == remainder
    expect a.div(b).bits() == quotient
  }
}

test "divisions agree with bit-by-bit arithmetic" (seed: u64) {
  var rng = random.new(seed)
  for _ in 0..4 {
    expect_divisions_agree(any_number(edit rng), any_number(edit rng))
  }
}

test "divisions agree with bit-by-bit arithmetic at every limb's boundary" {
  a = each(edge_numbers())
  for b in edge_numbers() { expect_divisions_agree(a, b) }
}

test "quotient times divisor plus remainder gives back the dividend" (seed: u64) {
  var rng = random.new(seed)
  for _ in 0..200 {
    (a, b) = (any_number(edit rng), any_number(edit rng))
    if b == zero or (a == min_value and b == I256(-1)) { continue }
    Division { quotient, remainder } = a.div_rem(b)
    expect quotient.mul(b).add(remainder) == a
    expect remainder.bits().abs().is_below(b.bits().abs())
  }
}

test "a division rounds toward zero" {
  expect I256(-7).div_rem(I256(2)) == Division { quotient: I256(-3), remainder: I256(-1) }
  expect I256(7).div_rem(I256(-2)) == Division { quotient: I256(-3), remainder: I256(1) }
  expect I256(-7).div_rem(I256(-2)) == Division { quotient: I256(3), remainder: I256(-1) }
}

test "the lowest number divided by -1 overflows, but its remainder is 0" {
  expect min_value.div(I256(-1)) fails Overflow {}
  expect min_value.rem(I256(-1)) == zero
  expect min_value.div(one) == min_value
}

fn expect_root_agrees(n: I256) {
  if n.bits().is_negative() {
    expect n.sqrt() fails NegativeNumber {}
  } else {
    expect n.sqrt().bits() == n.bits().root()
  }
}

test "roots agree with bit-by-bit arithmetic" (seed: u64) {
  var rng = random.new(seed)
  for _ in 0..4 { expect_root_agrees(any_number(edit rng)) }
}

test "roots agree with bit-by-bit arithmetic at every limb's boundary" {
  for n in edge_numbers() { expect_root_agrees(n) }
}

test "a root is rounded down" {
  expect zero.sqrt() == zero
  expect I256(15).sqrt() == I256(3)
  expect I256(16).sqrt() == I256(4)
  expect "{max_value.sqrt()}" == "240615969168004511545033772477625056927"
}

test "a root of any length goes up exactly at a square" (bits: i128) {
  for shift in 0..127 {
    root = I256(((bits & i128.max_value()) | (1 << 126)) >> shift)
    square = root.mul(root)
    expect square.sub(one).sqrt() == root.sub(one)
    expect square.sqrt() == root
    expect square.add(root).add(root).sqrt() == root
  }
}

test "a negative number has no root" {
  expect each(I256(-1), min_value).sqrt() fails NegativeNumber {}
}

fn expect_decimal_agrees(n: I256) {
  expected = n.bits().decimal()
  expect "{n}" == expected
  expect I256.parse(expected) == n
}

test "decimal agrees with bit-by-bit arithmetic, and reads back" (seed: u64) {
  var rng = random.new(seed)
  for _ in 0..10 { expect_decimal_agrees(any_number(edit rng)) }
}

test "decimal agrees with bit-by-bit arithmetic at every limb's boundary" {
  for n in edge_numbers() { expect_decimal_agrees(n) }
}

test "every power of ten keeps its zeros" {
  var power = one
  for zeros in 1..=76 {
    power = power.mul(I256(10))
    expect "{power}" == "1" + "0".repeat(zeros)
    expect "{power.sub(one)}" == "9".repeat(zeros)
    expect I256.parse("1" + "0".repeat(zeros)) == power
  }
}

test "the ends of the range are read, and anything beyond them is reported" {
  // 2^255 and 2^256, without their last digits.
  half = "5789604461865809771178549250434395392663499233282028201972879200395656481996"
  whole = "11579208923731619542357098500868790785326998466564056403945758400791312963993"
  expect I256.parse("{half}7") == max_value
  expect I256.parse("-{half}8") == min_value
  expect I256.parse("{half}8") fails Overflow {}
  expect I256.parse("-{half}9") fails Overflow {}
  sign = each("", "-")
  expect I256.parse("{sign}{whole}5") fails Overflow {}
  expect I256.parse("{sign}{whole}6") fails Overflow {}
  expect I256.parse("{sign}1{"0".repeat(1000)}") fails Overflow {}
}

test "a plus sign, leading zeros and a negative zero are accepted" {
  expect I256.parse("+42") == I256(42)
  expect I256.parse("-{"0".repeat(1000)}42") == I256(-42)
  expect I256.parse("-0") == zero
}

test "anything but a sign and digits is refused" {
  text = each("", "-", "+", "--1", "+-1", " 1", "1 ", "1_000", "1.0", "1e9", "0x1", "1/", "1:", "١")
  expect I256.parse(text) fails NotANumber {}
}

test "text that's malformed isn't called an overflow, however long it is" {
  expect I256.parse("9".repeat(100) + "x") fails NotANumber {}
}

test "JSON holds a number as a decimal string" {
  expect json.encode(I256(-42)) == `"-42"`
  expect json.decode<I256>(json.encode(min_value)) == min_value
  expect json.try_decode<I256>(`"4.2"`) is none
}

test "any number goes through JSON and interpolation unchanged" (seed: u64) {
  var rng = random.new(seed)
  n = any_number(edit rng)
  expect "{n}" == n.text()
  expect json.encode(n) == "\"{n.bits().decimal()}\""
  expect json.decode<I256>(json.encode(n)) == n
}

test "JSON that's out of range is refused" {
  expect json.try_decode<I256>("\"{max_value}0\"") is none
  expect json.try_decode<I256>("\"{min_value}0\"") is none
}

data Tally is Json { n: I256 }

// Returns the record as it's saved again, or the reason that it didn't load.
fn resaved(save: Str) -> Text {
  json.encode(json.decode<Tally>(save)) catch e { "{e}" }
}

test "a record's number has to be decimal text in quotes" {
  expect resaved(each(`{"n":5}`, `{"n":["7"]}`)) == `"n": must be a string`
  expect resaved(`{"n":null}`) == `"n": is null`
  expect resaved(`{"n":" 7"}`) == `"n": isn't valid`
}

test "a record's number is saved again without its plus sign, leading zeros or negative zero" {
  expect resaved(`{"n":"+007"}`) == `{"n":"7"}`
  expect resaved(`{"n":"-0"}`) == `{"n":"0"}`
}

test "each failure says what went wrong" {
  expect "{Overflow {}}" == "the number is out of range"
  expect "{DivisionByZero {}}" == "division by zero"
  expect "{NotANumber {}}" == "the text isn't a whole number"
  expect "{NegativeNumber {}}" == "the number is negative"
}
