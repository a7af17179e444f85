import random
import ./limb_decimal
import ./samples { all_ones, any_number }
import ./u256 { of_limbs }

fn model_read(digits: [u8]) -> Reading {
  if digits.is_empty() or not digits.all(byte => byte.is_digit()) { return :malformed }
  :number(of_limbs(limb_decimal.read(digits) else return :too_large))
}

fn expect_model_text(limbs: [u64; 4]) {
  var expected = ""
  limb_decimal.write(edit expected, limbs)
  number = of_limbs(limbs)
  expect write(number, false) == expected
  expect write(number, true) == "-{expected}"
  expect read(expected) == :number(number)
}

test "numbers of any length get the digit-by-digit model's text" (seed: u64) {
  var rng = random.new(seed)
  for _ in 0..100 { expect_model_text(any_number(edit rng).limbs()) }
}

test "the smallest and largest numbers get the digit-by-digit model's text" {
  expect_model_text([each(0, all_ones); 4])
}

test "digits of any length get the digit-by-digit model's answer" (seed: u64) {
  var rng = random.new(seed)
  for size in 0..=100 {
    zeros = if rng.chance(0.5) { 0 } else { rng.between(0, size) }
    digits = List.filled_by(size, i => if i < zeros { '0' } else { u8(rng.between('0', '9')) })
    expect read(digits) == model_read(digits)
  }
}

test "a byte that isn't a digit is found wherever it is" {
  for size in 1..=100 {
    for at in 0..size {
      var digits = List.filled(size, u8('9'))
      digits[at] = if at % 2 == 0 { '/' } else { ':' }
      expect read(digits) == :malformed
    }
  }
}

test "only the ten digits are accepted, in each place of a group" {
  for byte in 0..256 {
    for at in 0..16 {
      var digits = List.filled(16, u8('9'))
      digits[at] = u8(byte)
      expect read(digits) == model_read(digits)
    }
  }
}

test "every four digits are spelled and read in both halves of a word" {
  for four in 0..10_000 {
    for n in [four * 10_000, four * 10_000 + 9999, 9999_0000 + four] {
      word = spell(u64(n))
      expect word.le_bytes()[..] == n.zero_pad(8).bytes
      expect word_value(word ^ zeros_in_ascii) == u64(n)
    }
  }
}
