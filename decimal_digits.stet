// Converts unsigned numbers to and from decimal digits.
//
// A word is eight digits in a u64, with the first in its lowest byte, so that a few multiplications
// convert all eight at once.
import ./division
import ./limbs { raised }
import ./u256 { LimbCount, U256 }

part proofs/decimal_digits

const powers_of_ten: List<u64> = List.filled_by(16, n => u64(10).pow(n))
const ten_to_the_8 = u64(10).pow(8)
const ten_to_the_16 = u64(10).pow(16)
const five_to_the_16 = u64(5).pow(16)
const five_to_the_24 = u64(5).pow(24)

const zeros_in_ascii: u64 = 0x3030_3030_3030_3030

// The largest number of four limbs has 78 digits, which leaves room for a sign.
const max_size = 80

pub spec fn are_digits(bytes: [u8]) -> Bool {
  every byte in bytes { '0' <= byte <= '9' }
}

spec fn are_zeros(bytes: [u8]) -> Bool {
  every byte in bytes { byte == '0' }
}

// Whether the bytes are all digits, and stand for this number. They may start with zeros.
spec fn spells(bytes: [u8], n: Int) -> Bool {
  are_digits(bytes) and value_of_digits(bytes, 10) == n
}

// These are for a word whose bytes are 0 to 9, and not ASCII.
spec fn holds_digits(word: u64) -> Bool {
  every k in 0..8 { byte_of(word, k) < 10 }
}

spec fn word_number(word: u64) -> Int { four_at(word, 0) * 10_000 + four_at(word, 4) }

spec fn four_at(word: u64, at: Int) -> Int {
  require 0 <= at <= 4

  pair_at(word, at) * 100 + pair_at(word, at + 2)
}

spec fn pair_at(word: u64, at: Int) -> Int {
  require 0 <= at <= 6

  byte_of(word, at) * 10 + byte_of(word, at + 1)
}

// Returns the number's digits with no leading zeros, after a minus sign if that's asked for.
pub inline fn write(number: U256, is_negative: Bool) -> Text {
  claim result == if is_negative { "-" + decimal(number.value()) } else { decimal(number.value()) }
  claim never panics
  claim terminates

  if (number.limb1 | number.limb2 | number.limb3) == 0 {
    return if is_negative { "-{number.limb0}" } else { "{number.limb0}" }
  }

  var digits = [u8(0); max_size]
  write_padded(edit digits, number)
  start = count_leading_zeros(digits)
  proof zeros_can_be_dropped(digits, start)
  proof sign_has_room(number.value())
  digits[start - 1] = '-'
  digits[start - Int(is_negative)..].utf8() else panic("digits are ASCII")
}

// Fills the array with the number's digits, after as many zeros as that takes.
inline fn write_padded(edit digits: [u8; max_size], number: U256) {
  claim spells(digits, number.value())

  above_24 = write_lowest_24(edit digits[56..], number, 3)
  above_48 = write_lowest_24(edit digits[32..56], above_24, 2)
  above_72 = write_lowest_24(edit digits[8..32], above_48, 1)
  digits.store_le64(0, spell(above_72.limb0))
  proof word_matches_bytes(digits, 0)
  proof digits_join(digits, 0, 8, 32)
  proof digits_join(digits, 0, 32, 56)
  proof digits_join(digits, 0, 56, 80)
}

// The number isn't zero, so one of the words has another digit.
inline fn count_leading_zeros(digits: [u8; max_size]) -> Int {
  proved require value_of_digits(digits, 10) > 0
  claim 0 <= result < max_size and digits[result] != '0'
  claim are_zeros(digits[..result])

  var start = 0
  while digits.load_le64(start) == zeros_in_ascii {
    invariant 0 <= start <= max_size - 8 and start % 8 == 0 and are_zeros(digits[..start])
    decreases max_size - start

    start += 8
    proof zeros_are_zero(digits[..start])
  }

  proof loaded_word_has_bytes(digits, start)
  proof trailing_zeros_find_digit(digits.load_le64(start))
  start + (digits.load_le64(start) ^ zeros_in_ascii).trailing_zeros() / 8
}

// Writes the number's last 24 digits, and returns what's above them, which has to fit in `length`
// limbs. Dividing by 10^24 is a shift by 24 bits and a division by 5^24, which is only one limb.
inline fn write_lowest_24(edit out: [u8], number: U256, length: LimbCount) -> U256 {
  proved require out.size == 24 and number.value() < raised(pow10(24), length)
  claim spells(out, number.value() - result.value() * pow10(24))

  (above, left) = division.divide_short(number.shifted_right(24), five_to_the_24, length)

  // The 24 digits are left * 2^24 + low, which are divided by 10^16 in the same way.
  low = number.limb0 & 0xff_ffff
  shifted = (left << 8) | (low >> 16)
  last_16 = ((shifted % five_to_the_16) << 16) | (low & 0xffff)
  prove number.value() == ((number.value() >> 24) << 24) + low
  prove number.value() == above.value() * pow10(24) + (left << 24) + low
  prove (left << 24) + low == shifted / five_to_the_16 * ten_to_the_16 + last_16
  out.store_le64(0, spell(shifted / five_to_the_16))
  out.store_le64(8, spell(last_16 / ten_to_the_8))
  out.store_le64(16, spell(last_16 % ten_to_the_8))
  proof word_matches_bytes(out, 0)
  proof word_matches_bytes(out, 8)
  proof word_matches_bytes(out, 16)
  proof digits_join(out, 0, 8, 16)
  proof digits_join(out, 0, 16, 24)
  above
}

// Returns the word for a number, in ASCII. It's split into two fours, then four pairs, and then
// eight digits. A multiplication and a shift divide all the parts at once.
inline fn spell(n: u64) -> u64 {
  require n < ten_to_the_8
  claim holds_digits(result ^ zeros_in_ascii) and word_number(result ^ zeros_in_ascii) == n

  fours = split(n, n / 10_000, 10_000, 32)
  prove part_of(fours, 0, 32) == n / 10_000 and part_of(fours, 1, 32) == n % 10_000
  word = split_pairs(split_fours(fours))
  proof ascii_is_added(word)
  word | zeros_in_ascii
}

// One of a word's parts of `width` bits, counting from the lowest.
spec fn part_of(word: u64, at: Int, width: Int) -> Int {
  require 0 <= at < 8, 0 < width <= 32, at * width < 64

  (word >> (at * width)) % (1 << width)
}

inline fn split_fours(fours: u64) -> u64 {
  spec first = part_of(fours, 0, 32)
  spec second = part_of(fours, 1, 32)

  proved require first < 10_000 and second < 10_000
  claim part_of(result, 0, 16) == first / 100 and part_of(result, 1, 16) == first % 100
  claim part_of(result, 2, 16) == second / 100 and part_of(result, 3, 16) == second % 100

  hundreds = ((fours *% 10_486) >> 20) & 0x0000_007f_0000_007f
  prove hundreds == ((first * 10_486) >> 20) + (((second * 10_486) >> 20) << 32)
  prove (first * 10_486) >> 20 == first / 100 and (second * 10_486) >> 20 == second / 100
  split(fours, hundreds, 100, 16)
}

inline fn split_pairs(pairs: u64) -> u64 {
  proved require every k in 0..4 { part_of(pairs, k, 16) < 100 }
  claim holds_digits(result)
  claim every k in 0..4 { pair_at(result, 2 * k) == part_of(pairs, k, 16) }

  tens = ((pairs *% 103) >> 10) & 0x000f_000f_000f_000f
  spec (a, b) = (part_of(pairs, 0, 16), part_of(pairs, 1, 16))
  spec (c, d) = (part_of(pairs, 2, 16), part_of(pairs, 3, 16))
  prove pairs == of_quarters(a, b, c, d)
  proof tens_are_found(a, b, c, d)
  word = split(pairs, tens, 10, 8)
  proof pairs_are_placed(word, a, b, c, d)
  word
}

// Replaces each part with its quotient, and its remainder `width` bits above that. This is
// quotients + ((parts - quotients * divisor) << width), with the constants gathered into a negative
// one.
inline fn split(parts: u64, quotients: u64, divisor: u64, width: Int) -> u64 {
  (parts <<% width) +% quotients *% (1 -% (divisor << width))
}

// What a run of bytes spells.
pub type Reading = number(U256) | too_large | malformed

// Reads one or more digits. If there's anything else, it's malformed, however large it is.
pub inline fn read(digits: [u8]) -> Reading {
  claim (result is :malformed) == (digits.is_empty() or not are_digits(digits))
  claim if result is :number(n) { n.value() == value_of_digits(digits, 10) }
  claim if result is :too_large { value_of_digits(digits, 10) >= 1 << 256 }
  claim never panics

  if digits.size < 16 {
    return :number(U256 { limb0: digits.parse_digits_u64(10) else return :malformed })
  }

  // The digits go in groups of 16. The first group is cut short, so that the last one is full.
  first_size = (digits.size - 1) % 16 + 1
  first = read_16(digits, 0) else return :malformed
  proof first_group_is_quotient(digits, first_size)
  var number = U256 { limb0: first / powers_of_ten[16 - first_size] }, lost = u64(0)
  for at in first_size..digits.size by 16 {
    invariant (digits.size - at) % 16 == 0

    // It's all digits so far, and `number` is their value unless that has overflowed.
    invariant are_digits(digits[..at])
    invariant if lost == 0 {
      number.value() == value_of_digits(digits[..at], 10)
    } else {
      value_of_digits(digits[..at], 10) >= 1 << 256
    }

    group = read_16(digits, at) else return :malformed
    proof digits_join(digits, 0, at, at + 16)
    (scaled, spill) = number.mul_by_limb(ten_to_the_16)
    (sum, carry) = scaled.add(U256 { limb0: group })
    (number, lost) = (sum, lost | spill | u64(carry))
  }

  if lost == 0 { :number(number) } else { :too_large }
}

// Returns none unless the 16 bytes are all digits.
inline fn read_16(digits: [u8], at: Int) -> u64? {
  proved require 0 <= at <= digits.size - 16
  claim (result is not none) == are_digits(digits[at..at + 16])
  claim if result is some(n) { n == value_of_digits(digits[at..at + 16], 10) }

  proof word_matches_bytes(digits, at)
  proof word_matches_bytes(digits, at + 8)
  proof digits_join(digits, at, at + 8, at + 16)
  high = digits.load_le64(at) ^ zeros_in_ascii
  low = digits.load_le64(at + 8) ^ zeros_in_ascii
  if (non_digits(high) | non_digits(low)) != 0 { return none }
  word_value(high) * ten_to_the_8 + word_value(low)
}

// Returns 0 if every byte is below 10. Adding 6 takes any other to 16 or more.
inline fn non_digits(word: u64) -> u64 {
  claim (result == 0) == holds_digits(word)

  (word | (word +% 0x0606_0606_0606_0606)) & 0xf0f0_f0f0_f0f0_f0f0
}

// Joins eight digits into four pairs, then two fours, and then one number. Each multiplication adds
// a multiple of every part to the next, and what leaves the top isn't wanted.
inline fn word_value(word: u64) -> u64 {
  claim if holds_digits(word) { result == word_number(word) and result < ten_to_the_8 }

  pairs = ((word *% (1 + (10 << 8))) >> 8) & 0x00ff_00ff_00ff_00ff
  fours = ((pairs *% (1 + (100 << 16))) >> 16) & 0x0000_ffff_0000_ffff
  (fours *% (1 + (10_000 << 32))) >> 32
}
