// How the value of a run of digits follows from those of its words and groups.
part of decimal_digits

pub proof fn digits_split(digits: [u8], at: Int) {
  require 0 <= at <= digits.size
  decreases digits.size

  claim value_of_digits(digits, 10)
    == value_of_digits(digits[..at], 10) * pow10(digits.size - at)
      + value_of_digits(digits[at..], 10)

  if at < digits.size { digits_split(digits[..digits.size - 1], at) }
}

// Two runs of digits that are side by side make one.
proof fn digits_join(bytes: [u8], from: Int, middle: Int, to: Int) {
  require 0 <= from <= middle <= to <= bytes.size

  claim are_digits(bytes[from..to])
    == (are_digits(bytes[from..middle]) and are_digits(bytes[middle..to]))
  claim value_of_digits(bytes[from..to], 10)
    == value_of_digits(bytes[from..middle], 10) * pow10(to - middle)
      + value_of_digits(bytes[middle..to], 10)
}

proof fn digits_are_below_power(digits: [u8]) {
  require are_digits(digits)

  claim value_of_digits(digits, 10) < pow10(digits.size)
}

// Dividing the first 16 digits by a power of ten leaves just the first `size` of them.
proof fn first_group_is_quotient(digits: [u8], size: Int) {
  require 1 <= size <= 16 <= digits.size, are_digits(digits[..16])

  claim powers_of_ten[16 - size] > 0
  claim value_of_digits(digits[..16], 10) / powers_of_ten[16 - size]
    == value_of_digits(digits[..size], 10)

  digits_join(digits, 0, size, 16)
  digits_are_below_power(digits[size..16])
}

// A word that is loaded from eight bytes stands for the same number as they do.
proof fn word_matches_bytes(bytes: [u8], at: Int) {
  require 0 <= at <= bytes.size - 8

  spec word = bytes.load_le64(at) ^ zeros_in_ascii

  claim holds_digits(word) == are_digits(bytes[at..at + 8])
  claim if holds_digits(word) { word_number(word) == value_of_digits(bytes[at..at + 8], 10) }

  ascii_is_offset(bytes.load_le64(at))
}

proof fn ascii_is_offset(word: u64) {
  claim every k in 0..8 {
    (byte_of(word ^ zeros_in_ascii, k) < 10) == ('0' <= byte_of(word, k) <= '9')
  }

  claim every k in 0..8 {
    if '0' <= byte_of(word, k) <= '9' {
      byte_of(word ^ zeros_in_ascii, k) == byte_of(word, k) - '0'
    }
  }
}

proof fn zeros_are_zero(digits: [u8]) {
  require are_zeros(digits)

  claim value_of_digits(digits, 10) == 0
}

proof fn zeros_can_be_dropped(digits: [u8], count: Int) {
  require are_digits(digits), 0 <= count < digits.size
  require are_zeros(digits[..count]), digits[count] != '0'

  claim digits[count..] == decimal(value_of_digits(digits, 10))

  digits_split(digits, count)
  zeros_are_zero(digits[..count])
  one_decimal(digits[count..])
}

// The lowest bit that differs from a word of zeros is in the first digit that isn't a zero.
proof fn trailing_zeros_find_digit(word: u64) {
  require word != zeros_in_ascii

  spec count = (word ^ zeros_in_ascii).trailing_zeros() / 8

  claim count < 8 and byte_of(word, count) != '0'
  claim every k in 0..8 {
    if k < count { byte_of(word, k) == '0' }
  }
}

proof fn sign_has_room(n: Int) {
  require 0 <= n < 1 << 256

  claim decimal(n).size < max_size

  if decimal(n).size >= max_size {
    valued_on(decimal(n), 10, max_size)
    digits_split(decimal(n)[..max_size], 1)
  }
}

proof fn ascii_is_added(word: u64) {
  require holds_digits(word)

  claim (word | zeros_in_ascii) ^ zeros_in_ascii == word by bits
}

// The word that has these four parts of 16 bits, with the lowest first.
spec fn of_quarters(a: Int, b: Int, c: Int, d: Int) -> Int { a + (b << 16) + (c << 32) + (d << 48) }

// The two bytes for a number below 100.
spec fn pair_word(n: Int) -> Int { n / 10 + ((n % 10) << 8) }

// Below 100, multiplying by 103/1024 divides by ten, and no part spills into the next.
proof fn tens_are_found(a: Int, b: Int, c: Int, d: Int) {
  require 0 <= a < 100, 0 <= b < 100, 0 <= c < 100, 0 <= d < 100

  claim ((u64(of_quarters(a, b, c, d)) *% 103) >> 10) & 0x000f_000f_000f_000f
    == of_quarters(a / 10, b / 10, c / 10, d / 10)
}

proof fn pairs_are_placed(word: u64, a: Int, b: Int, c: Int, d: Int) {
  require 0 <= a < 100, 0 <= b < 100, 0 <= c < 100, 0 <= d < 100
  require word == of_quarters(pair_word(a), pair_word(b), pair_word(c), pair_word(d))

  claim holds_digits(word)
  claim pair_at(word, 0) == a and pair_at(word, 2) == b
  claim pair_at(word, 4) == c and pair_at(word, 6) == d
}
