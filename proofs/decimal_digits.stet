// How the value of a run of digits follows from those of its words and groups.
part of decimal_digits

proof fn digits_split(digits: [u8], at: Int) {
  require 0 <= at <= digits.size
  decreases digits.size

  claim value_of_digits(digits, 10)
    == value_of_digits(digits[..at], 10) * pow10(digits.size - at)
      + value_of_digits(digits[at..], 10)

  if at < digits.size { digits_split(digits[..digits.size - 1], at) }
}

// Two runs of digits that are side by side make one.
proof fn digits_join(bytes: [u8], from: Int, middle: Int, to: Int) {
  require 0 <= from <= middle <= to <= bytes.size

  claim are_digits(bytes[from..to])
    == (are_digits(bytes[from..middle]) and are_digits(bytes[middle..to]))
  claim value_of_digits(bytes[from..to], 10)
    == value_of_digits(bytes[from..middle], 10) * pow10(to - middle)
      + value_of_digits(bytes[middle..to], 10)

  digits_split(bytes[from..to], middle - from)
}

proof fn digits_are_below_power(digits: [u8]) {
  require are_digits(digits)

  claim value_of_digits(digits, 10) < pow10(digits.size)
}

proof fn short_digits_fit(digits: [u8]) {
  require are_digits(digits), digits.size < 16

  claim value_of_digits(digits, 10) < 1 << 64

  digits_are_below_power(digits)
  pow10_of_sum(digits.size, 16 - digits.size)
}

proof fn first_group_is_quotient(digits: [u8], size: Int) {
  require 1 <= size <= 16 <= digits.size, are_digits(digits[..16])

  claim powers_of_ten[16 - size] > 0
  claim value_of_digits(digits[..16], 10) / powers_of_ten[16 - size]
    == value_of_digits(digits[..size], 10)

  prove powers_of_ten[16 - size] == pow10(16 - size) by { cases size }

  digits_join(digits, 0, size, 16)
  digits_are_below_power(digits[size..16])
  division_is_unique(
    value_of_digits(digits[..16], 10),
    pow10(16 - size),
    value_of_digits(digits[..size], 10),
    value_of_digits(digits[size..16], 10),
  )
}

proof fn word_matches_bytes(bytes: [u8], at: Int) {
  require 0 <= at <= bytes.size - 8

  spec word = bytes.load_le64(at) ^ zeros_in_ascii

  claim holds_digits(word) == are_digits(bytes[at..at + 8])
  claim if holds_digits(word) { word_number(word) == value_of_digits(bytes[at..at + 8], 10) } by {
    unfold value_of_digits(bytes[at..at + 8], 10) 9
  }

  loaded_word_has_bytes(bytes, at)
  ascii_is_offset(bytes.load_le64(at))
}

proof fn ascii_is_offset(word: u64) {
  claim every k in 0..8 {
    (byte_of(word ^ zeros_in_ascii, k) < 10) == ('0' <= byte_of(word, k) <= '9')
  }

  claim every k in 0..8 {
    if '0' <= byte_of(word, k) <= '9' {
      byte_of(word ^ zeros_in_ascii, k) == byte_of(word, k) - '0'
    }
  }
}
