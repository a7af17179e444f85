// Why reading a decimal in two parts, and rounding at each digit, gives the length that it spells.
part of nanospace

// A rounded length shows whether the true one is whole, and whether it's too far.
proof fn rounding_hides_nothing(length: Length, nanometres: Int, is_exact: Bool) {
  require length.rounds_to(nanometres, is_exact)

  claim length.whole_nanometres() == if is_exact { some(nanometres) } else { none }
  claim length.is_too_far() == (nanometres.abs() > max_coordinate)
}

// Rounding up at each digit is the same as rounding up once.
proof fn digit_goes_in_front(digits: [u8], unit: Unit, nanometres: i128, is_exact: Bool) {
  require digits.size > 0, '0' <= digits[0] <= '9'
  require share(digits[1..], unit).rounds_to(nanometres, is_exact)

  spec tenths = (digits[0] - '0') * unit + nanometres
  spec next = (tenths + 9) / 10

  claim share(digits, unit).rounds_to(next, is_exact and next * 10 == tenths)

  decimal_digits.digits_split(digits, 1)
}

// The whole units and the share of one more make the length, and they have the same sign.
proof fn parts_add_up(whole: [u8], fraction: [u8], unit: Int, extra: Int, is_exact: Bool) {
  require unit > 0, are_digits(fraction), share(fraction, unit).rounds_to(extra, is_exact)

  claim if parsed_int(whole) is some(count) {
    parsed_int(whole + fraction) is some(n)
      and Length { scaled: n * unit, scale: pow10(fraction.size) }.rounds_to(
        count * unit + if whole.starts_with("-") { -extra } else { extra },
        is_exact,
      )
  }

  if parsed_int(whole) is not none {
    digits = whole[Int(whole.starts_with("-") or whole.starts_with("+"))..]
    decimal_digits.digits_split(digits + fraction, digits.size)
  }
}

proof fn same_lengths_are_as_whole(one: Length, other: Length) {
  require one.is_same_as(other)

  claim one.whole_nanometres() == other.whole_nanometres()
}

proof fn whole_units_are_spelled(n: Int) {
  claim spelled_length(signed_decimal(n) + " ly")
    == some(Length { scaled: n * light_year, scale: 1 })
  claim spelled_length(signed_decimal(n) + " km")
    == some(Length { scaled: n * kilometre, scale: 1 })
  claim spelled_length(signed_decimal(n) + " m") == some(Length { scaled: n * metre, scale: 1 })
}
