// Reads one coordinate, such as `-1.5 km`, and gives it in nanometres.
part of nanospace

import ../decimal_digits { are_digits }
import ../i256 { NotANumber }

// A length of `scaled` / `scale` nanometres, which may fall between two whole ones.
spec data Length { scaled: Int, scale: Int }

spec fn Length.whole_nanometres(self) -> Int? {
  claim if result is some(n) { @scaled == n * @scale and @scale > 0 }

  if @scale > 0 and @scaled % @scale == 0 { @scaled / @scale } else { none }
}

spec fn Length.is_same_as(self, other: Length) -> Bool {
  @scale > 0 and other.scale > 0 and @scaled * other.scale == other.scaled * @scale
}

spec fn Length.is_within(self, low: Int, high: Int) -> Bool {
  low * @scale <= @scaled <= high * @scale
}

spec fn Length.fits_in_i128(self) -> Bool { @is_within(-(1 << 127), (1 << 127) - 1) }

// The length that a text spells, however long or fine it is, or none if the text has the wrong
// form.
spec fn spelled_length(text: [u8]) -> Length? {
  if parsed_int(text) is some(n) { return Length { scaled: n, scale: 1 } }
  (number, unit) = try number_and_unit(text)
  spelled_in(number, unit)
}

spec fn number_and_unit(text: [u8]) -> ([u8], Int)? {
  if before_unit(text, "km") is some(number) { return (number, kilometre) }
  if before_unit(text, "ly") is some(number) { return (number, light_year) }
  (try before_unit(text, "m"), metre)
}

spec fn before_unit(text: [u8], symbol: [u8]) -> [u8]? {
  rest = try text.strip_suffix(symbol)
  rest.strip_suffix(" ") else rest
}

// A decimal is the number that it spells without its point, over ten for each digit after that.
spec fn spelled_in(number: [u8], unit: Int) -> Length? {
  if parsed_int(number) is some(n) { return Length { scaled: n * unit, scale: 1 } }
  (whole, some(fraction)) = number.cut('.') else return none
  if parsed_int(whole) is none or fraction.size == 0 { return none }
  Length { scaled: (try parsed_int(whole + fraction)) * unit, scale: pow10(fraction.size) }
}

// A length that's rounded away from zero, so that it's beyond a limit whenever the true one is.
data Rounded { nanometres: i128, is_exact: Bool = true }

spec fn Length.rounds_to(self, nanometres: Int, is_exact: Bool) -> Bool {
  excess = nanometres * @scale - @scaled
  is_exact == (excess == 0)
    and if @scaled < 0 { -@scale < excess <= 0 } else { 0 <= excess < @scale }
}

// A length with no unit is in nanometres already, and can't have a point.
inline fn parse_length(text: Str) -> Rounded fails NotANumber | Overflow {
  claim (fails NotANumber) == (spelled_length(text) is none)
  claim (fails Overflow) == (spelled_length(text) is some(length) and not length.fits_in_i128())
  claim if succeeds {
    spelled_length(text) is some(length) and length.rounds_to(result.nanometres, result.is_exact)
  }

  // A save has no units, so it's tried that way first, and doesn't pay for looking for them.
  number = I256.parse(text) catch NotANumber(_) { return parse_with_unit(text) }
  Rounded { nanometres: number.to_i128() }
}

fn parse_with_unit(text: Str) -> Rounded fails NotANumber | Overflow {
  (number, unit) = split_unit(text) else fail NotANumber {}
  parse_in(number, unit)
}

fn parse_in(number: Str, unit: Unit) -> Rounded fails NotANumber | Overflow {
  claim (fails NotANumber) == (spelled_in(number, unit) is none)
  claim (fails Overflow) == (spelled_in(number, unit) is some(length) and not length.fits_in_i128())
  claim if succeeds {
    spelled_in(number, unit) is some(length)
      and length.rounds_to(result.nanometres, result.is_exact)
  }

  (whole, fraction) = number.cut('.')

  // The fraction is read first, since it may be malformed even if the whole part overflows.
  rest = if fraction is some(digits) {
    fraction_of(unit, digits)
  } else {
    Rounded { nanometres: 0 }
  }

  // The sign is taken from the text, since the whole part of `-0.5` has none.
  extra = if whole.starts_with("-") { -rest.nanometres } else { rest.nanometres }
  proof if fraction is some(digits) {
    parts_add_up(whole, digits, unit, rest.nanometres, rest.is_exact)
  }

  proof if parsed_int(whole) is some(count) and spelled_in(number, unit) is some(length) {
    rounding_hides_nothing(length, count * unit + extra, rest.is_exact)
  }

  total = I256.parse(whole).mul(I256(unit)).add(I256(extra))
  Rounded { nanometres: total.to_i128(), is_exact: rest.is_exact }
}

type Unit = i128 where metre <= it <= light_year

// Returns the text before the unit and its space, and the unit's length.
fn split_unit(text: Str) -> (Str, Unit)? {
  claim (result is none) == (number_and_unit(text) is none)
  claim if result is some((number, unit)) { number_and_unit(text) == some((number.bytes, unit)) }

  // `km` has to be tried before `m`, since it ends with it.
  if text.strip_suffix("km") is some(rest) { return (rest.trim_suffix(" "), kilometre) }
  if text.strip_suffix("m") is some(rest) { return (rest.trim_suffix(" "), metre) }
  if text.strip_suffix("ly") is some(rest) { return (rest.trim_suffix(" "), light_year) }
  none
}

// The share of a unit that the digits after a point stand for.
spec fn share(digits: [u8], unit: Int) -> Length {
  Length { scaled: value_of_digits(digits, 10) * unit, scale: pow10(digits.size) }
}

// Works that out from the last digit to the first, dividing by ten each time, so that the total
// stays within one unit however many digits there are.
fn fraction_of(unit: Unit, digits: [u8]) -> Rounded fails NotANumber {
  claim fails == (digits.is_empty() or not are_digits(digits))
  claim if succeeds { 0 <= result.nanometres <= unit }
  claim if succeeds {
    share(digits, unit).rounds_to(result.nanometres, result.is_exact)
  }

  if digits.is_empty() { fail NotANumber {} }
  var nanometres = i128(0), is_exact = true
  for at, byte in reverse digits {
    // The total is the share that the digits read so far would stand for by themselves.
    invariant share(digits[at..], unit).rounds_to(nanometres, is_exact)

    if not byte.is_digit() { fail NotANumber {} }
    proof digit_goes_in_front(digits[at..], unit, nanometres, is_exact)
    tenths = i128(byte - '0') * unit + nanometres
    nanometres = (tenths + 9) / 10
    is_exact = is_exact and nanometres * 10 == tenths
  }

  Rounded { nanometres, is_exact }
}

// These laws limit a text's size for the reason that `plain_text_is_in_nanometres` gives.

// Texts that spell the same lengths give the same position, or are both refused.
pub proof fn units_make_no_difference(one: Str, other: Str) {
  require one.size <= Size.max_items(), other.size <= Size.max_items()
  require spelled_lengths(one) is some((x, y, z))
    and spelled_lengths(other) is some((a, b, c))
    and x.is_same_as(a)
    and y.is_same_as(b)
    and z.is_same_as(c)

  claim Position.read(one) == Position.read(other)

  if spelled_lengths(one) is some((x, y, z)) and spelled_lengths(other) is some((a, b, c)) {
    same_lengths_are_as_whole(x, a)
    same_lengths_are_as_whole(y, b)
    same_lengths_are_as_whole(z, c)
  }
}

// Each unit is the package's own. This isn't stated in terms of `spelled_point`, so it would catch
// a mistake in that too.
pub proof fn units_are_the_constants(text: Str, x: Int, y: Int, z: Int) {
  require text.size <= Size.max_items()
  require text.bytes
    == "(" + signed_decimal(x) + " ly, " + signed_decimal(y) + " km, " + signed_decimal(z) + " m)"
  require is_in_range(x * light_year, y * kilometre, z * metre)

  claim Position.read(text) is some(p)
    and p.x == x * light_year
    and p.y == y * kilometre
    and p.z == z * metre

  prove coordinate_texts(text)
    == some((signed_decimal(x) + " ly", signed_decimal(y) + " km", signed_decimal(z) + " m"))

  whole_units_are_spelled(x)
  whole_units_are_spelled(y)
  whole_units_are_spelled(z)
}
