// Reads one coordinate, such as `-1.5 km`, and gives it in nanometres.
part of nanospace

import ../decimal_digits { are_digits }
import ../i256 { NotANumber }

// A length of `scaled` / `scale` nanometres, which may fall between two whole ones.
spec data Length { scaled: Int, scale: Int }

spec fn Length.whole_nanometres(self) -> Int? {
  claim if result is some(n) { @scaled == n * @scale and @scale > 0 }

  if @scale > 0 and @scaled % @scale == 0 { @scaled / @scale } else { none }
}

spec fn Length.is_same_as(self, other: Length) -> Bool {
  @scale > 0 and other.scale > 0 and @scaled * other.scale == other.scaled * @scale
}

spec fn Length.is_too_far(self) -> Bool {
  claim if @whole_nanometres() is some(n) { result == (n.abs() > max_coordinate) }

  not (-max_coordinate * @scale <= @scaled <= max_coordinate * @scale)
}

// The length that a text spells, however long or fine it is, or none if the text has the wrong
// form.
spec fn spelled_length(text: [u8]) -> Length? {
  if parsed_int(text) is some(n) { return Length { scaled: n, scale: 1 } }
  (number, unit) = try number_and_unit(text)
  spelled_in(number, unit)
}

spec fn number_and_unit(text: [u8]) -> ([u8], Int)? {
  if before_unit(text, "km") is some(number) { return (number, kilometre) }
  if before_unit(text, "ly") is some(number) { return (number, light_year) }
  (try before_unit(text, "m"), metre)
}

spec fn before_unit(text: [u8], symbol: [u8]) -> [u8]? {
  rest = try text.strip_suffix(symbol)
  rest.strip_suffix(" ") else rest
}

// A decimal is the number that it spells without its point, over ten for each digit after that.
spec fn spelled_in(number: [u8], unit: Int) -> Length? {
  if parsed_int(number) is some(n) { return Length { scaled: n * unit, scale: 1 } }
  (whole, some(fraction)) = number.cut('.') else return none
  if parsed_int(whole) is none or fraction.size == 0 { return none }
  Length { scaled: (try parsed_int(whole + fraction)) * unit, scale: pow10(fraction.size) }
}

// What a coordinate of the right form turns out to be.
type Outcome = exact(Coordinate) | between_nanometres | too_far

spec fn Length.has_outcome(self, outcome: Outcome) -> Bool {
  match outcome {
    :exact(n) => @whole_nanometres() == some(n) and not @is_too_far()
    :between_nanometres => @whole_nanometres() is none and not @is_too_far()
    :too_far => @is_too_far()
  }
}

// Whether a length is this many nanometres when it's rounded away from zero. Rounded that way, it's
// beyond a limit whenever the true one is.
spec fn Length.rounds_to(self, nanometres: Int, is_exact: Bool) -> Bool {
  excess = nanometres * @scale - @scaled
  is_exact == (excess == 0)
    and if @scaled < 0 { -@scale < excess <= 0 } else { 0 <= excess < @scale }
}

// Fails only if the text has the wrong form. With no unit, it's in nanometres and has no point.
inline fn parse_coordinate(text: Str) -> Outcome fails NotAPosition {
  claim fails == (spelled_length(text) is none)
  claim if succeeds {
    spelled_length(text) is some(length) and length.has_outcome(result)
  }

  // A save has no units, so it's tried that way first, and doesn't pay for looking for them.
  nanometres = I256.parse(text) catch e {
    match e {
      NotANumber(_) => return parse_with_unit(text)
      Overflow(_) => return :too_far
    }
  }

  outcome_of(nanometres, true)
}

fn parse_with_unit(text: Str) -> Outcome fails NotAPosition {
  (number, unit) = split_unit(text) else fail NotAPosition {}
  parse_in(number, unit)
}

fn parse_in(number: Str, unit: Unit) -> Outcome fails NotAPosition {
  claim fails == (spelled_in(number, unit) is none)
  claim if succeeds {
    spelled_in(number, unit) is some(length) and length.has_outcome(result)
  }

  (whole, fraction) = number.cut('.')

  // The fraction is read first, since it may be malformed even if the whole part is too far.
  rest = if fraction is some(digits) {
    fraction_of(unit, digits)
  } else {
    Rounded { nanometres: 0, is_exact: true }
  }

  // The sign is taken from the text, since the whole part of `-0.5` has none.
  extra = if whole.starts_with("-") { -rest.nanometres } else { rest.nanometres }
  proof if fraction is some(digits) {
    parts_add_up(whole, digits, unit, rest.nanometres, rest.is_exact)
  }

  proof if parsed_int(whole) is some(count) and spelled_in(number, unit) is some(length) {
    rounding_hides_nothing(length, count * unit + extra, rest.is_exact)
  }

  nanometres = I256.parse(whole).mul(I256(unit)).add(I256(extra)) catch e {
    match e {
      NotANumber(_) => fail NotAPosition {}
      Overflow(_) => return :too_far
    }
  }

  outcome_of(nanometres, rest.is_exact)
}

// Judges a length that's been rounded away from zero. Only this checks the universe's range.
inline fn outcome_of(nanometres: I256, is_exact: Bool) -> Outcome {
  if not (I256(-max_coordinate) <= nanometres <= I256(max_coordinate)) { return :too_far }
  if is_exact { :exact(nanometres.low_half()) } else { :between_nanometres }
}

type Unit = i128 where metre <= it <= light_year

// Returns the text before the unit and its space, and the unit's length.
fn split_unit(text: Str) -> (Str, Unit)? {
  claim (result is none) == (number_and_unit(text) is none)
  claim if result is some((number, unit)) { number_and_unit(text) == some((number.bytes, unit)) }

  // `km` has to be tried before `m`, since it ends with it.
  if text.strip_suffix("km") is some(rest) { return (rest.trim_suffix(" "), kilometre) }
  if text.strip_suffix("m") is some(rest) { return (rest.trim_suffix(" "), metre) }
  if text.strip_suffix("ly") is some(rest) { return (rest.trim_suffix(" "), light_year) }
  none
}

// The share of a unit that the digits after a point stand for.
spec fn share(digits: [u8], unit: Int) -> Length {
  Length { scaled: value_of_digits(digits, 10) * unit, scale: pow10(digits.size) }
}

// That share, rounded up.
data Rounded { nanometres: i128, is_exact: Bool }

// Works it out from the last digit to the first, dividing by ten each time, so that the total
// stays within one unit however many digits there are.
fn fraction_of(unit: Unit, digits: [u8]) -> Rounded fails NotAPosition {
  claim fails == (digits.is_empty() or not are_digits(digits))
  claim if succeeds { 0 <= result.nanometres <= unit }
  claim if succeeds {
    share(digits, unit).rounds_to(result.nanometres, result.is_exact)
  }

  if digits.is_empty() { fail NotAPosition {} }
  var nanometres = i128(0), is_exact = true
  for at, byte in reverse digits {
    // The total is the share that the digits read so far would stand for by themselves.
    invariant share(digits[at..], unit).rounds_to(nanometres, is_exact)

    if not byte.is_digit() { fail NotAPosition {} }
    proof digit_goes_in_front(digits[at..], unit, nanometres, is_exact)
    tenths = i128(byte - '0') * unit + nanometres
    nanometres = (tenths + 9) / 10
    is_exact = is_exact and nanometres * 10 == tenths
  }

  Rounded { nanometres, is_exact }
}

// These laws limit a text's size for the reason that `plain_text_is_in_nanometres` gives.

// Texts that spell the same lengths give the same position, or are both refused.
pub proof fn units_make_no_difference(one: Str, other: Str) {
  require one.size <= Size.max_items(), other.size <= Size.max_items()
  require spelled_lengths(one) is some((x, y, z))
    and spelled_lengths(other) is some((a, b, c))
    and x.is_same_as(a)
    and y.is_same_as(b)
    and z.is_same_as(c)

  claim Position.read(one) == Position.read(other)

  if spelled_lengths(one) is some((x, y, z)) and spelled_lengths(other) is some((a, b, c)) {
    same_lengths_are_as_whole(x, a)
    same_lengths_are_as_whole(y, b)
    same_lengths_are_as_whole(z, c)
  }
}

// Each unit is the package's own. This isn't stated in terms of `spelled_point`, so it would catch
// a mistake in that too.
pub proof fn units_are_the_constants(text: Str, x: Int, y: Int, z: Int) {
  require text.size <= Size.max_items()
  require text.bytes
    == "(" + signed_decimal(x) + " ly, " + signed_decimal(y) + " km, " + signed_decimal(z) + " m)"
  require is_in_range(x * light_year, y * kilometre, z * metre)

  claim Position.read(text) is some(p)
    and p.x == x * light_year
    and p.y == y * kilometre
    and p.z == z * metre

  prove coordinate_texts(text)
    == some((signed_decimal(x) + " ly", signed_decimal(y) + " km", signed_decimal(z) + " m"))

  whole_units_are_spelled(x)
  whole_units_are_spelled(y)
  whole_units_are_spelled(z)
}
