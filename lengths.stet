// Reads a length such as `-15 km`, and gives it in nanometres.
import ./i256 { I256, NotANumber, Overflow }
import ./nanospace { kilometre, light_year, metre }

// The nanometres that a text spells, however many they are, or none if it has the wrong form.
pub spec fn spelled(text: [u8]) -> Int? {
  if parsed_int(text) is some(n) { return n }
  (number, unit) = try number_and_unit(text)
  (try parsed_int(number)) * unit
}

spec fn number_and_unit(text: [u8]) -> ([u8], Int)? {
  if before_unit(text, "km") is some(number) { return (number, kilometre) }
  if before_unit(text, "ly") is some(number) { return (number, light_year) }
  (try before_unit(text, "m"), metre)
}

spec fn before_unit(text: [u8], symbol: [u8]) -> [u8]? {
  rest = try text.strip_suffix(symbol)
  rest.strip_suffix(" ") else rest
}

// A length with no unit is in nanometres already.
pub fn parse(text: Str) -> i128 fails NotANumber | Overflow {
  claim (fails NotANumber) == (spelled(text) is none)
  claim (fails Overflow) == (spelled(text) is some(n) and not (-(1 << 127) <= n < 1 << 127))
  claim if succeeds { spelled(text) == some(result) }

  (number, unit) = split_unit(text) else return I256.parse(text).to_i128()
  I256.parse(number).mul(I256(unit)).to_i128()
}

// Returns the text before the unit and its space, and the unit's length.
fn split_unit(text: Str) -> (Str, i128)? {
  // `km` has to be tried before `m`, since it ends with it.
  if text.strip_suffix("km") is some(rest) { return (rest.trim_suffix(" "), kilometre) }
  if text.strip_suffix("m") is some(rest) { return (rest.trim_suffix(" "), metre) }
  if text.strip_suffix("ly") is some(rest) { return (rest.trim_suffix(" "), light_year) }
  none
}
