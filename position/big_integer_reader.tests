// A model that checks the reading of a position, in any units. It works out each length as an exact
// fraction of the standard library's big integers, where the package rounds at each digit.
import big { Integer }
import json
import ../nanospace { Coordinate, Position }

// Returns the position that a save spells, or none if it should be refused.
pub fn load(save: [u8]) -> Position? {
  text = (try json.try_decode<Text>(try save.utf8())).replace(", ", ",")
  inside = try text.strip_prefix("(")?.strip_suffix(")")
  [some(x), some(y), some(z)] = inside.split(',').map(part => coordinate(part)) else return none
  Position(x, y, z)
}

pub fn coordinate(text: Str) -> Coordinate? {
  (scaled, scale) = try length(text)
  division = try scaled.div_rem_truncated(scale)
  if division.remainder.is_zero() { Coordinate.of(try division.quotient.to_i128()) } else { none }
}

// Returns the nanometres as a numerator and a denominator.
pub fn length(text: Str) -> (Integer, Integer)? {
  unsigned = text.strip_prefix("-") else text.trim_prefix("+")
  end = unsigned.bytes.find_where(byte => not byte.is_digit() and byte != '.') else unsigned.size
  parts = unsigned[..end].split('.').list()
  most_parts = if end == unsigned.size { 1 } else { 2 }
  if parts.size > most_parts or parts.any(part => part.is_empty()) { return none }
  unit = Integer.from_i128(try unit_length(unsigned[end..]))
  scaled = unit.mul(try Integer.parse_decimal(parts.join("")))
  scale = Integer.from_int(10).pow(parts.get(1)?.size else 0)
  (if text.starts_with("-") { scaled.neg() } else { scaled }, scale)
}

table unit_length(ending: Str) -> i128? {
  ""            => 1
  "m" or " m"   => 1_000_000_000
  "km" or " km" => 1_000_000_000_000
  "ly" or " ly" => 9_460_730_472_580_800_000_000_000
  else          => none
}
