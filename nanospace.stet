// Ship positions in nanometres, whose distances compare exactly.
//
// Distances are compared as their squares, which are whole numbers, so no comparison is rounded.
// The squares are the 256-bit integers of the i256 module.

pub module

import ./i256 { I256, NotANumber, Overflow }
import ./lengths { Length }

part position/distances, position/flight, position/saving, position/sensors

// Lengths, in nanometres.
pub const metre: i128 = 1_000_000_000
pub const kilometre: i128 = 1000 * metre
pub const light_year: i128 = 9_460_730_472_580_800 * metre

// This is about 4.5 trillion light years. The squared distance between opposite corners is then
// 3 * 2^252, and at the next power of two it wouldn't fit in an I256.
pub const max_coordinate: i128 = 1 << 125

pub type Coordinate = i128 where -max_coordinate <= it <= max_coordinate

// A point in space, in nanometres from the origin along each axis.
pub type Position {
  pub readonly x: Coordinate,
  pub readonly y: Coordinate,
  pub readonly z: Coordinate,
}

pub const origin: Position = Position { x: 0, y: 0, z: 0 }

// The other claims take the universe's size and its centre as given.
claim max_coordinate >= 4_000_000_000_000 * light_year
claim origin.x == 0 and origin.y == 0 and origin.z == 0

// The text isn't three coordinates in round brackets, as `Position.parse` describes.
pub data NotAPosition {}

NotAPosition is Shown {
  fn text(self) -> Text { "the text isn't a position" }
}

// Whether a point is within the universe.
pub spec fn is_in_range(x: Int, y: Int, z: Int) -> Bool {
  x.abs() <= max_coordinate and y.abs() <= max_coordinate and z.abs() <= max_coordinate
}

// The point that a text spells, however far out it is. It's none if the text has the wrong form, or
// a coordinate falls between two nanometres. It's for use in claims.
pub spec fn spelled_point(text: [u8]) -> (Int, Int, Int)? {
  (x, y, z) = try spelled_lengths(text)
  (try x.whole_nanometres(), try y.whole_nanometres(), try z.whole_nanometres())
}

// Whether a text has the right form and is beyond the universe, even by less than a nanometre. It's
// for use in claims.
pub spec fn is_spelled_too_far(text: [u8]) -> Bool {
  spelled_lengths(text) is some((x, y, z)) and (is_too_far(x) or is_too_far(y) or is_too_far(z))
}

spec fn is_too_far(length: Length) -> Bool {
  claim if length.whole_nanometres() is some(n) { result == (n.abs() > max_coordinate) }

  not length.is_within(-max_coordinate, max_coordinate)
}

spec fn spelled_lengths(text: [u8]) -> (Length, Length, Length)? {
  (x, y, z) = try coordinate_texts(text)
  (try lengths.spelled(x), try lengths.spelled(y), try lengths.spelled(z))
}

spec fn coordinate_texts(text: [u8]) -> ([u8], [u8], [u8])? {
  if text.size < 2 or text[0] != '(' or text[text.size - 1] != ')' { return none }
  [x, y, z] = text[1..text.size - 1].parts(',') else return none
  (x, without_one_space(y), without_one_space(z))
}

spec fn without_one_space(text: [u8]) -> [u8] {
  if text.starts_with(" ") { text[1..] } else { text }
}

// Fails if a coordinate is beyond `max_coordinate`.
pub fn Position.new(x: i128, y: i128, z: i128) -> Position fails Overflow {
  claim succeeds == is_in_range(x, y, z)
  claim if succeeds { result.x == x and result.y == y and result.z == z }
  claim never panics
  claim never allocates

  Position { x: coordinate(x), y: coordinate(y), z: coordinate(z) }
}

// Returns the position that's this many nanometres further along each axis. Fails if that's beyond
// `max_coordinate`.
pub fn Position.moved_by(self, dx: i128, dy: i128, dz: i128) -> Position fails Overflow {
  claim succeeds == is_in_range(@x + dx, @y + dy, @z + dz)
  claim if succeeds {
    result.x == @x + dx and result.y == @y + dy and result.z == @z + dz
  }

  claim never panics
  claim never allocates

  Position { x: moved(@x, dx), y: moved(@y, dy), z: moved(@z, dz) }
}

fn coordinate(n: i128) -> Coordinate { Coordinate.of(n) else fail Overflow {} }

fn moved(from: Coordinate, step: i128) -> Coordinate {
  coordinate(from.checked_add(step) else fail Overflow {})
}

// Reads text such as `(1, -2.5 km, 0)`. Each coordinate is a number as `I256.parse` allows, and is
// in nanometres unless it ends in `m`, `km` or `ly`. With a unit it may have a point between two of
// its digits, but it's refused if it falls between two nanometres. The space after a comma or
// before a unit may be left out, and no other space is allowed.
pub fn Position.parse(text: Str) -> Position fails NotAPosition | Overflow {
  claim succeeds == (spelled_point(text) is some((x, y, z)) and is_in_range(x, y, z))
  claim (fails NotAPosition) == (spelled_point(text) is none and not is_spelled_too_far(text))
  claim (fails Overflow) == is_spelled_too_far(text)
  claim if succeeds { spelled_point(text) == some((result.x, result.y, result.z)) }
  claim never panics
  claim terminates
  claim never allocates

  (x_text, y_text, z_text) = split_coordinates(text) else fail NotAPosition {}

  // All three are read before an overflow is reported, since a later one may be malformed.
  match (parse_coordinate(x_text), parse_coordinate(y_text), parse_coordinate(z_text)) {
    (:exact(x), :exact(y), :exact(z)) => Position { x, y, z }
    (:too_far, _, _) | (_, :too_far, _) | (_, _, :too_far) => fail Overflow {}
    else => fail NotAPosition {}
  }
}

// Returns none unless the text has exactly three parts between its brackets.
fn split_coordinates(text: Str) -> (Str, Str, Str)? {
  claim (result is none) == (coordinate_texts(text) is none)
  claim if result is some((x, y, z)) { coordinate_texts(text) == some((x.bytes, y.bytes, z.bytes)) }

  inside = try text.strip_prefix("(")?.strip_suffix(")")
  (x, some(rest)) = inside.cut(',') else return none
  (y, some(z)) = rest.cut(',') else return none
  if z.has(',') { return none }
  (x, y.trim_prefix(" "), z.trim_prefix(" "))
}

// What a coordinate of the right form turns out to be.
type Reading = exact(Coordinate) | between_nanometres | too_far

fn parse_coordinate(text: Str) -> Reading fails NotAPosition {
  claim fails == (lengths.spelled(text) is none)
  claim if succeeds and lengths.spelled(text) is some(length) {
    match result {
      :exact(n) => length.whole_nanometres() == some(n) and not is_too_far(length)
      :between_nanometres => length.whole_nanometres() is none and not is_too_far(length)
      :too_far => is_too_far(length)
    }
  }

  length = lengths.parse(text) catch e {
    match e {
      Overflow(_) => return :too_far
      NotANumber(_) => fail NotAPosition {}
    }
  }

  proof if lengths.spelled(text) is some(exact) {
    lengths.rounding_hides_nothing(exact, length.nanometres, length.is_exact)
  }

  n = Coordinate.of(length.nanometres) else return :too_far
  if length.is_exact { :exact(n) } else { :between_nanometres }
}

// The next three laws limit a text's size, since a proof's text could be of any length. Every text
// that a program can hold is within that limit.

// Three whole numbers are read as nanometres, just as they were before there were units.
pub proof fn plain_text_is_in_nanometres(text: Str, x: Int, y: Int, z: Int) {
  require text.size <= Size.max_items()
  require coordinate_texts(text) is some((x_text, y_text, z_text))
    and (parsed_int(x_text), parsed_int(y_text), parsed_int(z_text)) == (some(x), some(y), some(z))
  require is_in_range(x, y, z)

  claim Position.read(text) is some(p) and p.x == x and p.y == y and p.z == z
}

// Texts that spell the same lengths give the same position, or are both refused.
pub proof fn units_make_no_difference(one: Str, other: Str) {
  require one.size <= Size.max_items(), other.size <= Size.max_items()
  require spelled_lengths(one) is some((x, y, z))
    and spelled_lengths(other) is some((a, b, c))
    and x.is_same_as(a)
    and y.is_same_as(b)
    and z.is_same_as(c)

  claim Position.read(one) == Position.read(other)

  if spelled_lengths(one) is some((x, y, z)) and spelled_lengths(other) is some((a, b, c)) {
    lengths.same_lengths_are_as_whole(x, a)
    lengths.same_lengths_are_as_whole(y, b)
    lengths.same_lengths_are_as_whole(z, c)
  }
}

// Each unit is the package's own. This isn't stated in terms of `spelled_point`, so it would catch
// a mistake in that too.
pub proof fn units_are_the_constants(text: Str, x: Int, y: Int, z: Int) {
  require text.size <= Size.max_items()
  require text.bytes
    == "(" + signed_decimal(x) + " ly, " + signed_decimal(y) + " km, " + signed_decimal(z) + " m)"
  require is_in_range(x * light_year, y * kilometre, z * metre)

  claim Position.read(text) is some(p)
    and p.x == x * light_year
    and p.y == y * kilometre
    and p.z == z * metre

  prove coordinate_texts(text)
    == some((signed_decimal(x) + " ly", signed_decimal(y) + " km", signed_decimal(z) + " m"))

  lengths.whole_units_are_spelled(x)
  lengths.whole_units_are_spelled(y)
  lengths.whole_units_are_spelled(z)
}
