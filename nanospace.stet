// Ship positions in nanometres, whose distances compare exactly.
//
// Distances are compared as their squares, which are whole numbers, so no comparison is rounded.
// The squares are the 256-bit integers of the i256 module.

pub module

import ./i256 { I256, NotANumber, Overflow }
import ./lengths { Length }

part position/distances, position/flight, position/saving, position/sensors, position/text

// Lengths, in nanometres.
pub const metre: i128 = 1_000_000_000
pub const kilometre: i128 = 1000 * metre
pub const light_year: i128 = 9_460_730_472_580_800 * metre

// This is about 4.5 trillion light years. The squared distance between opposite corners is then
// 3 * 2^252, and at the next power of two it wouldn't fit in an I256.
pub const max_coordinate: i128 = 1 << 125

pub type Coordinate = i128 where -max_coordinate <= it <= max_coordinate

// A point in space, in nanometres from the origin along each axis.
pub type Position {
  pub readonly x: Coordinate,
  pub readonly y: Coordinate,
  pub readonly z: Coordinate,
}

pub const origin: Position = Position { x: 0, y: 0, z: 0 }

// The other claims take the universe's size and its centre as given.
claim max_coordinate >= 4_000_000_000_000 * light_year
claim origin.x == 0 and origin.y == 0 and origin.z == 0

// Whether a point is within the universe.
pub spec fn is_in_range(x: Int, y: Int, z: Int) -> Bool {
  x.abs() <= max_coordinate and y.abs() <= max_coordinate and z.abs() <= max_coordinate
}

// Fails if a coordinate is beyond `max_coordinate`.
pub fn Position.new(x: i128, y: i128, z: i128) -> Position fails Overflow {
  claim succeeds == is_in_range(x, y, z)
  claim if succeeds { result.x == x and result.y == y and result.z == z }
  claim never panics
  claim never allocates

  Position { x: coordinate(x), y: coordinate(y), z: coordinate(z) }
}

// Returns the position that's this many nanometres further along each axis. Fails if that's beyond
// `max_coordinate`.
pub fn Position.moved_by(self, dx: i128, dy: i128, dz: i128) -> Position fails Overflow {
  claim succeeds == is_in_range(@x + dx, @y + dy, @z + dz)
  claim if succeeds {
    result.x == @x + dx and result.y == @y + dy and result.z == @z + dz
  }

  claim never panics
  claim never allocates

  Position { x: moved(@x, dx), y: moved(@y, dy), z: moved(@z, dz) }
}

fn coordinate(n: i128) -> Coordinate { Coordinate.of(n) else fail Overflow {} }

fn moved(from: Coordinate, step: i128) -> Coordinate {
  coordinate(from.checked_add(step) else fail Overflow {})
}

// Texts that spell the same lengths give the same position, or are both refused.
pub proof fn units_make_no_difference(one: Str, other: Str) {
  require one.size <= Size.max_items(), other.size <= Size.max_items()
  require spelled_lengths(one) is some((x, y, z))
    and spelled_lengths(other) is some((a, b, c))
    and x.is_same_as(a)
    and y.is_same_as(b)
    and z.is_same_as(c)

  claim Position.read(one) == Position.read(other)

  if spelled_lengths(one) is some((x, y, z)) and spelled_lengths(other) is some((a, b, c)) {
    lengths.same_lengths_are_as_whole(x, a)
    lengths.same_lengths_are_as_whole(y, b)
    lengths.same_lengths_are_as_whole(z, c)
  }
}

// Each unit is the package's own. This isn't stated in terms of `spelled_point`, so it would catch
// a mistake in that too.
pub proof fn units_are_the_constants(text: Str, x: Int, y: Int, z: Int) {
  require text.size <= Size.max_items()
  require text.bytes
    == "(" + signed_decimal(x) + " ly, " + signed_decimal(y) + " km, " + signed_decimal(z) + " m)"
  require is_in_range(x * light_year, y * kilometre, z * metre)

  claim Position.read(text) is some(p)
    and p.x == x * light_year
    and p.y == y * kilometre
    and p.z == z * metre

  prove coordinate_texts(text)
    == some((signed_decimal(x) + " ly", signed_decimal(y) + " km", signed_decimal(z) + " m"))

  lengths.whole_units_are_spelled(x)
  lengths.whole_units_are_spelled(y)
  lengths.whole_units_are_spelled(z)
}
