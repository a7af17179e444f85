// Ship positions in nanometres, whose distances compare exactly.
//
// This file has the position itself. Each other subject is a part in position/, where its spec,
// code and laws are together, and its tests are beside it.

pub module

import ./i256 { I256, Overflow }

part position/distances, position/flight, position/sensors
part position/saving, position/text, position/units, proofs/units

// Lengths, in nanometres.
pub const metre: i128 = 1_000_000_000
pub const kilometre: i128 = 1000 * metre
pub const light_year: i128 = 9_460_730_472_580_800 * metre

// This is about 4.5 trillion light years. The squared distance between opposite corners is then
// 3 * 2^252, and at the next power of two it wouldn't fit in an I256.
pub const max_coordinate: i128 = 1 << 125

pub type Coordinate = i128 where -max_coordinate <= it <= max_coordinate

// A point in space, in nanometres from the origin along each axis.
pub type Position {
  pub readonly x: Coordinate,
  pub readonly y: Coordinate,
  pub readonly z: Coordinate,
}

pub const origin: Position = Position { x: 0, y: 0, z: 0 }

// The other claims take the universe's size and its centre as given.
claim max_coordinate >= 4_000_000_000_000 * light_year
claim origin.x == 0 and origin.y == 0 and origin.z == 0

// Whether a point is within the universe.
pub spec fn is_in_range(x: Int, y: Int, z: Int) -> Bool {
  x.abs() <= max_coordinate and y.abs() <= max_coordinate and z.abs() <= max_coordinate
}

// Fails if a coordinate is beyond `max_coordinate`.
pub fn Position.new(x: i128, y: i128, z: i128) -> Position fails Overflow {
  claim succeeds == is_in_range(x, y, z)
  claim if succeeds { result.x == x and result.y == y and result.z == z }
  claim never panics
  claim never allocates

  Position { x: coordinate(x), y: coordinate(y), z: coordinate(z) }
}

// Returns the position that's this many nanometres further along each axis. Fails if that's beyond
// `max_coordinate`.
pub fn Position.moved_by(self, dx: i128, dy: i128, dz: i128) -> Position fails Overflow {
  claim succeeds == is_in_range(@x + dx, @y + dy, @z + dz)
  claim if succeeds {
    result.x == @x + dx and result.y == @y + dy and result.z == @z + dz
  }

  claim never panics
  claim never allocates

  Position { x: moved(@x, dx), y: moved(@y, dy), z: moved(@z, dz) }
}

fn coordinate(n: i128) -> Coordinate { Coordinate.of(n) else fail Overflow {} }

fn moved(from: Coordinate, step: i128) -> Coordinate {
  coordinate(from.checked_add(step) else fail Overflow {})
}
