import random
import ./bit_model { Bits }

fn bits_of(n: i128) -> Bits { bit_model.from_limbs([u64.wrap(n), u64.wrap(n >> 64)]) }

fn slow_squared_distance(a: Position, b: Position) -> Bits {
  var total = bit_model.zero
  for (from, to) in [(a.x, b.x), (a.y, b.y), (a.z, b.z)] {
    gap = bits_of(to).minus(bits_of(from))
    total = total.plus(gap.times(gap))
  }

  total
}

fn expect_distances_agree(from: Position, first: Position, second: Position) {
  to_first = slow_squared_distance(from, first)
  to_second = slow_squared_distance(from, second)
  expect to_first.to_limbs() == from.squared_distance(first).limbs()
  expect (from.nearer(first, second) is :first) == to_first.is_below(to_second)
  expect (from.nearer(first, second) is :second) == to_second.is_below(to_first)

  // A ship never wins by being listed first.
  expect (from.nearer(first, second) is :first) == (from.nearer(second, first) is :second)
}

// Returns a coordinate of either sign and any length, up to 2^124.
fn any_coordinate(edit rng: random.Rng) -> i128 {
  ((i128(Int.wrap(rng.next())) << 64) + rng.next()) >> rng.between(3, 127)
}

fn any_position(edit rng: random.Rng) -> Position {
  Position(any_coordinate(edit rng), any_coordinate(edit rng), any_coordinate(edit rng))
}

test "distances agree with bit-by-bit arithmetic" (from: Position, a: Position, b: Position) {
  expect_distances_agree(from, a, b)
}

test "distances of every size agree with bit-by-bit arithmetic" (seed: u64) {
  var rng = random.new(seed)
  from = any_position(edit rng)
  ship = any_position(edit rng)
  expect_distances_agree(from, ship, any_position(edit rng))
  neighbour = ship.moved_by(rng.between(-1, 1), rng.between(-1, 1), rng.between(-1, 1))
  expect_distances_agree(from, ship, neighbour)
}

test "a nanometre to the side decides it, from another galaxy" {
  ship = Position(2_500_000 * light_year, 0, 0)
  expect origin.nearer(ship, ship.moved_by(0, 1, 0)) == :first
  expect origin.nearer(ship.moved_by(0, 0, -1), ship) == :second
  expect origin.nearer(ship, ship.moved_by(-1, 0, 0)) == :second
}

test "ships at exactly the same distance tie" {
  // 2^2 + 3^2 + 6^2 is 7^2.
  unit = 1_000_000 * light_year + 1
  ship = Position(2 * unit, -3 * unit, 6 * unit)
  expect origin.nearer(ship, Position(0, 7 * unit, 0)) == :tie
  expect origin.nearer(ship, ship) == :tie
  expect ship.nearer(ship, ship) == :tie
}

test "the distance between opposite corners of the universe fits" {
  low = Position(-max_coordinate, -max_coordinate, -max_coordinate)
  high = Position(max_coordinate, max_coordinate, max_coordinate)
  expect low.squared_distance(high) == I256.from_limbs([0, 0, 0, 3 << 60])
  expect high.squared_distance(low) == low.squared_distance(high)
  expect low.nearer(high, high.moved_by(0, 0, -1)) == :second
}

test "a position beyond the edge is reported" {
  beyond = each(max_coordinate + 1, -max_coordinate - 1, i128.max_value(), i128.min_value())
  expect Position(beyond, 0, 0) fails Overflow {}
  expect Position(0, beyond, 0) fails Overflow {}
  expect Position(0, 0, beyond) fails Overflow {}
}

test "a move beyond the edge is reported, however long it is" {
  edge = Position(max_coordinate, -max_coordinate, 0)
  expect edge.moved_by(1, 0, 0) fails Overflow {}
  expect edge.moved_by(0, -1, 0) fails Overflow {}
  expect edge.moved_by(i128.max_value(), 0, 0) fails Overflow {}
  expect edge.moved_by(-2 * max_coordinate, 0, 5) == Position(-max_coordinate, -max_coordinate, 5)
}

test "a light year is how far light goes in 365.25 days" {
  expect light_year == 299_792_458 * metre * (36_525 * 864)
  expect kilometre == 1_000_000_000_000
}
