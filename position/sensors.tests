import random
import ./bit_geometry { bits_of }
import ./sample_positions {
  any_landmark, any_position, diagonal, far_station, high_corner, jostled, low_corner,
}

// Searches for the shortest range that the package says the leg passes within.
fn shortest_range(start: Position, end: Position, sensor: Position) -> i128 {
  var missed = i128(-1), seen = diagonal
  while seen - missed > 1 {
    range = missed + (seen - missed) / 2
    if start.passes_within(end, sensor, range) { seen = range } else { missed = range }
  }

  seen
}

fn expect_just_seen(start: Position, end: Position, sensor: Position, range: i128) {
  for (from, to) in [(start, end), (end, start)] {
    for enough in [range, i128.max_value()] { expect from.passes_within(to, sensor, enough) }
    for short in [range - 1, -range - 1, i128.min_value()] {
      expect not from.passes_within(to, sensor, short)
    }
  }
}

fn expect_approach_agrees(start: Position, end: Position, sensor: Position) {
  range = shortest_range(start, end, sensor)
  expect_just_seen(start, end, sensor, range)
  (numerator, denominator) = bit_geometry.squared_approach(start, end, sensor)
  (enough, short) = (bits_of(range), bits_of(range - 1))
  expect not denominator.times(enough).times(enough).is_below(numerator)
  expect range == 0 or denominator.times(short).times(short).is_below(numerator)
}

test "a sensor agrees with bit-by-bit arithmetic" (
  start: Position,
  end: Position,
  sensor: Position,
) {
  expect_approach_agrees(start, end, sensor)
}

test "a sensor at any distance from a leg agrees with bit-by-bit arithmetic" (seed: u64) {
  var rng = random.new(seed)
  (start, end) = (any_position(edit rng), any_position(edit rng))
  on_leg = start.moved_toward(end, start.distance(end) >> rng.below(4))
  expect_approach_agrees(start, end, jostled(on_leg, rng.below(125) >> rng.below(6), edit rng))
}

test "a sensor on the edge of the universe agrees with bit-by-bit arithmetic" (seed: u64) {
  var rng = random.new(seed)
  expect_approach_agrees(any_landmark(edit rng), any_landmark(edit rng), any_landmark(edit rng))
}

test "a sensor sees a jump between galaxies that just touches its range" {
  sensor = Position(750_000 * light_year, 1_000_000 * light_year, kilometre)
  expect_just_seen(origin, far_station, sensor, kilometre)
}

test "a leg's ends count, and the line beyond them doesn't" {
  expect_just_seen(origin, Position(10, 0, 0), Position(13, 4, 0), 5)
  expect not origin.passes_within(Position(10, 0, 0), Position(13, 4, 0), -5)
}

test "a point between whole nanometres counts" {
  expect_just_seen(origin, Position(7, 1, 0), Position(3, 1, 0), 1)
}

test "a leg that starts and ends at one place is just that place" {
  expect_just_seen(origin, origin, Position(3, 4, 0), 5)
}

test "a leg from corner to corner is judged to the nanometre" {
  expect_just_seen(low_corner, high_corner, origin, 0)
  expect_just_seen(low_corner, high_corner, Position(0, 0, 1), 1)
  corner = Position(max_coordinate, -max_coordinate, -max_coordinate)
  expect_just_seen(low_corner, high_corner, corner, 69459847285235049020165740641200782185)
}

// Whether the sensor sees any leg of a ship that flies from the origin to the target.
fn is_flight_seen(target: Position, step: i128, sensor: Position, range: i128) -> Bool {
  var ship = origin
  while ship != target {
    next = ship.moved_toward(target, step)
    if ship.passes_within(next, sensor, range) { return true }
    ship = next
  }

  false
}

test "a step's rounding can take a ship out of a range that its route just touches" {
  target = Position(2 * kilometre, 4 * kilometre, 0)
  sensor = Position(kilometre, 2 * kilometre, kilometre)
  expect origin.passes_within(target, sensor, kilometre)
  expect is_flight_seen(target, metre, sensor, kilometre)
  expect not is_flight_seen(target, kilometre, sensor, kilometre)
  expect is_flight_seen(target, each(metre, kilometre), sensor, kilometre + 1)
}
