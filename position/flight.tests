import random
import ./bit_geometry
import ./sample_positions {
  any_coordinate, any_landmark, any_position, diagonal, far_station, high_corner, jostled,
  low_corner,
}

fn expect_step_agrees(ship: Position, target: Position, step: i128) {
  if step < 0 {
    expect ship.moved_toward(target, step) fails NegativeNumber {}
  } else {
    expect bit_geometry.coordinates(ship.moved_toward(target, step))
      == bit_geometry.moved_toward(ship, target, step)
  }
}

test "a step agrees with bit-by-bit arithmetic" (ship: Position, target: Position, step: i128) {
  expect_step_agrees(ship, target, step)
}

test "a step of any size agrees with bit-by-bit arithmetic" (seed: u64) {
  var rng = random.new(seed)
  ship = any_position(edit rng)
  expect_step_agrees(ship, any_position(edit rng), any_coordinate(edit rng).abs())
  expect_step_agrees(ship, jostled(ship, 2, edit rng), rng.between(0, 3))
}

// Returns where a ship from the origin is after each tick.
fn flight_log(target: Position, step: i128, ticks: Size) -> Text {
  var ship = origin, stops = List<Text>()
  for _ in 0..ticks {
    ship = ship.moved_toward(target, step)
    stops.push("{ship}")
  }

  stops.join(" ")
}

test "a ship's moves are rounded toward zero, and it stays at its target" {
  expect flight_log(Position(10, -10, 5), 4, 6)
    == "(2, -2, 1) (4, -4, 2) (6, -6, 3) (8, -8, 4) (10, -10, 5) (10, -10, 5)"
}

test "three steps of 1 km stop 3 nm short of a target that's 3 km away" {
  target = Position(kilometre, 2 * kilometre, 2 * kilometre)
  expect origin.distance(target) == 3_000_000_000_000
  expect flight_log(target, kilometre, 4)
    == [
      "(333333333333, 666666666666, 666666666666)",
      "(666666666666, 1333333333332, 1333333333332)",
      "(999999999999, 1999999999998, 1999999999998)",
      "(1000000000000, 2000000000000, 2000000000000)",
    ].join(" ")
  expect Position(999_999_999_999, 1_999_999_999_998, 1_999_999_999_998).distance(target) == 3
}

test "a step that rounds to nothing moves a nanometre along the widest gap" {
  expect flight_log(Position(1, -2, 2), 1, 5)
    == "(0, -1, 0) (0, -1, 1) (1, -1, 1) (1, -2, 1) (1, -2, 2)"
  expect high_corner.moved_toward(low_corner, 1) == high_corner.moved_by(-1, 0, 0)
}

test "a step of zero goes nowhere, and a negative one fails even at the target" {
  target = Position(10, -10, 5)
  expect origin.moved_toward(target, 0) == origin
  step = each(-1, i128.min_value())
  expect each(origin, target).moved_toward(target, step) fails NegativeNumber {}
}

test "a jump from another galaxy stops exactly 100 m short" {
  expect origin.moved_toward(far_station, 2_500_000 * light_year - 100 * metre)
    == far_station.moved_by(-60 * metre, -80 * metre, 0)
}

test "a ship crosses the universe in one step" {
  expect low_corner.moved_toward(high_corner, each(diagonal, i128.max_value())) == high_corner
  expect low_corner.moved_toward(high_corner, diagonal - 1) == high_corner.moved_by(-1, -1, -1)
}

// Flies all the way, and checks the rules at each tick.
fn expect_safe_arrival(start: Position, target: Position, step: i128) {
  var ship = start
  while ship != target {
    next = ship.moved_toward(target, step)
    expect ship.is_within(next, step)
    expect target.nearer(next, ship) == :first
    expect (next == target) == ship.is_within(target, step)
    expect min(ship.x, target.x) <= next.x <= max(ship.x, target.x)
    expect min(ship.y, target.y) <= next.y <= max(ship.y, target.y)
    expect min(ship.z, target.z) <= next.z <= max(ship.z, target.z)
    ship = next
  }
}

test "a ship arrives from any distance, and never moves too far on the way" (seed: u64) {
  var rng = random.new(seed)
  ship = if rng.chance(0.5) { any_position(edit rng) } else { any_landmark(edit rng) }
  for target in [any_position(edit rng), any_landmark(edit rng), jostled(ship, 4, edit rng)] {
    expect_safe_arrival(ship, target, ship.distance(target) / rng.between(1, 30) + 1)
  }
}
