// How a ship moves toward a target, one step at a time.
part of nanospace

import ../i256 { NegativeNumber }
import ../proofs/arithmetic { share_is_smaller }
import ../proofs/flight

// How far a step that's shorter than the distance moves a ship along each axis, given its gaps to
// the target. It's for use in claims.
pub spec fn short_move(x: Int, y: Int, z: Int, step: Int, distance: Int) -> (Int, Int, Int) {
  if not (0 < step < distance) { return (0, 0, 0) }
  shares = (x * step / distance, y * step / distance, z * step / distance)
  if shares != (0, 0, 0) { return shares }
  widest = max(x.abs(), max(y.abs(), z.abs()))
  if x.abs() == widest { return (x.sign(), 0, 0) }
  if y.abs() == widest { (0, y.sign(), 0) } else { (0, 0, z.sign()) }
}

// This is where `moved_toward` claims to put a ship. `after_ticks` can't call that itself, since a
// game that trusts the package couldn't show that each of those calls returns.
spec fn after_step(ship: Position, target: Position, step: Int) -> Position {
  opaque

  distance = flight.root_rounded_up(exact_squared_distance(ship, target))
  if step >= distance { return target }
  (x, y, z) = short_move(target.x - ship.x, target.y - ship.y, target.z - ship.z, step, distance)

  // This never happens, but testing it spares each caller from proving that the position fits.
  if not is_in_range(ship.x + x, ship.y + y, ship.z + z) { return ship }
  Position { x: ship.x + x, y: ship.y + y, z: ship.z + z }
}

// Where a ship is after it has taken the same step this many times. A negative step leaves it where
// it is.
//
// This never fails. It still lists a failure because games may already `catch` it or test how it
// ends, and Stet refuses both on a call that lists none. test/proved_games.sh has such a game.
pub spec fn after_ticks(ship: Position, target: Position, step: i128, ticks: Int) -> Position
    fails NegativeNumber {
  if ticks <= 0 or step < 0 { return ship }
  after_ticks(after_step(ship, target, step), target, step, ticks - 1)
}

// Returns the position after one step toward the target, which a step of at least the `distance`
// lands on. A shorter one covers the same share of each axis's gap, rounded toward zero. If that
// would leave the ship where it is, a step above zero moves it a nanometre along the widest gap.
pub fn Position.moved_toward(self, target: Position, step: i128) -> Position fails NegativeNumber {
  claim fails == (step < 0)
  claim if succeeds and step >= @distance(target) { result == target }
  claim if succeeds and step < @distance(target) {
    (result.x - @x, result.y - @y, result.z - @z)
      == short_move(target.x - @x, target.y - @y, target.z - @z, step, @distance(target))
  }

  claim if succeeds { result == after_step(self, target, step) } by {
    flight.distance_is_the_root(self, target, @distance(target))

    // Given that distance, `after_step` says the same as the two claims above.
    unfold after_step(self, target, step)
  }

  claim never panics
  claim terminates
  claim never allocates

  if step < 0 { fail NegativeNumber {} }
  distance = @distance(target)
  if step >= distance { return target }
  next = Position {
    x: part_way(@x, target.x, step, distance),
    y: part_way(@y, target.y, step, distance),
    z: part_way(@z, target.z, step, distance),
  }

  if next == self and step > 0 { @nudged_toward(target) } else { next }
}

fn part_way(from: Coordinate, to: Coordinate, step: i128, distance: i128) -> Coordinate {
  proved require 0 <= step < distance
  claim result == from + (to - from) * step / distance
  claim never panics

  proof share_is_smaller(to - from, step, distance)
  moved(from, i256.product(to - from, step).div(I256(distance)).to_i128()) catch _ {
    panic("a point between two coordinates is in range")
  }
}

// Moves a nanometre along the axis with the widest gap, or the first of them if they tie.
fn Position.nudged_toward(self, target: Position) -> Position {
  (x, y, z) = (target.x - @x, target.y - @y, target.z - @z)
  if x.abs() >= y.abs() and x.abs() >= z.abs() {
    Position { ..self, x: @x + x.sign() }
  } else if y.abs() >= z.abs() {
    Position { ..self, y: @y + y.sign() }
  } else {
    Position { ..self, z: @z + z.sign() }
  }
}

// The laws below say what a player would notice. Only `every_flight_arrives` is in terms of the
// spec functions above or `exact_squared_distance`, so the others would catch a mistake in those.

// A step lands on the target exactly when the target is within that range.
pub proof fn range_agrees_with_landing(ship: Position, target: Position, step: i128) {
  claim ship.is_within(target, step) == (step >= 0 and ship.moved_toward(target, step) == target)
}

// A ship never moves farther than its step.
pub proof fn no_move_exceeds_its_step(ship: Position, target: Position, step: i128) {
  require step >= 0

  claim ship.is_within(ship.moved_toward(target, step), step)

  // These steps keep the search short, so that a game finds the proof too.
  distance = ship.distance(target)
  if step < distance {
    flight.short_move_is_within(ship, target, ship.moved_toward(target, step), step, distance)
  } else {
    // The ship lands on the target, which is within its step.
    range_agrees_with_distance(ship, target, step)
  }
}

// A ship never passes its target, or backs away from it, along any axis.
pub proof fn no_move_overshoots(ship: Position, target: Position, step: i128) {
  require step >= 0

  spec next = ship.moved_toward(target, step)

  claim min(ship.x, target.x) <= next.x <= max(ship.x, target.x)
  claim min(ship.y, target.y) <= next.y <= max(ship.y, target.y)
  claim min(ship.z, target.z) <= next.z <= max(ship.z, target.z)
}

// Until a ship is there, any step above zero brings it strictly nearer.
pub proof fn every_step_gains(ship: Position, target: Position, step: i128) {
  require step > 0, ship != target

  claim target.nearer(ship.moved_toward(target, step), ship) is :first

  no_move_overshoots(ship, target, step)
  a_nanometre_decides(target, ship.moved_toward(target, step), ship)
}

// So it always arrives. This only shows that a flight ends, and a real one takes far fewer ticks.
// With `squared_distance` as the limit, a game that trusts the package couldn't use this law.
pub proof fn every_flight_arrives(ship: Position, target: Position, step: i128, ticks: Int) {
  require step > 0, ticks >= exact_squared_distance(target, ship)
  decreases ticks

  claim after_ticks(ship, target, step, ticks) == target

  only_one_place_is_at_no_distance(target, ship)
  if ship != target { every_step_gains(ship, target, step) }
  if ticks > 0 {
    every_flight_arrives(ship.moved_toward(target, step), target, step, ticks - 1)
  }
}
