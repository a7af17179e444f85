// Whether a sensor sees a ship's leg. leg.stet has the arithmetic.
part of nanospace

import ../proofs/nearest_point
import ./leg

// A share of the way along a leg. Its point may fall between whole nanometres. A leg's nearest
// point to a sensor is always at a fraction of the way, so no other points need to be considered.
pub spec data Fraction { part: Int, whole: Int }

// Whether the point at this fraction is on the leg, and within the sensor's range. Every length is
// multiplied by `whole`, to make it an integer. It's for use in claims.
pub spec fn is_seen_at(
  start: Position,
  end: Position,
  sensor: Position,
  range: Int,
  at: Fraction,
) -> Bool {
  if range < 0 or at.whole <= 0 or at.part < 0 or at.part > at.whole { return false }
  x = (start.x - sensor.x) * at.whole + (end.x - start.x) * at.part
  y = (start.y - sensor.y) * at.whole + (end.y - start.y) * at.part
  z = (start.z - sensor.z) * at.whole + (end.z - start.z) * at.part
  x * x + y * y + z * z <= (range * at.whole) * (range * at.whole)
}

// Whether any point of the straight leg from here to `end` is within `range` of the sensor. Both
// ends count, and so do points between whole nanometres.
pub fn Position.passes_within(self, end: Position, sensor: Position, range: i128) -> Bool {
  claim if result {
    any at: Fraction { is_seen_at(self, end, sensor, range, at) }
  } by {
    nearest_point.hit_is_on_the_leg(self, end, sensor, range)
  }

  claim every at: Fraction {
    if is_seen_at(self, end, sensor, range, at) { result }
  } by {
    nearest_point.no_point_is_missed(self, end, sensor, range, at)
  }

  claim never panics
  claim terminates
  claim never allocates

  @is_within(sensor, range)
    or end.is_within(sensor, range)
    or leg.is_flyby(self, end, sensor, range)
}

// A ship can't slip past a sensor by flying the leg the other way, or by standing still.
pub proof fn direction_is_ignored(start: Position, end: Position, sensor: Position, range: i128) {
  claim start.passes_within(end, sensor, range) == end.passes_within(start, sensor, range)
  claim start.passes_within(start, sensor, range) == start.is_within(sensor, range)

  nearest_point.reversal_keeps_the_points(start, end, sensor, range)
  nearest_point.reversal_keeps_the_points(end, start, sensor, range)
}

// However fast a ship is, it's seen if the middle of its leg is within range.
pub proof fn no_ship_is_too_fast(
  start: Position,
  middle: Position,
  end: Position,
  sensor: Position,
  range: i128,
) {
  require start.x + end.x == 2 * middle.x,
    start.y + end.y == 2 * middle.y,
    start.z + end.z == 2 * middle.z
  require middle.is_within(sensor, range)

  claim start.passes_within(end, sensor, range)

  prove is_seen_at(start, end, sensor, range, Fraction { part: 1, whole: 2 })
}
