// Why it's enough to try a leg's two ends, and the nearest point of its line.
import ../position/leg { exact_along, is_exact_flyby }
import ../nanospace { Fraction, Position, are_within, exact_squared_distance, is_seen_at }

// If one of those three is within range, then a point of the leg is.
pub proof fn hit_is_on_the_leg(start: Position, end: Position, sensor: Position, range: Int) {
  spec nearest = Fraction {
    part: exact_along(start, end, sensor),
    whole: exact_squared_distance(start, end),
  }

  claim if are_within(start, sensor, range) {
    is_seen_at(start, end, sensor, range, Fraction { part: 0, whole: 1 })
  }

  claim if are_within(end, sensor, range) {
    is_seen_at(start, end, sensor, range, Fraction { part: 1, whole: 1 })
  }

  claim if is_exact_flyby(start, end, sensor, range) {
    is_seen_at(start, end, sensor, range, nearest)
  } by {
    seen_is_a_quadratic(start, end, sensor, range, nearest)
  }
}

// If any point of the leg is within range, then one of those three is.
pub proof fn no_point_is_missed(
  start: Position,
  end: Position,
  sensor: Position,
  range: Int,
  at: Fraction,
) {
  require is_seen_at(start, end, sensor, range, at)

  spec excess = exact_squared_distance(start, sensor) - range * range
  spec along = exact_along(start, end, sensor)
  spec squared_length = exact_squared_distance(start, end)

  claim are_within(start, sensor, range)
    or are_within(end, sensor, range)
    or is_exact_flyby(start, end, sensor, range)

  // Along the leg, the squared distance to the sensor is a parabola.
  seen_is_a_quadratic(start, end, sensor, range, at)
  dip_is_between_the_ends(excess, along, squared_length, at)
}

// A point of a leg is also a point of the leg back.
pub proof fn reversal_keeps_the_points(
  start: Position,
  end: Position,
  sensor: Position,
  range: Int,
) {
  claim every at: Fraction {
    if is_seen_at(start, end, sensor, range, at) {
      is_seen_at(end, start, sensor, range, Fraction { part: at.whole - at.part, whole: at.whole })
    }
  }
}

// How much a point's squared distance exceeds the squared range, times whole^2. At the start of
// the leg, it does so by `excess`.
spec fn excess_at(excess: Int, along: Int, squared_length: Int, at: Fraction) -> Int {
  excess * at.whole * at.whole - 2 * along * at.part * at.whole + squared_length * at.part * at.part
}

proof fn seen_is_a_quadratic(
  start: Position,
  end: Position,
  sensor: Position,
  range: Int,
  at: Fraction,
) {
  require range >= 0, 0 <= at.part <= at.whole, at.whole > 0

  spec excess = exact_squared_distance(start, sensor) - range * range

  claim is_seen_at(start, end, sensor, range, at)
    == (excess_at(excess, exact_along(start, end, sensor), exact_squared_distance(start, end), at)
      <= 0)
}

// A parabola that's above zero at both ends, but not all the way, has its lowest point between
// them.
proof fn dip_is_between_the_ends(excess: Int, along: Int, squared_length: Int, at: Fraction) {
  require squared_length >= 0, 0 <= at.part <= at.whole, at.whole > 0
  require excess_at(excess, along, squared_length, at) <= 0

  spec end_excess = excess - 2 * along + squared_length
  spec from_end = Fraction { part: at.whole - at.part, whole: at.whole }
  spec offset = squared_length * at.part - along * at.whole

  claim if excess > 0 { along > 0 } by {
    // It has to fall from the start.
    dip_is_ahead(excess, along, squared_length, at)
  }

  claim if end_excess > 0 { along < squared_length } by {
    // By the same argument, it has to fall from the end.
    dip_is_ahead(end_excess, squared_length - along, squared_length, from_end)
  }

  claim excess * squared_length <= along * along by {
    // This completes the square.
    prove squared_length * excess_at(excess, along, squared_length, at)
      == offset * offset + (excess * squared_length - along * along) * (at.whole * at.whole)
    mul_monotonic(excess_at(excess, along, squared_length, at), 0, squared_length)
  }
}

proof fn dip_is_ahead(excess: Int, along: Int, squared_length: Int, at: Fraction) {
  require excess > 0, squared_length >= 0, at.part >= 0, at.whole > 0
  require excess_at(excess, along, squared_length, at) <= 0

  claim along > 0
}
