// Decides whether a straight leg comes within a sensor's range somewhere between its two ends.
//
// Nothing is divided or rounded, so the comparison takes 512 bits.
import ../i256 { I256 }
import ../nanospace { Coordinate, Position, exact_squared_distance }
import ../proofs/arithmetic { product_is_within }

// The dot product of the leg and the line from its start to the sensor. It's how far along the leg
// the sensor lies, times the leg's length.
pub spec fn exact_along(start: Position, end: Position, sensor: Position) -> Int {
  (end.x - start.x) * (sensor.x - start.x)
    + (end.y - start.y) * (sensor.y - start.y)
    + (end.z - start.z) * (sensor.z - start.z)
}

// By Pythagoras, the squared distance from the sensor to the leg's line is that to its start, less
// along^2 / length^2. That's compared with range^2 after both are multiplied by length^2.
pub spec fn is_exact_flyby(start: Position, end: Position, sensor: Position, range: Int) -> Bool {
  along = exact_along(start, end, sensor)
  squared_length = exact_squared_distance(start, end)
  excess = exact_squared_distance(start, sensor) - range * range
  range >= 0 and 0 < along < squared_length and excess * squared_length <= along * along
}

// Whether the line's nearest point to the sensor is strictly between the ends, and within range.
pub fn is_flyby(start: Position, end: Position, sensor: Position, range: i128) -> Bool {
  claim result == is_exact_flyby(start, end, sensor, range)

  along = dot_product(start, end, sensor)
  squared_length = start.squared_distance(end)
  if range < 0 or along <= i256.zero or along >= squared_length { return false }

  // The range's square is at most 2^254, so the difference fits. It's taken as a sum with the
  // negated square, since `add_in_range` can't fail, and `sub` would bring an Overflow to handle.
  proof product_is_within(range, range, 1 << 127, 1 << 127)
  excess = start.squared_distance(sensor).add_in_range(i256.product(range, -range))
  prove excess.value() == exact_squared_distance(start, sensor) - range * range
  excess.mul_wide(squared_length).is_at_most(along.mul_wide(along))
}

fn dot_product(start: Position, end: Position, sensor: Position) -> I256 {
  claim result.value() == exact_along(start, end, sensor)

  term(start.x, end.x, sensor.x)
    .add_in_range(term(start.y, end.y, sensor.y))
    .add_in_range(term(start.z, end.z, sensor.z))
}

fn term(start: Coordinate, end: Coordinate, sensor: Coordinate) -> I256 {
  claim result.value() == (end - start) * (sensor - start)
  claim result.value().abs() <= 1 << 252

  proof product_is_within(end - start, sensor - start, 1 << 126, 1 << 126)
  i256.product(end - start, sensor - start)
}
