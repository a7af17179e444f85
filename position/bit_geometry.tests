// A model that checks distances, steps and sensors. It works one bit at a time, and calls nothing
// of the package's.
import ../nanospace { Position }
import ../bit_arithmetic { Bits }

pub fn bits_of(n: i128) -> Bits { bit_arithmetic.from_limbs([u64.wrap(n), u64.wrap(n >> 64)]) }

pub fn coordinates(p: Position) -> List<Bits> { [bits_of(p.x), bits_of(p.y), bits_of(p.z)] }

pub fn squared_distance(a: Position, b: Position) -> Bits {
  var total = bit_arithmetic.zero
  for (from, to) in [(a.x, b.x), (a.y, b.y), (a.z, b.z)] {
    gap = bits_of(to).minus(bits_of(from))
    total = total.plus(gap.times(gap))
  }

  total
}

pub fn distance(a: Position, b: Position) -> Bits {
  square = squared_distance(a, b)
  root = square.root()
  if root.times(root) == square { root } else { root.plus(bits_of(1)) }
}

// Returns the three coordinates after a step that isn't negative.
pub fn moved_toward(ship: Position, target: Position, step: i128) -> List<Bits> {
  (from, to) = (coordinates(ship), coordinates(target))
  length = distance(ship, target)
  if not bits_of(step).is_below(length) { return to }
  gaps = gaps_between(ship, target)
  var changes = gaps.map(gap => gap.times(bits_of(step)).quotient_and_remainder(length).0)
  if step > 0 and changes.all(change => change == bit_arithmetic.zero) {
    var widest = 0
    for axis, gap in gaps {
      if gaps[widest].abs().is_below(gap.abs()) { widest = axis }
    }

    changes[widest] = bits_of(if gaps[widest].is_negative() { -1 } else { 1 })
  }

  List.filled_by(3, axis => from[axis].plus(changes[axis]))
}

// Returns the squared distance from the sensor to the leg, as a numerator and a denominator. It
// uses a cross product, which the package doesn't.
pub fn squared_approach(start: Position, end: Position, sensor: Position) -> (Bits, Bits) {
  (course, sight) = (gaps_between(start, end), gaps_between(start, sensor))
  if not bit_arithmetic.zero.is_below(dot(course, sight)) {
    return (squared_distance(start, sensor), bits_of(1))
  }

  if not dot(course, gaps_between(end, sensor)).is_negative() {
    return (squared_distance(end, sensor), bits_of(1))
  }

  cross = [(1, 2), (2, 0), (0, 1)].map(
    ((i, j)) => course[i].times(sight[j]).minus(course[j].times(sight[i]))
  )
  (dot(cross, cross), squared_distance(start, end))
}

fn gaps_between(from: Position, to: Position) -> List<Bits> {
  List.filled_by(3, axis => coordinates(to)[axis].minus(coordinates(from)[axis]))
}

fn dot(a: [Bits], b: [Bits]) -> Bits {
  a[0].times(b[0]).plus(a[1].times(b[1])).plus(a[2].times(b[2]))
}
