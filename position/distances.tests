import random
import ./bit_geometry { bits_of }
import ./product_distances
import ./sample_positions {
  any_coordinate, any_landmark, any_position, diagonal, far_station, high_corner, jostled,
  low_corner,
}

fn expect_distances_agree(from: Position, first: Position, second: Position) {
  to_first = bit_geometry.squared_distance(from, first)
  to_second = bit_geometry.squared_distance(from, second)
  expect to_first.to_limbs() == from.squared_distance(first).limbs()
  expect (from.nearer(first, second) is :first) == to_first.is_below(to_second)
  expect (from.nearer(first, second) is :second) == to_second.is_below(to_first)

  // A ship never wins by being listed first.
  expect (from.nearer(first, second) is :first) == (from.nearer(second, first) is :second)
}

test "distances agree with bit-by-bit arithmetic" (from: Position, a: Position, b: Position) {
  expect_distances_agree(from, a, b)
}

test "distances of every size agree with bit-by-bit arithmetic" (seed: u64) {
  var rng = random.new(seed)
  from = any_position(edit rng)
  ship = any_position(edit rng)
  expect_distances_agree(from, ship, any_position(edit rng))
  neighbour = ship.moved_by(rng.between(-1, 1), rng.between(-1, 1), rng.between(-1, 1))
  expect_distances_agree(from, ship, neighbour)
}

fn expect_products_agree(from: Position, a: Position, b: Position) {
  expect from.squared_distance(a) == product_distances.squared_distance(from, a)
  expect from.nearer(a, b) == product_distances.nearer(from, a, b)
  expect from.nearer(b, a) == product_distances.nearer(from, b, a)
}

test "a game's ships get the answers that full products give" (seed: u64) {
  // These reach about five million light years, 50,000 light years and a kilometre.
  var rng = random.new(seed), ships = List<Position>()
  for _ in 0..2 {
    galaxy = jostled(origin, 105, edit rng)
    for _ in 0..2 {
      station = jostled(galaxy, 99, edit rng)
      for _ in 0..2 { ships.push(jostled(station, 40, edit rng)) }
    }
  }

  for from in ships {
    for i, a in ships {
      for b in ships[i..] { expect_products_agree(from, a, b) }
    }
  }
}

// Swapping two axes about a point keeps the distance from it, so these ships start out tied. Moving
// them by every amount takes the estimate through the range where it starts to decide.
test "ships that are nearly tied get the answers that full products give" (seed: u64) {
  var rng = random.new(seed)
  for bits in 0..=124 {
    from = jostled(origin, 123, edit rng)
    ship = jostled(from, if rng.chance(0.5) { 123 } else { rng.between(0, 123) }, edit rng)
    twin = from.moved_by(ship.y - from.y, ship.x - from.x, ship.z - from.z)
    expect_products_agree(from, ship, jostled(twin, bits, edit rng))
    expect_products_agree(jostled(from, bits, edit rng), ship, twin)
    expect_products_agree(from, ship, jostled(ship, bits, edit rng))
  }
}

// The estimate is furthest out when its factors are largest and the most is cut from them.
test "ships on the edges of the universe get the answers that full products give" (seed: u64) {
  var rng = random.new(seed)
  for _ in 0..300 {
    (from, ship) = (any_landmark(edit rng), any_landmark(edit rng))
    expect_products_agree(from, ship, any_landmark(edit rng))
    expect_products_agree(from, ship, jostled(ship, rng.between(0, 64), edit rng))
  }
}

// If these were worked out in full, the answers would be right but slow. The claim that rules that
// out relies on `share_a_cell`, so it would miss a mistake there.
test "the estimate decides a clear lead at one station, from another galaxy" (seed: u64) {
  var rng = random.new(seed)
  station = Position(2_500_000 * light_year, light_year, -light_year)
  ship = jostled(station, 40, edit rng)
  neighbour = ship.moved_by(40 * metre, rng.between(-999, 999), rng.between(-999, 999))
  expect estimate.is_decisive(estimate.lead(origin, ship, neighbour))
  expect estimate.is_decisive(estimate.lead(origin, neighbour, ship))
}

// These are the worst that a search of the universe's edges found.
test "an estimate with the wrong sign isn't trusted" {
  (edge, cell) = (max_coordinate, i128(1) << 64)
  from = Position(edge, cell - 1, 3 * cell)
  near = Position(-edge + 3 * cell - 1, edge, -edge + cell - 1)
  far = Position(-edge, -edge + cell, edge - 2 * cell - 1)
  expect estimate.lead(from, near, far) == -4
  expect from.nearer(near, far) == :first

  middle = Position(cell - 1, cell - 1, -cell - 1)
  (low, high) = (Position(-edge, -edge, -edge), Position(edge, edge, edge))
  expect estimate.lead(middle, low, high) == 1
  expect middle.nearer(low, high) == :second
}

test "two ships on one edge of the universe are told apart from the other edge" {
  sign = each(1, -1)
  from = Position(-sign * max_coordinate, 0, 0)
  ship = Position(sign * max_coordinate, light_year, 0)
  expect from.nearer(ship, ship.moved_by(0, 1_000_000 * light_year, 0)) == :first
  expect from.nearer(ship.moved_by(0, 0, 1_000_000 * light_year), ship) == :second
}

test "a gap whose halves are at their limits squares exactly" {
  places = [0, 1, (1 << 63) - 1, 1 << 63, (1 << 63) + 1, i128(1 << 64) - 1]
  n = each(-max_coordinate, -(1 << 64), 0, max_coordinate - (1 << 64)) + each(places)
  from = each(-max_coordinate, 0, max_coordinate)
  expect_distances_agree(Position(from, from, from), Position(n, n, n), Position(n, -n, n))
}

test "a nanometre to the side decides it, from another galaxy" {
  ship = Position(2_500_000 * light_year, 0, 0)
  expect origin.nearer(ship, ship.moved_by(0, 1, 0)) == :first
  expect origin.nearer(ship.moved_by(0, 0, -1), ship) == :second
  expect origin.nearer(ship, ship.moved_by(-1, 0, 0)) == :second
}

test "ships at exactly the same distance tie" {
  // 2^2 + 3^2 + 6^2 is 7^2.
  unit = 1_000_000 * light_year + 1
  ship = Position(2 * unit, -3 * unit, 6 * unit)
  expect origin.nearer(ship, Position(0, 7 * unit, 0)) == :tie
  expect origin.nearer(ship, ship) == :tie
  expect ship.nearer(ship, ship) == :tie
}

test "the distance between opposite corners of the universe fits" {
  low = Position(-max_coordinate, -max_coordinate, -max_coordinate)
  high = Position(max_coordinate, max_coordinate, max_coordinate)
  expect low.squared_distance(high) == I256.from_limbs([0, 0, 0, 3 << 60])
  expect high.squared_distance(low) == low.squared_distance(high)
  expect low.nearer(high, high.moved_by(0, 0, -1)) == :second
}

fn expect_measures_agree(a: Position, b: Position, range: i128) {
  distance = a.distance(b)
  expect bits_of(distance) == bit_geometry.distance(a, b)
  expect a.is_within(b, distance) and not a.is_within(b, distance - 1)
  expect a.is_within(b, range) == (distance <= range)
}

test "a distance and a range agree with bit-by-bit arithmetic" (a: Position, b: Position, n: i128) {
  expect_measures_agree(a, b, n)
}

test "a distance and a range of any size agree with bit-by-bit arithmetic" (seed: u64) {
  var rng = random.new(seed)
  expect_measures_agree(any_position(edit rng), any_position(edit rng), any_coordinate(edit rng))
}

test "a distance is rounded up, however little it's over" {
  expect origin.distance(origin) == 0
  expect origin.distance(Position(3, 4, 0)) == 5
  expect origin.distance(Position(1, 1, 1)) == 2
  expect origin.distance(far_station) == 2_500_000 * light_year
  expect origin.distance(far_station.moved_by(0, 0, 1)) == 2_500_000 * light_year + 1
  expect low_corner.distance(high_corner) == diagonal
}

test "a range includes its boundary, and nothing is within a negative one" {
  expect origin.is_within(far_station, 2_500_000 * light_year)
  expect not origin.is_within(far_station.moved_by(0, 0, 1), 2_500_000 * light_year)
  expect origin.is_within(origin, 0)
  expect not origin.is_within(origin, each(-1, i128.min_value()))
  expect low_corner.is_within(high_corner, i128.max_value())
}
