// Compares and measures distances.
//
// They're compared as their squares, which are whole numbers, so no comparison is rounded.
// squares.stet works those out, and estimate.stet spares `nearer` from needing them most of the
// time.
part of nanospace

import ../proofs/arithmetic { squares_keep_order }
import ../square_root
import ./estimate
import ./squares

// Which of two ships is nearer.
pub type Nearer = first | second | tie

// The squared distance between two points, as an unbounded integer. It's for use in claims.
pub spec fn exact_squared_distance(a: Position, b: Position) -> Int {
  (a.x - b.x) * (a.x - b.x) + (a.y - b.y) * (a.y - b.y) + (a.z - b.z) * (a.z - b.z)
}

// Whether the true distance between two points is at most `range`. It's for use in claims.
pub spec fn are_within(a: Position, b: Position, range: Int) -> Bool {
  range >= 0 and exact_squared_distance(a, b) <= range * range
}

// Returns the square of the distance, in square nanometres.
pub inline fn Position.squared_distance(self, other: Position) -> I256 {
  claim result.value() == exact_squared_distance(self, other)
  claim never panics
  claim never allocates

  I256.from_bits(squares.sum_of_gaps(self, other))
}

// Says which of two ships is nearer to this position.
pub inline fn Position.nearer(self, first: Position, second: Position) -> Nearer {
  spec lead = exact_squared_distance(self, second) - exact_squared_distance(self, first)

  claim (result is :first) == (lead > 0) and (result is :second) == (lead < 0)
  claim (result is :tie) == (lead == 0)
  claim never panics
  claim never allocates

  // The estimate settles nearly every case, unless the point is close to both ships.
  guess = estimate.lead(self, first, second)
  if not estimate.is_decisive(guess) { return @nearer_in_full(first, second) }
  if guess < 0 { :second } else { :first }
}

fn Position.nearer_in_full(self, first: Position, second: Position) -> Nearer {
  to_first = @squared_distance(first)
  to_second = @squared_distance(second)
  if to_first == to_second { :tie } else if to_first < to_second { :first } else { :second }
}

// Returns the straight-line distance, rounded up to a whole nanometre.
pub fn Position.distance(self, other: Position) -> i128 {
  claim are_within(self, other, result) and not are_within(self, other, result - 1)
  claim never panics
  claim terminates
  claim never allocates

  square_root.rounded_up(squares.sum_of_gaps(self, other)).to_i128()
}

// Whether the true distance is at most `range`. Nothing is within a negative range.
pub fn Position.is_within(self, other: Position, range: i128) -> Bool {
  claim result == are_within(self, other, range)
  claim never panics
  claim terminates
  claim never allocates

  range >= 0 and @squared_distance(other) <= i256.product(range, range)
}

// The laws below say what a player would notice. None of their claims is in terms of
// `exact_squared_distance`, so they'd catch a mistake in that too.

// A ship never wins by being listed first.
pub proof fn listing_order_is_ignored(from: Position, a: Position, b: Position) {
  claim (from.nearer(a, b) is :first) == (from.nearer(b, a) is :second)
  claim from.nearer(a, a) is :tie
}

// A ship that's no farther along any axis never loses, and it wins if it's a nanometre nearer along
// one of them.
pub proof fn a_nanometre_decides(from: Position, near: Position, far: Position) {
  require is_as_near(from.x, near.x, far.x)
  require is_as_near(from.y, near.y, far.y)
  require is_as_near(from.z, near.z, far.z)

  spec is_level = is_as_near(from.x, far.x, near.x)
    and is_as_near(from.y, far.y, near.y)
    and is_as_near(from.z, far.z, near.z)

  claim from.nearer(near, far) == if is_level { :tie } else { :first }

  squares_keep_order(from.x - near.x, from.x - far.x)
  squares_keep_order(from.y - near.y, from.y - far.y)
  squares_keep_order(from.z - near.z, from.z - far.z)
}

// Whether one coordinate is at least as near to `from` as another.
pub spec fn is_as_near(from: Int, one: Int, other: Int) -> Bool {
  (one - from).abs() <= (other - from).abs()
}

// A distance is the same both ways, and is only zero between a place and itself.
pub proof fn only_one_place_is_at_no_distance(a: Position, b: Position) {
  claim a.squared_distance(b) == b.squared_distance(a)
  claim a.squared_distance(b).value() >= 0
  claim (a.squared_distance(b) == i256.zero) == (a == b)

  squares_keep_order(0, a.x - b.x)
  squares_keep_order(0, a.y - b.y)
  squares_keep_order(0, a.z - b.z)
}

// A target is within a range exactly when its distance is at most that range, from either end.
pub proof fn range_agrees_with_distance(ship: Position, target: Position, range: i128) {
  claim ship.is_within(target, range) == (ship.distance(target) <= range)
  claim ship.distance(target) == target.distance(ship)
}
