// Why a step ends where the package's laws say that it does.
import ../nanospace { Position, are_within, exact_squared_distance, short_move }
import ./arithmetic { shares_are_within }

// A step that stops short of its target doesn't go too far.
pub proof fn short_move_is_within(
  ship: Position,
  target: Position,
  next: Position,
  step: Int,
  distance: Int,
) {
  spec (x, y, z) = (target.x - ship.x, target.y - ship.y, target.z - ship.z)

  require 0 <= step < distance, are_within(ship, target, distance)
  require (next.x - ship.x, next.y - ship.y, next.z - ship.z) == short_move(x, y, z, step, distance)

  claim are_within(ship, next, step)

  shares_are_within(x, y, z, step, distance)
}

// The smallest number whose square isn't less than n.
pub spec fn root_rounded_up(n: Int) -> Int {
  opaque

  claim result >= 0 and n <= result * result
  claim result == 0 or (result - 1) * (result - 1) < n

  if n <= 0 { return 0 }
  root = root_rounded_up(n - 1)
  if n <= root * root { root } else { root + 1 }
}

// Only one number is the true distance, rounded up.
pub proof fn distance_is_the_root(a: Position, b: Position, distance: Int) {
  require are_within(a, b, distance), not are_within(a, b, distance - 1)

  claim distance == root_rounded_up(exact_squared_distance(a, b))
}
