// Why a step that stops short of its target doesn't go too far.
import ../nanospace { Position, are_within, short_move }
import ./arithmetic { shares_are_within }

pub proof fn short_move_is_within(
  ship: Position,
  target: Position,
  next: Position,
  step: Int,
  distance: Int,
) {
  spec (x, y, z) = (target.x - ship.x, target.y - ship.y, target.z - ship.z)

  require 0 <= step < distance, are_within(ship, target, distance)
  require (next.x - ship.x, next.y - ship.y, next.z - ship.z) == short_move(x, y, z, step, distance)

  claim are_within(ship, next, step)

  shares_are_within(x, y, z, step, distance)
}
