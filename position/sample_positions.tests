// Positions for the tests: a few fixed places, and random ones at every scale.
import random
import ../nanospace { Position, light_year, max_coordinate }

pub const far_station = Position(1_500_000 * light_year, 2_000_000 * light_year, 0)
pub const low_corner = Position(-max_coordinate, -max_coordinate, -max_coordinate)
pub const high_corner = Position(max_coordinate, max_coordinate, max_coordinate)

// The distance between those two corners.
pub const diagonal: i128 = 147346587106715120692043727842883538659

fn any_i128(edit rng: random.Rng) -> i128 { (i128(Int.wrap(rng.next())) << 64) + rng.next() }

// Returns a coordinate of either sign and any length, up to 2^124.
pub fn any_coordinate(edit rng: random.Rng) -> i128 { any_i128(edit rng) >> rng.between(3, 127) }

pub fn any_position(edit rng: random.Rng) -> Position {
  Position(any_coordinate(edit rng), any_coordinate(edit rng), any_coordinate(edit rng))
}

// Returns a position that's at most 2^bits away along each axis.
pub fn jostled(p: Position, bits: Int, edit rng: random.Rng) -> Position {
  Position(jostle(p.x, bits, edit rng), jostle(p.y, bits, edit rng), jostle(p.z, bits, edit rng))
}

fn jostle(n: i128, bits: Int, edit rng: random.Rng) -> i128 {
  (n + (any_i128(edit rng) >> (127 - bits))).clamp(-max_coordinate, max_coordinate)
}

pub fn any_landmark(edit rng: random.Rng) -> Position {
  Position(cell_end(edit rng), cell_end(edit rng), cell_end(edit rng))
}

// Returns a coordinate at one end of a cell, and near the origin or an edge of the universe.
fn cell_end(edit rng: random.Rng) -> i128 {
  cell = rng.between(-1, 1) * (1 << 61) + rng.between(-3, 3)
  place = if rng.chance(0.5) { u64.max_value() } else { 0 }
  ((i128(cell) << 64) + place).clamp(-max_coordinate, max_coordinate)
}
