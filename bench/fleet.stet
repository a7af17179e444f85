// A made-up fleet, which is the same on every run.
//
// Ships are moored at stations, and stations are scattered through galaxies. So some pairs of ships
// are millions of light years apart, and others are in neighbouring docking bays.
import nanospace { Position, kilometre, light_year }
import random

const galaxies = 8
const stations_per_galaxy = 16
const ships_per_station = 32

pub fn scatter(edit rng: random.Rng) -> List<Position> {
  var ships = List<Position>()
  for _ in 0..galaxies {
    galaxy = somewhere_near(nanospace.origin, 5_000_000 * light_year, edit rng)
    for _ in 0..stations_per_galaxy {
      station = somewhere_near(galaxy, 50_000 * light_year, edit rng)
      for _ in 0..ships_per_station { ships.push(somewhere_near(station, kilometre, edit rng)) }
    }
  }

  rng.shuffle(edit ships)
  ships
}

fn somewhere_near(centre: Position, reach: i128, edit rng: random.Rng) -> Position {
  centre.moved_by(offset(reach, edit rng), offset(reach, edit rng), offset(reach, edit rng))
}

// Returns a number from -reach to reach, which is random down to its last nanometre.
fn offset(reach: i128, edit rng: random.Rng) -> i128 {
  bits = (i128(rng.next() >> 1) << 64) + rng.next()
  bits % (2 * reach + 1) - reach
}
