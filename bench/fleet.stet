// A made-up fleet, which is the same on every run.
//
// Ships are moored at stations, and stations are scattered through galaxies. So some pairs of ships
// are millions of light years apart, and others are in neighbouring docking bays.
import nanospace { Position, light_year }
import random
import nanospace/i256 { I256 }

const galaxies = 8

// A ship is at most `reach` from its station along each axis.
pub data Plan { stations_per_galaxy: Size, ships_per_station: Size, reach: i128 }

// Returns the ships at each station. A galaxy's stations are listed together.
pub fn moor(plan: Plan, edit rng: random.Rng) -> List<List<Position>> {
  var stations = List<List<Position>>()
  for _ in 0..galaxies {
    galaxy = somewhere_near(nanospace.origin, 5_000_000 * light_year, edit rng)
    for _ in 0..plan.stations_per_galaxy {
      station = somewhere_near(galaxy, 50_000 * light_year, edit rng)
      stations.push(
        List.filled_by(plan.ships_per_station, _ => somewhere_near(station, plan.reach, edit rng))
      )
    }
  }

  stations
}

// Returns all the stations' ships, in no order.
pub fn shuffled(stations: [List<Position>], edit rng: random.Rng) -> List<Position> {
  var ships = List<Position>()
  ships.reserve(stations.sum(station => station.size))
  for station in stations { ships.extend(station) }
  rng.shuffle(edit ships)
  ships
}

// Returns a number of either sign with this many limbs. The top limb has at most 16 bits, so that
// even four limbs are less than most squared distances.
pub fn any_divisor(length: Int, edit rng: random.Rng) -> I256 {
  var limbs = [u64(0); 4]
  for i in 0..length - 1 { limbs[i] = rng.next() }
  limbs[length - 1] = u64(rng.between(1, 0xffff))
  divisor = I256.from_limbs(limbs)
  if rng.chance(0.5) { divisor.neg() } else { divisor }
}

pub fn somewhere_near(centre: Position, reach: i128, edit rng: random.Rng) -> Position {
  centre.moved_by(offset(reach, edit rng), offset(reach, edit rng), offset(reach, edit rng))
}

// Returns a number from -reach to reach, which is random down to its last nanometre.
fn offset(reach: i128, edit rng: random.Rng) -> i128 {
  bits = (i128(rng.next() >> 1) << 64) + rng.next()
  bits % (2 * reach + 1) - reach
}
