// Times a million each of square roots, distances, range checks, steps and sensor checks. It does
// that among the ships of a made-up fleet, and again on the edges of the universe. Each line has a
// total that depends on every answer.
import nanospace { Position, kilometre, max_coordinate }
import random
import ./fleet

const calls = 1_000_000

// `length` serves as both a range and a step.
data Trip { ship: Position, target: Position, sensor: Position, length: i128 }

// A length is within a nanometre of the distance, or of a half, a quarter or some smaller share of
// it.
fn any_trip(places: [Position], edit rng: random.Rng) -> Trip {
  (ship, target) = (places[rng.below(places.size)], places[rng.below(places.size)])
  share = ship.distance(target) >> rng.below(if rng.chance(0.5) { 3 } else { 128 })
  length = (share + rng.between(-1, 1)).abs()
  Trip { ship, target, sensor: places[rng.below(places.size)], length }
}

// Returns the places whose coordinates are all at or next to an edge, or the origin.
fn edge_places() -> List<Position> {
  edges: List<i128> = [
    -max_coordinate,
    1 - max_coordinate,
    -1,
    0,
    1,
    max_coordinate - 1,
    max_coordinate,
  ]
  var places = List<Position>()
  for x in edges {
    for y in edges {
      for z in edges { places.push(Position(x, y, z)) }
    }
  }

  places
}

fn checksum(n: i128) -> u64 { u64.wrap(n) +% 5 *% u64.wrap(n >> 64) }

fn timed<E>(name: Str, trips: [Trip], work: fn(Trip) -> u64 fails E) fails E {
  start = Clock.monotonic()
  var total = u64(0)
  for call in 0..calls { total = total *% 3 +% work(trips[call % trips.size]) }
  Console.print("{name} in {Clock.monotonic() - start}: total {total}")
}

fn time_calls(region: Str, places: [Position], edit rng: random.Rng) {
  trips = List.filled_by(100_000, _ => any_trip(places, edit rng))
  timed("{region}, roots", trips, trip => {
    limbs = trip.ship.squared_distance(trip.target).sqrt().limbs()
    limbs[0] +% 5 *% limbs[1] +% limbs[2] +% limbs[3]
  })

  timed("{region}, distances", trips, trip => checksum(trip.ship.distance(trip.target)))
  timed("{region}, ranges", trips, trip => u64(trip.ship.is_within(trip.target, trip.length)))
  timed("{region}, steps", trips, trip => {
    next = trip.ship.moved_toward(trip.target, trip.length)
    checksum(next.x) +% 7 *% checksum(next.y) +% 11 *% checksum(next.z)
  })

  timed("{region}, sensors", trips, trip => {
    u64(trip.ship.passes_within(trip.target, trip.sensor, trip.length))
  })
}

fn main() {
  var rng = random.new(256)
  plan = fleet.Plan { stations_per_galaxy: 16, ships_per_station: 32, reach: kilometre }
  time_calls("galaxies", fleet.shuffled(fleet.moor(plan, edit rng), edit rng), edit rng)
  time_calls("edges", edge_places(), edit rng)
}
