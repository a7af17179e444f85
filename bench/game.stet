// Times a game's load on 10,032 ships at 304 stations: 200 million decisions of which ship is
// nearer, 20 million divisions, and two million numbers that are written in decimal and read back.
// Each line has totals that depend on every answer.
import nanospace { Position, light_year, metre }
import random
import nanospace/i256 { I256 }
import ./fleet

const random_decisions = 100_000_000
const scan_decisions = 50_000_000
const divisions = 20_000_000
const round_trips = 2_000_000

fn any_ship(ships: [Position], edit rng: random.Rng) -> read Position {
  ships[rng.below(ships.size)]
}

fn any_squared_distance(ships: [Position], edit rng: random.Rng) -> I256 {
  any_ship(ships, edit rng).squared_distance(any_ship(ships, edit rng))
}

fn decide_at_random(ships: [Position], edit rng: random.Rng) -> Text {
  var wins = 0, ties = 0
  for _ in 0..random_decisions {
    nearer = any_ship(ships, edit rng).nearer(any_ship(ships, edit rng), any_ship(ships, edit rng))
    wins += Int(nearer is :first)
    ties += Int(nearer is :tie)
  }

  "{wins} wins, {ties} ties"
}

// Returns the index of the ship that's nearest to the point.
fn nearest(ships: [Position], point: Position) -> Int {
  var best = 0
  for i in 1..ships.size {
    if point.nearer(ships[i], ships[best]) is :first { best = i }
  }

  best
}

// Half of the points are at a ship, and half are out among the stars.
fn scan_fleet(ships: [Position], edit rng: random.Rng) -> Text {
  var total = 0
  for scan in 0..scan_decisions / (ships.size - 1) {
    reach = if scan % 2 == 0 { 0 } else { 50_000 * light_year }
    total += nearest(ships, fleet.somewhere_near(any_ship(ships, edit rng), reach, edit rng))
  }

  "total {total}"
}

fn scan_stations(stations: [List<Position>], ships: [Position], edit rng: random.Rng) -> Text {
  var total = 0
  for _ in 0..scan_decisions / (stations[0].size - 1) {
    total += nearest(stations[rng.below(stations.size)], any_ship(ships, edit rng))
  }

  "total {total}"
}

fn divide_distances(ships: [Position], edit rng: random.Rng) -> Text {
  divisors = List.filled_by(1024, i => fleet.any_divisor(1 + i % 4, edit rng))
  var total = i256.zero
  for _ in 0..divisions {
    answer = any_squared_distance(ships, edit rng).div_rem(divisors[rng.below(divisors.size)])
    total = total.add(answer.quotient).add(answer.remainder)
  }

  "total {total}"
}

fn write_and_read(ships: [Position], edit rng: random.Rng) -> Text {
  var digits = 0, total = i256.zero
  for _ in 0..round_trips {
    text = "{any_squared_distance(ships, edit rng)}"
    digits += text.size
    total = total.add(I256.parse(text))
  }

  "{digits} digits, total {total}"
}

fn timed<E>(name: Str, work: fn() -> Text fails E) fails E {
  start = Clock.monotonic()
  totals = work()
  Console.print("{name} in {Clock.monotonic() - start}: {totals}")
}

fn main() {
  var rng = random.new(256)

  // 577 m along each axis is just within a kilometre.
  plan = fleet.Plan { stations_per_galaxy: 38, ships_per_station: 33, reach: 577 * metre }
  stations = fleet.moor(plan, edit rng)
  ships = fleet.shuffled(stations, edit rng)

  timed("random decisions", () => decide_at_random(ships, edit rng))
  timed("fleet scans", () => scan_fleet(ships, edit rng))
  timed("station scans", () => scan_stations(stations, ships, edit rng))
  timed("divisions", () => divide_distances(ships, edit rng))
  timed("decimal", () => write_and_read(ships, edit rng))
}
