// Times ten million distance comparisons and a million divisions, among the ships of a made-up
// fleet. Each line has totals that depend on every answer.
import nanospace { Position, kilometre }
import random
import nanospace/i256 { I256 }
import ./fleet

const comparisons = 10_000_000
const divisions = 1_000_000

// Returns how often the first ship was nearer, and how often it was a tie.
fn compare_ships(ships: [Position], edit rng: random.Rng) -> (Int, Int) {
  var wins = 0, ties = 0
  for _ in 0..comparisons {
    from = ships[rng.below(ships.size)]
    nearer = from.nearer(ships[rng.below(ships.size)], ships[rng.below(ships.size)])
    wins += Int(nearer is :first)
    ties += Int(nearer is :tie)
  }

  (wins, ties)
}

// Divides squared distances by numbers of both signs and of every length from one limb to four.
// Returns the total of the quotients and the remainders.
fn divide_distances(ships: [Position], edit rng: random.Rng) -> I256 {
  dividends = ships.map(ship => ship.squared_distance(ships[0]))
  divisors = List.filled_by(ships.size, i => fleet.any_divisor(1 + i % 4, edit rng))
  var total = i256.zero
  for _ in 0..divisions {
    answer = dividends[rng.below(dividends.size)].div_rem(divisors[rng.below(divisors.size)])
    total = total.add(answer.quotient).add(answer.remainder)
  }

  total
}

fn main() {
  var rng = random.new(256)
  plan = fleet.Plan { stations_per_galaxy: 16, ships_per_station: 32, reach: kilometre }
  ships = fleet.shuffled(fleet.moor(plan, edit rng), edit rng)

  var start = Clock.monotonic()
  (wins, ties) = compare_ships(ships, edit rng)
  Console.print(
    "{comparisons} comparisons in {Clock.monotonic() - start}: {wins} wins, {ties} ties"
  )

  start = Clock.monotonic()
  total = divide_distances(ships, edit rng)
  Console.print("{divisions} divisions in {Clock.monotonic() - start}: total {total}")
}
