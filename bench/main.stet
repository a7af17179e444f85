// Times ten million distance comparisons and a million divisions, among the ships of a made-up
// fleet. Each line has totals that depend on every answer.
import nanospace { Position }
import random
import nanospace/i256 { I256 }
import ./fleet

const comparisons = 10_000_000
const divisions = 1_000_000

// Returns how often the first ship was nearer, and how often it was a tie.
fn compare_ships(ships: [Position], edit rng: random.Rng) -> (Int, Int) {
  var wins = 0, ties = 0
  for _ in 0..comparisons {
    from = ships[rng.below(ships.size)]
    nearer = from.nearer(ships[rng.below(ships.size)], ships[rng.below(ships.size)])
    wins += Int(nearer is :first)
    ties += Int(nearer is :tie)
  }

  (wins, ties)
}

// Divides squared distances by numbers of both signs and of every length from one limb to four.
// Returns the total of the quotients and the remainders.
fn divide_distances(ships: [Position], edit rng: random.Rng) -> I256 {
  dividends = ships.map(ship => ship.squared_distance(ships[0]))
  divisors = List.filled_by(ships.size, i => any_divisor(1 + i % 4, edit rng))
  var total = i256.zero
  for _ in 0..divisions {
    answer = dividends[rng.below(dividends.size)].div_rem(divisors[rng.below(divisors.size)])
    total = total.add(answer.quotient).add(answer.remainder)
  }

  total
}

// The top limb has at most 16 bits, so that even four limbs are less than most of the dividends.
fn any_divisor(length: Int, edit rng: random.Rng) -> I256 {
  var limbs = [u64(0); 4]
  for i in 0..length - 1 { limbs[i] = rng.next() }
  limbs[length - 1] = u64(rng.between(1, 0xffff))
  divisor = I256.from_limbs(limbs)
  if rng.chance(0.5) { divisor.neg() } else { divisor }
}

fn main() {
  var rng = random.new(256)
  ships = fleet.scatter(edit rng)

  var start = Clock.monotonic()
  (wins, ties) = compare_ships(ships, edit rng)
  Console.print(
    "{comparisons} comparisons in {Clock.monotonic() - start}: {wins} wins, {ties} ties"
  )

  start = Clock.monotonic()
  total = divide_distances(ships, edit rng)
  Console.print("{divisions} divisions in {Clock.monotonic() - start}: total {total}")
}
