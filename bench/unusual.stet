// Times input that's unlike the game's, to show whether tuning for that has made anything slower.
import nanospace { Position, kilometre, light_year, max_coordinate, origin }
import random
import nanospace/i256 { I256 }
import ./fleet

const samples = 1 << 14
const passes = 200

// Prints the time for one sample, and a total that depends on every answer.
fn timed<T, E>(name: Str, inputs: [T], work: fn(T) -> u64 fails E) fails E {
  start = Clock.monotonic()
  var total = u64(0)
  for _ in 0..passes {
    for input in inputs { total = total *% 3 +% work(input) }
  }

  nanoseconds = (Clock.monotonic() - start).float_seconds() * 1e9 / F64(passes * inputs.size)
  Console.print("{name} in {nanoseconds.to_fixed(1)}ns: total {total}")
}

fn time_decisions(name: Str, trios: [[Position; 3]]) {
  timed(name, trios, trio => u64(Int(trio[0].nearer(trio[1], trio[2]))))
}

fn trios_near(centre: Position, reach: i128, edit rng: random.Rng) -> List<[Position; 3]> {
  List.filled_by(samples, _ => [
    fleet.somewhere_near(centre, reach, edit rng),
    fleet.somewhere_near(centre, reach, edit rng),
    fleet.somewhere_near(centre, reach, edit rng),
  ])
}

fn time_numbers(name: Str, pairs: [(I256, I256)]) {
  timed("division of {name}", pairs, ((a, b)) => {
    answer = a.div_rem(b)
    checksum(answer.quotient) +% checksum(answer.remainder)
  })

  timed("decimal of {name}", pairs, ((a, _)) => checksum(I256.parse("{a}")))
}

fn checksum(n: I256) -> u64 {
  limbs = n.limbs()
  limbs[0] ^ limbs[1] ^ limbs[2] ^ limbs[3]
}

fn main() {
  var rng = random.new(256)
  far_away = Position(2_500_000 * light_year, -light_year, light_year)
  time_decisions("ships around the origin", trios_near(origin, kilometre, edit rng))
  time_decisions("ships at one station", trios_near(far_away, kilometre, edit rng))
  time_decisions("ships in one solar system", trios_near(far_away, light_year / 1000, edit rng))
  everywhere = trios_near(origin, max_coordinate, edit rng)
  time_decisions("ships all over the universe", everywhere)
  time_decisions("exact ties", everywhere.map(trio => [
    origin,
    trio[0],
    Position(trio[0].y, -trio[0].z, trio[0].x),
  ]))

  time_numbers(
    "small numbers",
    List.filled_by(samples, _ => (I256(rng.between(-999, 999)), I256(rng.between(1, 99)))),
  )

  time_numbers(
    "numbers of any length and sign",
    List.filled_by(
      samples,
      _ => (
        fleet.any_divisor(rng.between(1, 4), edit rng),
        fleet.any_divisor(rng.between(1, 4), edit rng),
      ),
    ),
  )
}
