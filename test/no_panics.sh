#!/bin/sh
# Releases a game that makes every public call, and says `must not panic` and `must terminate`. An
# importer proves those for itself, so it can fail even though the package's own claims are proved.
. test/helpers.sh

new_game every_call <<'END'
must not panic
must terminate

import game/nanospace { Position }
import game/nanospace/i256 { I256 }

fn add(a: I256, b: I256) -> Text { "{a.add(b)} {a.sub(b)} {a.neg()} {a.abs()} {a.is_negative()}" }

fn multiply(a: I256, b: I256) -> Text { "{a.mul(b)} {a.mul_wide(b).high}" }

fn divide(a: I256, b: I256) -> Text { "{a.div(b)} {a.rem(b)} {a.div_rem(b).quotient}" }

fn root(a: I256) -> Text { "{a.sqrt()}" catch e { "{e}" } }

fn widen(m: i128, n: i128) -> Text { "{I256.new(m)} {i256.product(m, n)}" }

fn convert(a: I256, text: Str) -> Text {
  "{I256.from_limbs(a.limbs()).text()} {I256.parse(text)} {I256.read(text) == a}"
}

fn measure(a: Position, b: Position, range: i128) -> Text {
  "{a.squared_distance(b)} {a.distance(b)} {a.is_within(b, range)}"
}

fn decide(from: Position, a: Position, b: Position) -> Text { "{from.nearer(a, b)}" }

fn fly(ship: Position, target: Position, step: i128) -> Text {
  "{ship.moved_toward(target, step)}" catch e { "{e}" }
}

fn sense(start: Position, end: Position, sensor: Position, range: i128) -> Text {
  "{start.passes_within(end, sensor, range)}"
}

fn show(p: Position) -> Text { "{p} {Position.read(p.text()) == p}" }

fn load(text: Str) -> Text { "{Position.parse(text)}" catch e { "{e}" } }

// The numbers come from outside, so the proofs have to cover any input.
fn main() {
  args = Env.args().map(arg => "{arg}")
  [a, b] = args.map(arg => I256.parse(arg)) else return
  (m, n) = (a.to_i128(), b.to_i128())
  from = Position.new(m, n, m)

  Console.print(add(a, b))
  Console.print(multiply(a, b))
  Console.print(divide(a, b))
  Console.print("{root(a)}, {root(b)}")
  Console.print(widen(m, n))
  for arg in args { Console.print(convert(a, arg)) }
  Console.print(measure(from, from.moved_by(n, m, n), n))
  Console.print(decide(from, Position.new(n, m, n), Position.new(m, m, n)))
  for step in [m, n] { Console.print(fly(from, Position.new(n, m, n), step)) }
  Console.print(sense(from, Position.new(n, n, n), Position.new(0, 0, 0), n))
  Console.print(show(from))
  for arg in args { Console.print("{load(arg)}, {load("(0,{arg},+1)")}") }
}
END

# A function that's added to a public module has to be called above.
for name in $(public_calls); do
  grep -qF ".$name(" src/main.stet || { echo "the game doesn't call $name"; exit 1; }
done

stet release
expect_output out/main -7 2 <<END
-5 -9 7 7 true
-14 -1
-3 -1 -3
the number is negative, 1
-7 -14
-7 -7 true
-7 2 false
57 8 false
second
the number is negative
(-6, 1, -6)
true
(-7, 2, -7) true
the text isn't a position, (0, -7, 1)
the text isn't a position, (0, 2, 1)
END
