#!/bin/sh
# Releases and runs games whose own claims rest on the package's laws. A game proves those again,
# without the package's saved proofs, so it can fail even though the package's release passes.
. test/helpers.sh

new_game tick <<'END'
import game/nanospace { Position, kilometre }

fn tick(ship: Position, target: Position) -> Position {
  claim if succeeds { ship.is_within(result, kilometre) }

  proof nanospace.no_move_exceeds_its_step(ship, target, kilometre)
  ship.moved_toward(target, kilometre)
}

fn main() {
  for arg in Env.args() { Console.print("{tick(nanospace.origin, Position.parse("{arg}"))}") }
}
END
stet release
expect_output out/main '(3 km, 0, 0)' <<END
(1000000000000, 0, 0)
END

new_game agree <<'END'
import game/nanospace { Position }

fn agree(a: Str, b: Str) -> Bool {
  claim if a == "(1 km, 0, 0)" and b == "(1000 m, 0, 0)" { result }

  proof if a == "(1 km, 0, 0)" and b == "(1000 m, 0, 0)" { nanospace.units_make_no_difference(a, b) }
  Position.read(a) == Position.read(b)
}

fn main() { for a in Env.args() { for b in Env.args() { Console.print("{agree("{a}", "{b}")}") } } }
END
stet release
expect_output out/main '(1 km, 0, 0)' '(1000 m, 0, 0)' <<END
true
true
true
true
END

new_game load <<'END'
import game/nanospace { Position, light_year }

fn load(text: Str, x: Int) -> Position? {
  spec is_x = 0 <= x <= 1000 and text.bytes
    == "(" + signed_decimal(x) + " ly, " + signed_decimal(0) + " km, " + signed_decimal(0) + " m)"

  claim if is_x { result is some(p) and p.x == x * light_year }

  proof if is_x { nanospace.units_are_the_constants(text, x, 0, 0) }
  Position.read(text)
}

fn main() {
  for arg in Env.args() { Console.print("{load("{arg}", Env.args().size) is none}") }
}
END
stet release
expect_output out/main '(1 ly, 0 km, 0 m)' <<END
false
END

# This game's claim speaks of a distance, though its code never works one out.
new_game dock <<'END'
import game/nanospace { Position, kilometre }

fn can_dock(ship: Position, station: Position) -> Bool {
  claim result == (station.distance(ship) <= kilometre)

  proof nanospace.range_agrees_with_distance(ship, station, kilometre)
  ship.is_within(station, kilometre)
}

fn main() {
  for arg in Env.args() { Console.print("{can_dock(Position.parse("{arg}"), nanospace.origin)}") }
}
END
stet release
expect_output out/main '(1 km, 0, 0)' '(1 km, 1, 0)' <<END
true
false
END

# `after_ticks` never fails, but this game would be refused if that stopped listing its failure.
new_game arrive <<'END'
import game/nanospace { Position, after_ticks }

pub proof fn arrives(ship: Position, target: Position, step: i128) {
  require step > 0

  spec ticks = target.squared_distance(ship).value()

  claim (after_ticks(ship, target, step, ticks) catch _ { ship }) == target

  nanospace.every_flight_arrives(ship, target, step, ticks)
}

fn main() {}
END
stet release
