#!/bin/sh
# Saves and loads a game's own records through an optimized build of a program that imports the
# package.
set -e

package=$PWD
folder=$(mktemp -d)
trap 'rm -r "$folder"' EXIT

cd "$folder"
stet new . tool empty
stet add "$package" game/nanospace

cat > src/main.stet <<'END'
import game/nanospace { Position, light_year, metre }
import json { Json }

data Ship is Json { name: Text, at: Position }

// The ships are shared among eight galaxies, on both sides of the origin.
fn ship(number: Int) -> Ship {
  centre = (number % 8 - 4) * 2_500_000 * light_year
  galaxy = Position(centre, -centre, centre / 3)
  Ship { name: "Ship {number}", at: galaxy.moved_by(number * light_year, -number * metre, number) }
}

fn main() {
  heron = Ship { name: "Heron", at: Position(1, -2, 0) }
  save = json.encode(heron)
  Console.print("{save} {json.decode<Ship>(save) == heron}")

  fleet = List.filled_by(10_000, ship)
  loaded = json.decode<List<Ship>>(json.encode(fleet))
  Console.print("{loaded.size} {loaded == fleet}")

  for at in [`"(42535295865117307932921825928971026433, 0, 0)"`, `"(1, -2)"`, `[1,-2,0]`, `null`] {
    damaged = save.replace(`"(1, -2, 0)"`, at)
    if json.try_decode<Ship>(damaged) is none { Console.print("refused {at}") }
  }
}
END

stet build -o game
./game > output
diff - output <<END
{"name":"Heron","at":"(1, -2, 0)"} true
10000 true
refused "(42535295865117307932921825928971026433, 0, 0)"
refused "(1, -2)"
refused [1,-2,0]
refused null
END
