#!/bin/sh
# Saves and loads a game's own records, and loads some that are written in units, through an
# optimized build of a program that imports the package.
. test/helpers.sh

new_game fleet <<'END'
import game/nanospace { Position, kilometre, light_year, metre }
import json { Json }

data Ship is Json { name: Text, at: Position }

// The ships are shared among eight galaxies, on both sides of the origin.
fn ship(number: Int) -> Ship {
  centre = (number % 8 - 4) * 2_500_000 * light_year
  galaxy = Position(centre, -centre, centre / 3)
  Ship { name: "Ship {number}", at: galaxy.moved_by(number * light_year, -number * metre, number) }
}

fn load_scenario() {
  written = List.filled_by(10_000, n => Ship { name: "{n}", at: station(n) })
  lines = List.filled_by(10_000, n => `{"name":"` + "{n}" + `","at":"` + station_text(n) + `"}`)
  Console.print("scenario {json.decode<List<Ship>>("[{lines.join(",")}]") == written}")
}

fn station_text(n: Int) -> Text { "({n * 250}.25 ly, -{n}.5km, 0.{n.zero_pad(9)} m)" }

fn station(n: Int) -> Position {
  Position(n * 250 * light_year + light_year / 4, -n * kilometre - 500 * metre, n)
    catch _ { panic("a station is within the universe") }
}

// There's no limit on the digits, so reading them has to take time in proportion to them.
fn load_long_lengths() {
  (zeros, nines) = ("0".repeat(10_000_000), "9".repeat(10_000_000))
  for x in ["-{zeros}1.5{zeros} km", "0.{zeros}1 m", "0.{nines} ly", "{nines}.{nines} ly"] {
    text = "({x}, 0, 0)"
    answer = "{Position.parse(text)}" catch e { "{e}" }
    Console.print("{answer}, loads: {json.try_decode<Position>(json.encode(text)) is not none}")
  }
}

fn main() {
  heron = Ship { name: "Heron", at: Position(1, -2, 0) }
  save = json.encode(heron)
  Console.print("{save} {json.decode<Ship>(save) == heron}")

  fleet = List.filled_by(10_000, ship)
  loaded = json.decode<List<Ship>>(json.encode(fleet))
  Console.print("{loaded.size} {loaded == fleet}")

  for at in [`"(42535295865117307932921825928971026433, 0, 0)"`, `"(1, -2)"`, `[1,-2,0]`, `null`] {
    damaged = save.replace(`"(1, -2, 0)"`, at)
    if json.try_decode<Ship>(damaged) is none { Console.print("refused {at}") }
  }

  load_scenario()
  load_long_lengths()
}
END

stet build -o game
expect_output ./game <<END
{"name":"Heron","at":"(1, -2, 0)"} true
10000 true
refused "(42535295865117307932921825928971026433, 0, 0)"
refused "(1, -2)"
refused [1,-2,0]
refused null
scenario true
(-1500000000000, 0, 0), loads: true
the text isn't a position, loads: false
the text isn't a position, loads: false
the number is out of range, loads: false
END
