# Reviews

## 2027-01-06, at ad03c5d
No bug was found.

### What was tried
All but the last of these went through programs that import the package.
- About 3.7 million answers were compared with Python's integers and fractions, across optimized,
  development, release and JavaScript builds. None differed. They covered:
  - Arithmetic, ordering and roots, with limbs at their limits, products at the edge of overflow,
    dividends built from a known quotient, and numbers next to a square.
  - Exact and near ties, the edges of cells and of the universe, ranges and steps next to the
    distance, and sensors at the smallest range that sees a leg and at a nanometre less.
  - Positions in every unit, as text and in a ship's JSON, both intact and with a character changed,
    added or lost, including spaces, signs and digits from outside ASCII.
- Saves that are cut short, doubled, nested or escaped, or have a field twice. Positions in an
  optional, a set and a map's keys, where one place written in two units is refused as a repeat.
- Coordinates of 100 million digits, commas or points. The time grows in proportion, to 2 s at most.
- A released game that says `must not panic`, `must terminate` and `claim never allocates`, flights
  of up to three million ticks, and README.md's four examples.
- The demo and the four timed benchmarks, whose totals take about as long as README.md says.

### For the owner to decide
Each of these follows the rules as they're written, but could hurt a user.
1. **Thousands separators can load as the wrong place, with no warning.** `(2,500,000 ly)` loads as
   `(2, 500, 0)`, in nanometres, and `(1,500 km, 0)` as `(1, 500000000000000, 0)`. It only happens if
   coordinates are left out too. The ticket's case 2 needs a comma with no space to be accepted.
2. **A length between two nanometres is refused,** which is NOTES.md's open question. Figures pasted
   from a table or a script run into it. With `3.261563777167 ly` (a parsec) or
   `0.30000000000000004 km` as x, the failure is "the text isn't a position", though the form is
   right, and nothing says that fewer digits would load.
3. **A scenario file doesn't say why a position was refused.** In a ship's JSON, `(5 mile, 0, 0)`,
   `(5000000000000 ly, 0, 0)` and `(0.0000000015 m, 0, 0)` all give `"at": isn't valid`. The ticket's
   two messages only come from `Position.parse`.
4. **A flight can take an extra tick,** as README.md warns, and that happens at a game's sizes too.
   `(1 km, 2 km, 2 km)` is exactly 3 km from the origin, but three steps of 1 km stop 3 nm short. A
   game that gives a ship just enough fuel for its `distance` would strand it.

## 2027-01-06, a second review, at d9450c6
No wrong answer was found. There's one minor bug, which stops a game's release and doesn't affect
a running game.

### Bug: a game that relies on "a ship never moves farther than its step" can't be released
**Input.** In a new project, run `stet add PATH/TO/THIS/FOLDER game/nanospace`, put this in
src/main.stet, and run `stet release`.

```stet
import game/nanospace { Position, kilometre }

fn tick(ship: Position, target: Position) -> Position {
  claim if succeeds { ship.is_within(result, kilometre) }

  proof nanospace.no_move_exceeds_its_step(ship, target, kilometre)
  ship.moved_toward(target, kilometre)
}

fn main() {
  for arg in Env.args() { Console.print("{tick(nanospace.origin, Position.parse("{arg}"))}") }
}
```

**The right answer.** It's released. The game's claim is just the package's public law, which
README.md calls proved.

**What happened.** `release: FAILED: the claim at deps/game.nanospace/nanospace.stet:490 isn't
proved.` That's the law itself. `stet prove --fresh --thorough` stops there too, and so does a release
after `stet prove deps`, though that passes. Without the `proof` line, `stet prove` doesn't prove the
game's claim. The package's own release passes, and games could use the ten other laws that were tried.

### What was tried
This review looked at ways of using the package that the first one didn't.
- 300,000 cases of arithmetic, units, steps and sensors were compared with Python's integers and
  fractions in each of these builds: plain, a Wasm library, WASI, a Python library called from eight
  threads, `--min`, `--debug`, `--no-avx512` and profile-guided. So were 30,000 under valgrind, and
  2,000 as constants that are worked out at build time. None differed.
- Builds for 64-bit Arm and RISC-V Linux compile, but weren't run. Mac and Windows weren't tried.
- Five fleets of 200,000 ships, including ones that are all in one place, tied in groups, or differ
  only in their high bits. Sorting them by `squared_distance`, by `nearer` and by an I256, and using
  heaps and sets, agreed with Python. They read back from CSV and from Stet's binary format, and a
  parallel loop flew them as a plain one does. No fleet took as much as 2 s.
- A ship's binary save, cut short at every byte and with every change to one byte. None panicked or
  left the universe, and every save that was cut short was refused.
- Building a position with braces, writing its fields, and calling the package's private arithmetic
  from a game. The compiler refuses each.
- Games with their own proofs: that they pick the nearer ship, that a flight loop ends at its target,
  that a whole ship reads back from JSON, and that loading JSON can't panic.
- Releasing and publishing the package, and bench/main.stet as WASI (0.6 s) and JavaScript (24 s).

### For the owner to decide
Each of these follows the rules as they're written. The four above are still open.

5. **A ship's speed can decide whether a sensor sees a route that only touches its range.** Each leg
   is judged exactly, but a step's rounding takes the ship slightly off the straight route. In
   README.md's example under "Flying", a step of `1_000_000 * light_year + 2` is never seen, though
   `passes_within` is true of the whole route. From the origin to `(2 km, 4 km, 0)`, a sensor at
   `(1 km, 2 km, 1 km)` with a range of 1 km sees steps of 1 m, but not of 100 m or 1 km. With a
   nanometre more range, it sees all three.
6. **A game's own arithmetic on lengths panics, where the package's would fail.** They're plain i128s.
   With n at 20 trillion, `Position(n * light_year, 0, 0)` stops the program in spite of a `catch`,
   and so does adding the distance between opposite corners of the universe to itself. That could
   matter if a player types n. `Position.parse` is the safe way to read one.
7. **`stet publish` passes, but with 17 `not-assumed` warnings,** all on laws about text and JSON. It
   says that programs that trust the package will then have to prove every claim that they rely on.
