# Reviews

## 2027-01-06, at ad03c5d
No bug was found.

### What was tried
All but the last of these went through programs that import the package.
- About 3.7 million answers were compared with Python's integers and fractions, across optimized,
  development, release and JavaScript builds. None differed. They covered:
  - Arithmetic, ordering and roots, with limbs at their limits, products at the edge of overflow,
    dividends built from a known quotient, and numbers next to a square.
  - Exact and near ties, the edges of cells and of the universe, ranges and steps next to the
    distance, and sensors at the smallest range that sees a leg and at a nanometre less.
  - Positions in every unit, as text and in a ship's JSON, both intact and with a character changed,
    added or lost, including spaces, signs and digits from outside ASCII.
- Saves that are cut short, doubled, nested or escaped, or have a field twice. Positions in an
  optional, a set and a map's keys, where one place written in two units is refused as a repeat.
- Coordinates of 100 million digits, commas or points. The time grows in proportion, to 2 s at most.
- A released game that says `must not panic`, `must terminate` and `claim never allocates`, flights
  of up to three million ticks, and README.md's four examples.
- The demo and the four timed benchmarks, whose totals take about as long as README.md says.

### For the owner to decide
Each of these follows the rules as they're written, but could hurt a user.
1. **Thousands separators can load as the wrong place, with no warning.** `(2,500,000 ly)` loads as
   `(2, 500, 0)`, in nanometres, and `(1,500 km, 0)` as `(1, 500000000000000, 0)`. It only happens if
   coordinates are left out too. The ticket's case 2 needs a comma with no space to be accepted.
2. **A length between two nanometres is refused,** which is NOTES.md's open question. Figures pasted
   from a table or a script run into it. With `3.261563777167 ly` (a parsec) or
   `0.30000000000000004 km` as x, the failure is "the text isn't a position", though the form is
   right, and nothing says that fewer digits would load.
3. **A scenario file doesn't say why a position was refused.** In a ship's JSON, `(5 mile, 0, 0)`,
   `(5000000000000 ly, 0, 0)` and `(0.0000000015 m, 0, 0)` all give `"at": isn't valid`. The ticket's
   two messages only come from `Position.parse`.
4. **A flight can take an extra tick,** as README.md warns, and that happens at a game's sizes too.
   `(1 km, 2 km, 2 km)` is exactly 3 km from the origin, but three steps of 1 km stop 3 nm short. A
   game that gives a ship just enough fuel for its `distance` would strand it.
