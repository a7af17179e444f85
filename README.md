# nanospace
This is a Stet package for a space game whose world spans galaxies, where floating point can't tell one docking bay from the next. It places ships to the nanometre, says exactly which of two is nearer, measures distances, and flies ships past sensors. It's built on a signed 256-bit integer of four 64-bit limbs, which you can also use by itself.

Its arithmetic and its decisions are proved to be exact, and an answer that doesn't fit is reported as a failure. The sections after the first example say just what's proved and what's only tested.

## Getting started
Make a project, and add the package to it.

    stet new game tool empty
    cd game
    stet add PATH/TO/THIS/FOLDER game/nanospace

Put this in src/main.stet. It asks which of two ships in another galaxy is nearer to Earth, when one is a nanometre to the side of the other.

```stet
import game/nanospace { Position, light_year }

fn main() {
  earth = nanospace.origin
  heron = Position(2_500_000 * light_year, 0, 0)
  petrel = heron.moved_by(0, 1, 0)

  Console.print("The nearer ship is the {earth.nearer(heron, petrel)}.")
  lead = earth.squared_distance(petrel).sub(earth.squared_distance(heron))
  Console.print("Their squared distances differ by {lead} square nanometre.")
}
```

Then `stet run` prints this.

```text
The nearer ship is the first.
Their squared distances differ by 1 square nanometre.
```

There's a longer example in demo/main.stet, which you can run from the package's folder.

    stet build demo/main.stet -o tmp/demo && tmp/demo

## What's proved
Everything in this section is proved for every input. The later sections describe each call.

### Distances, flight and sensors
- A position is made or moved exactly as asked, and is refused just when it would be out of range. The range is at least four trillion light years either side of `origin`, which is at zero.
- `squared_distance` is exact. `nearer` names the nearer ship, and says `:tie` just when the distances are equal. The order in which the ships are listed never decides it, and a ship that's a nanometre nearer along one axis, and no farther along the others, always wins.
- `distance` is the true distance rounded up, and `is_within` is exact. A target is within a range exactly when its distance is at most that range, and exactly when a step of that length lands on it.
- `moved_toward` gives the position that's described under [Flying](#flying), and fails exactly when the step is negative. A ship never moves farther than its step, and never passes its target along any axis. Until it's there, any step above zero brings it strictly nearer by the true distance, and repeating that step gets it there.
- `passes_within` is true exactly when some point of the leg is within range, even one between whole nanometres. It gives the same answer whichever way the leg is flown.

### Reading and saving positions
- `"{p}"` is a position's three coordinates, in the form `(1, -2, 0)`. Every position reads back from its text, and from its JSON, as the same position.
- `Position.parse` returns exactly the position that its text spells, in any units and with any number of digits. Nothing is wrapped, clamped or rounded.
- `Position.parse` fails in just three cases, and the first that applies decides the failure. Text of the wrong form is `NotAPosition`. A coordinate that's out of range, even by less than a nanometre, is `Overflow`. A coordinate between two nanometres is `NotAPosition`.
- A JSON string gives the same position as `Position.parse` would, and is refused just when that would fail. No JSON gives a position outside the universe.
- Text with no units is read in nanometres. Texts that spell the same lengths give the same position, whichever units they use, or are both refused.

### Integers
- `add`, `sub`, `mul`, `neg`, `abs` and conversion to and from i128 give the exact answer if it fits, and fail if it doesn't. `product` and `mul_wide` are always exact.
- `==` and `<` compare I256s by their values, and `limbs` and `from_limbs` are in two's complement.
- `div_rem`, `div` and `rem` give the exact quotient, rounded toward zero, and its remainder. Quotient times divisor plus remainder gives back the dividend, and the remainder is smaller in magnitude than the divisor.
- A division fails with `DivisionByZero` exactly when the divisor is zero. `div` and `div_rem` fail with `Overflow` exactly when the quotient doesn't fit.
- `sqrt` gives the largest whole number whose square isn't more than its input, and fails exactly when that's negative.
- `I256.parse` returns the number that its text spells. It fails with `NotANumber` exactly when the text isn't an optional sign and digits, and with `Overflow` exactly when the text spells a number that doesn't fit.
- `"{n}"` is a number's decimal digits with no leading zeros, after a minus sign if it's negative. It reads back as the same number, and so does its JSON.

### Panics and memory
None of the calls in the tables below panics, and nor does writing a number or a position. Division, roots, measuring, range checks, steps, printing and parsing always finish. A build still keeps a few checks at run time, which no input can trip. `stet add` counts those, but your program can call the package and still say `must not panic` and `must terminate`. Your game's own arithmetic isn't covered, as [Numbers from players](#numbers-from-players) explains.

The compiler also checks that arithmetic, roots, parsing, measuring and comparing distances, range checks and steps allocate nothing. It doesn't check that for JavaScript, and to have it checked in your own build, put `claim never allocates` on your function. Printing a number or a position does allocate its text.

The proofs are about the source. They rely on the compiler and on the standard library's own claims, and they assume that memory doesn't run out.

## What's only tested
- The proofs about JSON are for a single number or position, so saving and loading a whole ship or fleet is only tested. The tests go up to 10,000 ships, and to lengths of ten million digits and more.
- The proofs about units take `metre`, `kilometre` and `light_year` as given. Tests check that those are the right lengths, and how many digits after a point each unit always allows.
- Tests check that a number's or a position's JSON is its text in quotes, that other kinds of JSON are refused, and which JSON strings are refused for a number.
- The wording of the failures is only tested.
- Speed is only tested, and so are the answers of optimized builds. The tests check every benchmark's totals, but only the times of bench/main.stet and bench/flight.stet.
- It's only tested that a game which relies on a law can be released, whether or not it trusts the published package.

As a second opinion on the proofs, tests also compare the answers with arithmetic that works one bit at a time, and with other simple models, on generated numbers and on edge cases.

## Positions
Coordinates are i128s, in nanometres, and `metre`, `kilometre` and `light_year` are constants. Each coordinate can go as far as `max_coordinate`, about 4.5 trillion light years, either side of `origin`.

| Call | What it returns | It fails with |
|-|-|-|
| `Position(x, y, z)` | A position, with the fields `x`, `y` and `z` | `Overflow` |
| `Position.parse(text)` | The position that text such as `(1, -2, 0)` or `(4.2 ly, 1.5 km, 0)` spells | `NotAPosition`, `Overflow` |
| `p.moved_by(dx, dy, dz)` | Another position | `Overflow` |
| `p.squared_distance(q)` | An I256, in square nanometres | |
| `p.nearer(a, b)` | `:first`, `:second` or `:tie` | |
| `p.distance(q)` | The straight-line distance, rounded up to a whole nanometre | |
| `p.is_within(q, range)` | Whether the true distance, with no rounding, is at most `range` | |
| `p.moved_toward(target, step)` | The position after one step, with each coordinate's change rounded toward zero | `NegativeNumber` |
| `p.passes_within(end, sensor, range)` | Whether any point of the straight leg from p to `end` is within `range` of the sensor, with no rounding | |

Distances, ranges and steps are i128s in nanometres too. A range includes its boundary, and nothing is within a negative one.

## Flying
This ship flies to a station in another galaxy. A sensor with a range of a kilometre sees it go by, though it's never near the sensor at the end of a tick.

```stet
import game/nanospace { Position, kilometre, light_year }

fn main() {
  station = Position(1_500_000 * light_year, 2_000_000 * light_year, 0)
  sensor = Position(750_000 * light_year, 1_000_000 * light_year, kilometre)

  var ship = nanospace.origin
  while ship != station {
    next = ship.moved_toward(station, 1_000_000 * light_year)
    is_seen = ship.passes_within(next, sensor, kilometre)
    ship = next
    Console.print("{ship.distance(station) / light_year} light years to go, seen: {is_seen}")
  }
}
```

    1500000 light years to go, seen: false
    500000 light years to go, seen: true
    0 light years to go, seen: false

A step of at least `p.distance(target)` lands exactly on the target, and a negative one fails, even at the target. Any other step changes each coordinate by its gap to the target, times the step, divided by that distance, and rounded toward zero. If the step is above zero and all three changes come to zero, the ship moves one nanometre along the axis with the widest gap. On a tie, x comes before y, and y before z.

A move can fall a few nanometres short of its step, so a flight's steps may add up to more than its distance. (10, -10, 5) is 15 from the origin, but takes five steps of 4. Fly until the ship is at its target, as above, and don't work out the number of ticks beforehand.

For `passes_within`, both ends of the leg count, and so do points between whole nanometres. The line beyond either end doesn't. A leg that starts and ends at one place is just that place.

## Saving and loading
`"{p}"` is a position's coordinates in nanometres, such as `(1, -2, 0)`. Its JSON is that text in quotes, so your own records and lists can hold positions.

```stet
import game/nanospace { Position }
import json { Json }

data Ship is Json { name: Text, at: Position }

fn main() {
  heron = Ship { name: "Heron", at: Position(1, -2, 0) }
  save = json.encode(heron)
  Console.print(save)  // {"name":"Heron","at":"(1, -2, 0)"}

  loaded = json.decode<Ship>(save)
  Console.print("{loaded.name} is at {loaded.at}")  // Heron is at (1, -2, 0)
}
```

`Position.parse` allows a plus sign, leading zeros and `-0`, and the space after a comma may be left out. A coordinate may also have a unit, as below. No other space is allowed, and nothing may come before or after the brackets. Text of any other form fails with `NotAPosition`, even if it's out of range too. Text of the right form fails with `Overflow` if a coordinate is beyond `max_coordinate`. A JSON string is read in the same way, and `json.decode` fails with its own `json.Error` for those texts and for all other JSON. Every string that's refused as a position gives this one reason, after its path:

    "at": must be a position such as (4.2 ly, 1.5 km, 20 m), within the universe and no finer than a nanometre

For a map's key, `json` puts "its name" before that. JSON of another kind has its usual reason, such as `"at": must be a string`.

## Writing a position in units
When a position is read, from its text or from JSON, each coordinate may end in `m`, `km` or `ly`, for a `metre`, a `kilometre` or a `light_year`. One with no unit is in nanometres. Positions are always printed and saved in nanometres, and `I256.parse` takes no unit.

```stet
import game/nanospace { Position }

fn main() {
  station = Position.parse("(2500000 ly, 1.5 km, 0)")
  Console.print("{station}")  // (23651826181452000000000000000000, 1500000000000, 0)
}
```

- A unit is in lower case, and comes after one space or none.
- A coordinate with a unit may have a decimal point, with one or more digits on each side. One without a unit may not. There are no exponents or separators.
- A comma always ends a coordinate, so don't use one between thousands. That isn't always refused: `(2,500,000 ly)` has three coordinates, and loads as `(2, 500, 0)`, in nanometres. Write `(2500000 ly, 0, 0)`.
- A sign applies to the whole coordinate, so `-0.5 km` is 500 m below zero.
- Nothing is rounded. A length that falls between two nanometres, such as `0.0000000015 m`, fails with `NotAPosition`, or with `Overflow` if the position is also beyond the universe. Up to 9 digits after the point always give whole nanometres in `m`, 12 in `km` and 11 in `ly`, and more are read if they do too.

## Numbers from players
Lengths are plain i128s, so your game's own sums and products of them stop it beyond about 18 trillion light years, with an overflow that can't be caught. `Position(n * light_year, 0, 0)` fails with `Overflow` if n is 5 trillion, but stops the game if it's 20 trillion.

So only multiply by `light_year` directly if you know that the number is small enough. If it comes from a player, do that arithmetic on I256s, which fail instead. This is safe whatever is typed.

```stet
import game/nanospace { Position, light_year }
import game/nanospace/i256 { I256 }

fn along_x(light_years: I256) -> Position {
  Position(light_years.mul(I256(light_year)).to_i128(), 0, 0)
}

fn main() {
  for typed in Env.args() {
    answer = "{along_x(I256.parse("{typed}"))}" catch e { "{e}" }
    Console.print(answer)
  }
}
```

Given `1`, it prints `(9460730472580800000000000, 0, 0)`. Given `5000000000000` or `20000000000000`, it prints `the number is out of range`, and carries on. If you already have the number as an integer, pass `I256(n)`.

## Integers
An I256 runs from -2^255 to 2^255 - 1, in two's complement. Compare them with `==` and `<`, and print one with `"{n}"`. Its text may have a plus sign, leading zeros or `-0`, but no spaces or separators. In JSON it's that text in quotes, even if it's small. The i256 module has the constants `zero`, `one`, `min_value` and `max_value`, and the four failures below. Nothing wraps around, and a failure passes up to your caller unless you catch it.

```stet
import game/nanospace/i256 { I256 }

fn main() {
  answer = I256.parse("-1000000000000000000000000000000000000000001").div_rem(I256(1000))
  Console.print("{answer.remainder}")  // -1

  _ = i256.max_value.add(i256.one) catch e { Console.print("{e}") }  // the number is out of range
}
```

| Call | What it returns | It fails with |
|-|-|-|
| `I256(n)` | The same number as any of Stet's integers | |
| `a.to_i128()` | The same number as an i128 | `Overflow` |
| `I256.from_limbs(limbs)`, `a.limbs()` | The number from or as four u64s, with the lowest first | |
| `I256.parse(text)` | The number that an optional sign and decimal digits spell | `NotANumber`, `Overflow` |
| `a.is_negative()` | Whether it's below zero | |
| `a.add(b)`, `a.sub(b)`, `a.mul(b)`, `a.neg()`, `a.abs()` | The exact answer | `Overflow` |
| `i256.product(m, n)` | The product of two i128s, as an I256 | |
| `a.mul_wide(b)` | The 512-bit product, as `high` and `low` halves | |
| `a.div_rem(b)` | The `quotient`, rounded toward zero, and the `remainder`, which has a's sign | `DivisionByZero`, `Overflow` |
| `a.div(b)` | Just the quotient | `DivisionByZero`, `Overflow` |
| `a.rem(b)` | Just the remainder | `DivisionByZero` |
| `a.sqrt()` | The square root, rounded down, as an I256 | `NegativeNumber` |

## Relying on the laws
The public laws are the `pub proof fn`s of the nanospace and i256 modules. They're in i256.stet, and in the parts of nanospace in position/. Your game can cite any of them in its own proofs.

```stet
import game/nanospace { Position, kilometre }

fn tick(ship: Position, target: Position) -> Position {
  claim if succeeds { ship.is_within(result, kilometre) }

  proof nanospace.no_move_exceeds_its_step(ship, target, kilometre)
  ship.moved_toward(target, kilometre)
}
```

Your game's first `stet prove` or release proves again the claims that it rests on, which can take half a minute. If you trust the published package, it assumes them instead. No law is left out of that promise, even those about text and JSON.

## Speed
These times are for native builds, on one core of a 2.3 GHz Xeon. bench/game.stet times a made-up fleet of 10,032 ships, at 304 stations in eight galaxies. It takes about 3.6 s, and 1.2 MB. A position is 48 bytes, and the times include picking the ships.

    stet build bench/game.stet -o tmp/game && tmp/game

| Work | Time |
|-|-|
| 100 million decisions among ships picked at random | 1.3 s |
| 50 million in scans of the whole fleet | 0.46 s |
| 50 million in scans of one distant station | 0.45 s |
| 20 million squared distances, divided and added up | 1.1 s |
| 2 million squared distances, written in decimal and read back | 0.34 s |

bench/main.stet times ten million comparisons and a million divisions, which take about 0.15 s, and bench/unusual.stet times ties, close ships and small numbers.

bench/flight.stet times a million calls each of `sqrt`, `distance`, `is_within`, `moved_toward` and `passes_within` among eight galaxies, which take about 1.5 s in all, and then does the same on the edges of the universe. `is_within` takes no root, so it's about eight times as fast as comparing a `distance`.

Built as JavaScript, the package gives the same answers, but bench/main.stet takes about 28 s.

### When `nearer` is slower
A decision takes 15 to 25 ns in these cases:
- The ships are nearly tied.
- The point is within some tens of thousands of light years of both ships.
- The point is in another galaxy, and the ships are less than about a hundred light years apart.

The last two don't apply if the ships are in one cell of a grid whose side is 18 million km, and the point is more than a few hundred light years away. A station is usually in one cell, though one with a coordinate of 0 is on a boundary.

## Working on the package
Run these from the package's folder. The first two check the proofs and the tests. The last two take a few minutes, and release a game for each public law, first from the source and then from a published copy.

    stet prove --thorough
    stet test --thorough --scripts
    slow/every_law.sh
    slow/publish.sh

AGENTS.md says where each thing is, and NOTES.md has the rules that must always hold.
