# nanospace
A Stet package that places a game's ships to the nanometre, across galaxies, and says exactly which of two is nearer. It's built on a signed 256-bit integer of four 64-bit limbs, which you can also use by itself.

## Getting started
Add it to your program with `stet add PATH/TO/THIS/FOLDER game/nanospace`.

```stet
import game/nanospace { Position, light_year }
import game/nanospace/i256 { I256 }

fn main() {
  earth = nanospace.origin
  heron = Position(2_500_000 * light_year, 0, 0)
  petrel = heron.moved_by(0, 1, 0)  // This is one nanometre to the side.
  Console.print("{earth.nearer(heron, petrel)}")  // first
  Console.print("{earth.squared_distance(petrel).sub(earth.squared_distance(heron))}")  // 1

  answer = I256.parse("-1000000000000000000000000000000000000000001").div_rem(I256(1000))
  Console.print("{answer.remainder}")  // -1

  _ = i256.max_value.add(i256.one) catch e { Console.print("{e}") }  // the number is out of range
}
```

demo/main.stet is a longer example.

    stet build demo/main.stet -o tmp/demo && tmp/demo

## Positions
Coordinates are i128s, in nanometres, and `metre`, `kilometre` and `light_year` are constants. Each coordinate can go as far as `max_coordinate`, about 4.5 trillion light years, either side of `origin`.

| Call | What it returns | It fails with |
|-|-|-|
| `Position(x, y, z)` | A position, with the fields `x`, `y` and `z` | `Overflow` |
| `p.moved_by(dx, dy, dz)` | Another position | `Overflow` |
| `p.squared_distance(q)` | An I256, in square nanometres | |
| `p.nearer(a, b)` | `:first`, `:second` or `:tie` | |

## Integers
An I256 runs from -2^255 to 2^255 - 1, in two's complement. Compare them with `==` and `<`, and print one with `"{n}"`. In JSON it's a decimal string. The i256 module has the constants `zero`, `one`, `min_value` and `max_value`, and the three failures below. Nothing wraps around, and a failure passes up to your caller unless you catch it.

| Call | What it returns | It fails with |
|-|-|-|
| `I256(n)` | The same number as any of Stet's integers | |
| `a.to_i128()` | The same number as an i128 | `Overflow` |
| `I256.from_limbs(limbs)`, `a.limbs()` | The number from or as four u64s, with the lowest first | |
| `I256.parse(text)` | The number that an optional sign and decimal digits spell | `NotANumber`, `Overflow` |
| `a.is_negative()` | Whether it's below zero | |
| `a.add(b)`, `a.sub(b)`, `a.mul(b)`, `a.neg()`, `a.abs()` | The exact answer | `Overflow` |
| `i256.product(m, n)` | The product of two i128s, as an I256 | |
| `a.mul_wide(b)` | The 512-bit product, as `high` and `low` halves | |
| `a.div_rem(b)` | The `quotient`, rounded toward zero, and the `remainder`, which has a's sign | `DivisionByZero`, `Overflow` |
| `a.div(b)` | Just the quotient | `DivisionByZero`, `Overflow` |
| `a.rem(b)` | Just the remainder | `DivisionByZero` |

## Speed
bench/game.stet times a made-up fleet of 10,032 ships, at 304 stations in eight galaxies. On one core of a 2.3 GHz Xeon it takes about 3.6 s, and 1.2 MB. A position is 48 bytes, and the times include picking the ships.

| Work | Time |
|-|-|
| 100 million decisions among ships picked at random | 1.3 s |
| 50 million in scans of the whole fleet | 0.46 s |
| 50 million in scans of one distant station | 0.45 s |
| 20 million squared distances, divided and added up | 1.1 s |
| 2 million squared distances, written in decimal and read back | 0.34 s |

`nearer` first estimates the difference between the two squared distances, and only trusts the estimate if it's larger than its greatest possible error (estimate.stet). Otherwise it works both out in full, which takes 15 to 25 ns. That happens for near ties, and when the point is within some tens of thousands of light years of both ships, or within a few hundred if they're at one station.

bench/main.stet times ten million comparisons and a million divisions, which take about 0.15 s, and bench/unusual.stet times ties, close ships and small numbers.

    stet build bench/game.stet -o tmp/game && tmp/game

## What's proved, and what's only tested
These are proved for every input:
- Addition, subtraction, negation, `abs` and conversion to and from i128 give the exact answer if it fits, and fail if it doesn't.
- `==` and `<` compare I256s by their values.
- A division fails with `DivisionByZero` exactly when the divisor is zero. `div` and `div_rem` fail with `Overflow` exactly when the quotient doesn't fit.
- A position is made or moved exactly as asked, and is refused just when it would be out of range.
- Arithmetic, parsing and distance comparisons allocate nothing. Printing a number does allocate its text.
- Adding, subtracting, multiplying, and making or moving a position never panic.

These are only tested, against arithmetic that works one bit at a time (bit_model.tests) and the package's plain code from before it was tuned (plain*.tests), on generated numbers and on edge cases:
- The values of products, and when `mul` overflows.
- The values of quotients and remainders. Quotient times divisor plus remainder gives back the dividend, and the remainder is smaller in magnitude than the divisor.
- Decimal conversion, in both directions.
- Squared distances, and which ship is nearer. That includes the bound on the estimate's error.

Division, decimal conversion and distances keep a few checks at run time, which only a bug in the package could trip, and which would then panic. test/full_size.sh checks bench/main.stet's totals, and that it finishes in five seconds. test/game_load.sh checks the game's totals.
