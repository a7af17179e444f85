# Notes

## Open questions
None.

## Rules that must always hold
1. Every answer is the one that slow bit-by-bit arithmetic gives, even when a carry ripples through
   every limb.
2. Quotient times divisor plus remainder gives back the dividend, and the remainder is smaller in
   magnitude than the divisor.
3. Overflow and division by zero are always reported, and an answer that fits is never refused.
4. A number that's written in decimal reads back as the same number.
5. The nearer ship is always the one that's named, even if it's nearer by a nanometre from another
   galaxy. It's a tie only if the distances are exactly equal.
6. In a native build, arithmetic, square roots, measuring and comparing distances, range checks,
   flying and reading a number's or a position's text allocate nothing.
7. In a native build, ten million distance comparisons and a million divisions take no more than a
   few seconds. So do a million each of square roots, distances, range checks, steps and sensor
   checks, among several galaxies. JavaScript only has to give the same answers.
8. Every position reads back from its text, and from its JSON, as exactly the same position.
9. A damaged or hand-edited save gives the position that it spells, or is refused. It never gives one
   outside the universe, or one that was wrapped, clamped or rounded to fit.
10. A ship never moves farther than its step, and never passes its target along any axis. Until it's
    there, any step above zero brings it strictly nearer, so it always arrives. That's by the true
    distance, and the rounded one may stay the same for a step.
11. A target is within a range exactly when its distance is at most that range, and exactly when a
    step of that length lands on it.
12. A sensor never misses a leg that comes within its range, and never reports one that doesn't,
    however small the margin and whichever way the leg is flown.
13. A game that forbids panics and endless loops can make every call.
14. Every text and save that loaded before there were units loads as the same position.
15. A length gives the same coordinate in whichever unit it's written.
16. A game can rely on any public law in its own proofs, and be released. The public laws are the
    `pub proof fn`s of the modules that a game can import, nanospace and i256.
17. Every text and save keeps loading as the same position, or keeps being refused.
18. A game that trusts the published package may assume its claims. Only a law about text or JSON
    may be left out of that promise, with its reason, and it stays proved for the package itself.

## Other rules
- Decimal text may have a plus sign and any number of leading zeros, and `-0` is zero. Spaces and
  separators are refused. Text that's both malformed and too long is `NotANumber`.
- In JSON a number has to be in quotes, even a small one.
- Division rounds toward zero, so a remainder has the dividend's sign.
- The lowest number divided by -1 overflows, but its `rem` is 0.
- A light year is the distance that light covers in 365.25 days.
- A coordinate goes up to 2^125 nm either side of the origin.
- A position's text is `(x, y, z)`, in nanometres, and its JSON is that text in quotes. When it's read,
  each coordinate is decimal text as above, and the space after a comma may be left out.
- A coordinate that's read may end in `m`, `km` or `ly`, after one space or none. Only then may it
  have a point, with one or more digits on each side. Its sign applies to the whole of it.
- Any other text is `NotAPosition`, even if it also has a coordinate that's out of range. Text of the
  right form with such a coordinate is `Overflow`, however many digits it has, and even if it's out
  by less than a nanometre.
- Any number of digits may follow a point, so long as the length is a whole number of nanometres.
  Otherwise it's `NotAPosition`, or `Overflow` if the position is also beyond the universe.
- A sensor judges the legs that are really flown, which a step's rounding can take slightly off the
  straight route.
