# Notes

## Rules that must always hold
1. Every answer is the one that slow bit-by-bit arithmetic gives, even when a carry ripples through
   every limb.
2. Quotient times divisor plus remainder gives back the dividend, and the remainder is smaller in
   magnitude than the divisor.
3. Overflow and division by zero are always reported, and an answer that fits is never refused.
4. Every number and every position reads back from its text, and from its JSON, as exactly itself.
5. A text or a save, even a damaged or hand-edited one, gives the position that it spells or is
   refused. A length gives the same coordinate in whichever unit it's written. No position is
   outside the universe, or is wrapped, clamped or rounded to fit.
6. The nearer ship is always the one that's named, even if it's nearer by a nanometre from another
   galaxy. It's a tie only if the distances are exactly equal.
7. A target is within a range exactly when its distance is at most that range, and exactly when a
   step of that length lands on it.
8. A ship never moves farther than its step, and never passes its target along any axis. Until it's
   there, any step above zero brings it strictly nearer, so it always arrives. That's by the true
   distance, and the rounded one may stay the same for a step.
9. A sensor never misses a leg that comes within its range, and never reports one that doesn't,
   however small the margin and whichever way the leg is flown.
10. In a native build, arithmetic, square roots, measuring and comparing distances, range checks,
    flying and reading a number's or a position's text allocate nothing.
11. In a native build, ten million distance comparisons and a million divisions take no more than a
    few seconds. So do a million each of square roots, distances, range checks, steps and sensor
    checks, among several galaxies. JavaScript only has to give the same answers.
12. A game that forbids panics and endless loops can make every call.
13. A game can rely on any public law in its own proofs, and be released. The public laws are the
    `pub proof fn`s of the modules that a game can import, nanospace and i256. If the game trusts
    the published package, it may assume the package's claims. Only a law about text or JSON may be
    left out of that promise, with its reason, and it stays proved for the package itself.

## Other rules
- The lowest number divided by -1 overflows, but its `rem` is 0.
- A light year is the distance that light covers in 365.25 days.
- A coordinate goes up to exactly 2^125 nm either side of the origin.
- A sensor judges the legs that are really flown, which a step's rounding can take slightly off the
  straight route.
