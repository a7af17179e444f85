# Notes

## Open questions
- SPEC.md doesn't say how a division with negative numbers rounds. It rounds toward zero, as Stet's
  own `/` does, so a remainder has the dividend's sign.
- SPEC.md doesn't say how far out a ship may be. A coordinate goes up to 2^125 nm either side of the
  origin, about 4.5 trillion light years. That's the largest power of two for which every squared
  distance fits in an I256, so a position is refused when it's made, and a comparison never is.
- SPEC.md doesn't say where the game runs. Rules 6 and 7 are taken to be about native builds. As
  JavaScript the answers are the same, but rule 7's work takes about 28 s.
- SPEC.md doesn't say that positions are saved or printed. A Position has no JSON or text of its own,
  so a game writes its three coordinates, and makes it again from them.

## Rules that must always hold
1. Every answer is the one that slow bit-by-bit arithmetic gives, even when a carry ripples through
   every limb.
2. Quotient times divisor plus remainder gives back the dividend, and the remainder is smaller in
   magnitude than the divisor.
3. Overflow and division by zero are always reported, and an answer that fits is never refused.
4. A number that's written in decimal reads back as the same number.
5. The nearer ship is always the one that's named, even if it's nearer by a nanometre from another
   galaxy. It's a tie only if the distances are exactly equal.
6. Arithmetic and distance comparisons allocate nothing.
7. Ten million distance comparisons and a million divisions take no more than a few seconds.

## Other rules
- Decimal text may have a plus sign and any number of leading zeros, and `-0` is zero. Spaces and
  separators are refused. Text that's both malformed and too long is `NotANumber`.
- In JSON a number has to be in quotes, even a small one.
- The lowest number divided by -1 overflows, but its `rem` is 0.
- A light year is the distance that light covers in 365.25 days.
