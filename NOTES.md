# Notes

## Open questions
None.

## Rules that must always hold
1. Every answer is the one that slow bit-by-bit arithmetic gives, even when a carry ripples through
   every limb.
2. Quotient times divisor plus remainder gives back the dividend, and the remainder is smaller in
   magnitude than the divisor.
3. Overflow and division by zero are always reported, and an answer that fits is never refused.
4. A number that's written in decimal reads back as the same number.
5. The nearer ship is always the one that's named, even if it's nearer by a nanometre from another
   galaxy. It's a tie only if the distances are exactly equal.
6. In a native build, arithmetic, distance comparisons and reading a number's or a position's text
   allocate nothing.
7. In a native build, ten million distance comparisons and a million divisions take no more than a
   few seconds. JavaScript only has to give the same answers.
8. Every position reads back from its text, and from its JSON, as exactly the same position.
9. A damaged or hand-edited save gives the position that it spells, or is refused. It never gives one
   outside the universe, or one that was wrapped or clamped to fit.

## Other rules
- Decimal text may have a plus sign and any number of leading zeros, and `-0` is zero. Spaces and
  separators are refused. Text that's both malformed and too long is `NotANumber`.
- In JSON a number has to be in quotes, even a small one.
- Division rounds toward zero, so a remainder has the dividend's sign.
- The lowest number divided by -1 overflows, but its `rem` is 0.
- A light year is the distance that light covers in 365.25 days.
- A coordinate goes up to 2^125 nm either side of the origin.
- A position's text is `(x, y, z)`, in nanometres, and its JSON is that text in quotes. When it's read,
  each coordinate is decimal text as above, and the space after a comma may be left out.
- Any other text is `NotAPosition`, even if it also has a coordinate that's out of range. Text of the
  right form with such a coordinate is `Overflow`, however many digits it has.
