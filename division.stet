// Unsigned long division, with a limb for each digit. It's Knuth's Algorithm D, from The Art of
// Computer Programming, section 4.3.1.
//
// A guess at a limb of the quotient comes from the leading limbs, normalised by a shift that sets
// the divisor's top bit. It's then never too small, and is too large by at most 2. The other limbs
// don't affect the guess, so they aren't shifted, and the remainder needn't be shifted back.
import ./limbs { raised }
import ./u256 { LimbCount, U256 }

part proofs/division

type Shift = Int where 0 <= it < 64

// `leading` is the top limb after normalising.
type Divisor { number: U256, length: LimbCount, shift: Shift, leading: u64 }

// This isn't a claim on the type, since a game's release only proves one of those if the game runs
// code that makes the type. A game that never divides couldn't then rely on a law about distances.
spec fn Divisor.is_normalised(self) -> Bool {
  @length >= 2
    and @leading >= 1 << 63
    and 0 < @number.value() < raised(1, @length)
    and leads(@leading, @number.value() << @shift, @length)
}

// Whether `top` is the number without its lowest `length` - 1 limbs.
spec fn leads(top: Int, number: Int, length: Int) -> Bool {
  raised(top, length - 1) <= number < raised(top + 1, length - 1)
}

// What's left of the dividend's leading limbs after `guess` times the divisor is taken away. `sign`
// is the limb above the divisor's: all ones if the guess is too large, and otherwise 0.
data Attempt { guess: u64, rest: U256, sign: u64 }

// What's left, which is negative if the guess is too large.
spec fn Attempt.left(self) -> Int {
  @rest.value() - if @sign == 0 { 0 } else { 1 << 256 }
}

// The number that an attempt is dividing.
spec fn Divisor.dividend(self, attempt: Attempt) -> Int {
  attempt.guess * @number.value() + attempt.left()
}

// A guess is close if it leaves this much. It isn't too small, it's too large by at most 2, and one
// limb can hold the sign.
spec fn Divisor.is_close(self, left: Int) -> Bool {
  -raised(1, @length) <= left < @number.value() and left >= -2 * @number.value()
}

spec fn Divisor.can_settle(self, attempt: Attempt) -> Bool {
  (attempt.sign == 0 or attempt.sign == (1 << 64) - 1)
    and @is_close(attempt.left())
    and @dividend(attempt) >= 0
}

// Whether these are the quotient and the remainder.
pub spec fn is_division(dividend: Int, divisor: Int, quotient: Int, remainder: Int) -> Bool {
  quotient * divisor + remainder == dividend and 0 <= remainder < divisor
}

// Returns the quotient and the remainder, or none if the divisor is zero.
pub inline fn divide(x: U256, y: U256) -> (U256, U256)? {
  claim (result is none) == (y.value() == 0)
  claim if result is some((quotient, remainder)) {
    is_division(x.value(), y.value(), quotient.value(), remainder.value())
  }

  claim never panics
  claim terminates

  // Each length of divisor gets its own straight code, with a step for each limb of the quotient.
  if y.limb3 != 0 {
    (limb0, remainder) = normalise(y, 4).first_step(x)
    (U256 { limb0 }, remainder)
  } else if y.limb2 != 0 {
    divisor = normalise(y, 3)
    (limb1, left1) = divisor.first_step(U256 { limb0: x.limb1, limb1: x.limb2, limb2: x.limb3 })
    (limb0, remainder) = divisor.next_step(left1.with_lowest(x.limb0))
    (U256 { limb0, limb1 }, remainder)
  } else if y.limb1 != 0 {
    divisor = normalise(y, 2)
    (limb2, left2) = divisor.first_step(U256 { limb0: x.limb2, limb1: x.limb3 })
    (limb1, left1) = divisor.next_step(left2.with_lowest(x.limb1))
    (limb0, remainder) = divisor.next_step(left1.with_lowest(x.limb0))
    (U256 { limb0, limb1, limb2 }, remainder)
  } else if y.limb0 != 0 {
    (quotient, remainder) = divide_short(x, y.limb0, 4)
    (quotient, U256 { limb0: remainder })
  } else {
    none
  }
}

// Divides by one limb, and returns the quotient and the remainder. The caller says how many limbs
// the quotient fits in, since each takes a step.
pub inline fn divide_short(x: U256, divisor: u64, length: LimbCount) -> (U256, u64) {
  require divisor != 0
  proved require x.value() < raised(divisor, length)
  claim is_division(x.value(), divisor, result.0.value(), result.1)
  claim result.0.value() < raised(1, length)

  left4 = if length < 4 { x.limb(length) } else { 0 }
  (limb3, left3) = if length > 3 { left4.div_wide(x.limb3, divisor) } else { (0, left4) }
  (limb2, left2) = if length > 2 { left3.div_wide(x.limb2, divisor) } else { (0, left3) }
  (limb1, left1) = if length > 1 { left2.div_wide(x.limb1, divisor) } else { (0, left2) }
  (limb0, left0) = left1.div_wide(x.limb0, divisor)
  (U256 { limb0, limb1, limb2, limb3 }, left0)
}

inline fn normalise(number: U256, length: LimbCount) -> Divisor {
  require length >= 2
  proved require raised(1, length - 1) <= number.value() < raised(1, length)
  claim result.number == number and result.length == length and result.is_normalised()

  shift = number.limb(length - 1).leading_zeros()
  leading = shifted_limb(number, length - 1, shift)
  proof leading_zeros_normalise(number.limb(length - 1))
  proof shifted_limbs_lead(number, length, shift)
  Divisor { number: number.lowest(length), length, shift, leading }
}

// Returns one limb of the number after a shift to the left.
inline fn shifted_limb(number: U256, at: Int, count: Shift) -> u64 {
  (number.limb(at) <<% count) | top_bits(number.limb(at - 1), count)
}

// This takes two steps, since one shift can't be by 64.
inline fn top_bits(limb: u64, count: Shift) -> u64 { (limb >> 1) >> (63 - count) }

// Divides a number that's no longer than the divisor, and returns the quotient and the remainder.
// The quotient has at most `shift` + 1 bits, and a small guess is seldom wrong.
inline fn Divisor.first_step(self, part: U256) -> (u64, U256) {
  proved require @is_normalised(), part.value() < raised(1, @length)
  claim is_division(part.value(), @number.value(), result.0, result.1.value())

  top = top_bits(part.limb(@length - 1), @shift)
  guess = top.div_wide(shifted_limb(part, @length - 1, @shift), @leading).0
  proof shifted_limbs_lead(part, @length, @shift)
  proof @guess_is_close(part.value(), (top << 64) + shifted_limb(part, @length - 1, @shift), guess)
  @settle(@attempt(part, guess))
}

// Divides the last step's remainder, with another limb brought down after it. This guess is too
// large about as often as not, so its first correction takes no branch.
inline fn Divisor.next_step(self, part: U256) -> (u64, U256) {
  proved require @is_normalised(), @length < 4 and part.value() < @number.value() << 64
  claim is_division(part.value(), @number.value(), result.0, result.1.value())

  top = shifted_limb(part, @length, @shift)
  guess = if top < @leading {
    top.div_wide(shifted_limb(part, @length - 1, @shift), @leading).0
  } else {
    u64.max_value()
  }

  proof @longer_part_leads(part)
  proof @guess_is_close(part.value(), (top << 64) + shifted_limb(part, @length - 1, @shift), guess)
  @settle(@correct(@attempt(part, guess)))
}

inline fn Divisor.attempt(self, part: U256, guess: u64) -> Attempt {
  proved require @is_normalised(), @is_close(part.value() - guess * @number.value())
  claim @can_settle(result) and @dividend(result) == part.value()

  (multiple, multiple_top) = @number.mul_by_limb(guess, @length)
  (rest, borrow) = part.sub(multiple)
  sign = if @length < 4 { rest.limb(@length) } else { 0 -% multiple_top -% u64(borrow) }
  Attempt { guess, rest, sign }
}

// If the guess is too large, this takes 1 from it and adds the divisor back.
inline fn Divisor.correct(self, last: Attempt) -> Attempt {
  proved require @is_normalised(), @can_settle(last)
  claim @can_settle(result) and @dividend(result) == @dividend(last)
  claim if last.sign != 0 { result.guess == last.guess - 1 }

  (rest, carry) = last.rest.add(@number.masked(last.sign))
  sign = if @length < 4 { rest.limb(@length) } else { last.sign +% u64(carry) }
  Attempt { guess: last.guess - u64(last.sign != 0), rest, sign }
}

// Corrects the guess until it's right, and returns it with the remainder.
inline fn Divisor.settle(self, first: Attempt) -> (u64, U256) {
  proved require @is_normalised(), @can_settle(first)
  claim is_division(@dividend(first), @number.value(), result.0, result.1.value())

  var last = first
  while last.sign != 0 {
    // A correction keeps guess * divisor + what's left, which is the number being divided.
    invariant @can_settle(last) and @dividend(last) == @dividend(first)
    decreases last.guess

    last = @correct(last)
  }

  (last.guess, last.rest.lowest(@length))
}
