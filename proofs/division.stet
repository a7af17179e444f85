// Why a guess from the leading limbs is close to a limb of the quotient.
part of division

proof fn leading_zeros_normalise(limb: u64) {
  require limb != 0

  spec shift = limb.leading_zeros()

  claim shift < 64 and top_bits(limb, shift) == 0 and limb <<% shift >= 1 << 63
}

// A shift loses nothing but the limb's top bits, and leaves room for those of the limb below.
proof fn limb_shift_is_exact(limb: u64, below: u64, shift: Shift) {
  claim (limb <<% shift) + (top_bits(limb, shift) << 64) == limb << shift
  claim (limb <<% shift) + (1 << shift) <= 1 << 64
  claim (limb <<% shift) | top_bits(below, shift) == (limb <<% shift) + top_bits(below, shift)
  claim top_bits(limb, shift) < 1 << shift
}

// The two limbs that `first_step` divides are the top of the whole number after its shift.
proof fn shifted_limbs_lead(number: U256, length: LimbCount, shift: Shift) {
  require length >= 2, number.value() < raised(1, length)

  spec top = top_bits(number.limb(length - 1), shift)

  claim leads(
    (top << 64) + shifted_limb(number, length - 1, shift),
    number.value() << shift,
    length,
  )
  claim top < 1 << 63

  limb_shift_is_exact(number.limb0, 0, shift)
  limb_shift_is_exact(number.limb1, number.limb0, shift)
  limb_shift_is_exact(number.limb2, number.limb1, shift)
  limb_shift_is_exact(number.limb3, number.limb2, shift)
  cases length
}

// So are those of `next_step`, whose number is a limb longer but too small to be shifted out of it.
proof fn Divisor.longer_part_leads(self, part: U256) {
  require @is_normalised(), @length < 4, part.value() < @number.value() << 64

  spec top = shifted_limb(part, @length, @shift)

  claim leads(
    (top << 64) + shifted_limb(part, @length - 1, @shift),
    part.value() << @shift,
    @length,
  )

  mul_monotonic(part.value(), @number.value() << 64, 1 << @shift)
  limb_shift_is_exact(part.limb0, 0, @shift)
  limb_shift_is_exact(part.limb1, part.limb0, @shift)
  limb_shift_is_exact(part.limb2, part.limb1, @shift)
  limb_shift_is_exact(part.limb3, part.limb2, @shift)
  cases @length
}

// The guess is the leading limbs' quotient, or else a smaller one that's known not to be too small.
proof fn Divisor.guess_is_close(self, part: Int, top: Int, guess: u64) {
  require @is_normalised(), part >= 0, leads(top, part << @shift, @length)
  require guess * @leading <= top
  require top < (guess + 1) * @leading or part < (guess + 1) * @number.value()

  claim @is_close(part - guess * @number.value())

  guess_bounds(part, @number.value(), top, @leading, guess, 1 << @shift, raised(1, @length - 1))
}

// These are Knuth's Theorems A and B. `scale` is the power of two that normalises the divisor, and
// `unit` is what 1 is worth in its top limb.
proof fn guess_bounds(
  part: Int,
  divisor: Int,
  top: Int,
  leading: Int,
  guess: Int,
  scale: Int,
  unit: Int,
) {
  require scale >= 1, unit >= 1, 0 <= guess < 1 << 64, leading >= 1 << 63
  require top * unit <= part * scale < (top + 1) * unit
  require leading * unit <= divisor * scale < (leading + 1) * unit
  require guess * leading <= top

  spec excess = guess * divisor - part

  claim if top < (guess + 1) * leading { part < (guess + 1) * divisor } by {
    mul_monotonic(top + 1, (guess + 1) * leading, unit)
  }

  claim excess <= unit << 64 and excess <= 2 * divisor by { prove excess * scale <= unit << 64 }
}

// Dividing two numbers' magnitudes gives the magnitudes of their quotient and remainder.
pub proof fn signs_follow(a: Int, b: Int, quotient: Int, remainder: Int) {
  require is_division(a.abs(), b.abs(), quotient, remainder), quotient >= 0

  claim a / b == if (a < 0) == (b < 0) { quotient } else { -quotient }
  claim a % b == if a < 0 { -remainder } else { remainder }
  claim quotient <= a.abs() and (b.abs() == 1 or 2 * quotient <= a.abs())
}
