// Unsigned square roots, by Newton's method.
import ./division
import ./u256 { U256 }

// Returns the largest number whose square isn't more than n.
pub fn rounded_down(n: U256) -> U256 {
  claim result.value() * result.value() <= n.value() and is_high_enough(result.value(), n.value())
  claim result.value() <= 1 << 128
  claim never panics
  claim terminates

  // The guesses fall toward the root, and each has about twice as many correct bits as the last.
  var guess = first_guess(n)
  loop {
    invariant is_high_enough(guess.value(), n.value()) and guess.value() <= 1 << 128
    decreases guess.value()

    (quotient, _remainder) = division.divide(n, guess) else return guess  // The root of 0 is 0.

    // This is why it's right to stop here, and safe to go on otherwise.
    proof newton_step(n.value(), guess.value(), quotient.value(), _remainder.value())
    if not quotient.is_below(guess) { return guess }
    guess = guess.add(quotient).0.shifted_right(1)
  }
}

// Returns the smallest number whose square isn't less than n.
pub fn rounded_up(n: U256) -> U256 {
  claim n.value() <= result.value() * result.value()
  claim result.value() == 0 or (result.value() - 1) * (result.value() - 1) < n.value()

  one = U256 { limb0: 1 }
  if n.is_below(one) { n } else { rounded_down(n.sub(one).0).add(one).0 }
}

// Whether a guess is at least n's root, when that's rounded down.
pub spec fn is_high_enough(guess: Int, n: Int) -> Bool { n < (guess + 1) * (guess + 1) }

// Returns the lowest power of two that's above the root. Each limb adds 32 bits to a root.
fn first_guess(n: U256) -> U256 {
  claim n.value() < result.value() * result.value() and result.value() <= 1 << 128

  if n.limb3 != 0 {
    U256 { limb1: 1 << 32 }.mul_by_limb(power_above_root(n.limb3)).0
  } else if n.limb2 != 0 {
    U256 { limb1: power_above_root(n.limb2) }
  } else if n.limb1 != 0 {
    U256 { limb0: 1 << 32 }.mul_by_limb(power_above_root(n.limb1)).0
  } else {
    U256 { limb0: power_above_root(n.limb0) }
  }
}

fn power_above_root(limb: u64) -> u64 {
  claim limb < result * result and result <= 1 << 32

  u64(1) << ((65 - limb.leading_zeros()) / 2)
}

// A guess that's at most its quotient isn't too high, and the mean of the two is never too low.
proof fn newton_step(n: Int, guess: Int, quotient: Int, remainder: Int) {
  require division.is_division(n, guess, quotient, remainder), quotient >= 0

  claim if guess <= quotient { guess * guess <= n }
  claim is_high_enough((guess + quotient) / 2, n)
}
