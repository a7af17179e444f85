import big { Nat }
import random
import ./shifting_division { Limbs }
import ./samples { all_ones, any_number, edge_limbs, top_bit }
import ./u256 { of_limbs, to_limbs }

fn divide_limbs(dividend: Limbs, divisor: Limbs) -> (Limbs, Limbs) {
  (quotient, remainder) = divide(of_limbs(dividend), of_limbs(divisor)) else panic("no answer")
  (to_limbs(quotient), to_limbs(remainder))
}

// Brings `digit` down after `partial`, and returns one limb of the quotient and what's left.
fn divide_step(partial: [u64; 2], digit: u64, divisor: [u64; 2]) -> (u64, [u64; 2]) {
  normal = normalise(of_limbs([divisor[0], divisor[1], 0, 0]), 2)
  (quotient, left) = normal.next_step(of_limbs([digit, partial[0], partial[1], 0]))
  (quotient, [left.limb0, left.limb1])
}

// Returns all 1,296 numbers whose limbs are each at an edge.
fn edge_patterns() -> List<Limbs> {
  var patterns = List<Limbs>()
  for a in edge_limbs {
    for b in edge_limbs {
      for c in edge_limbs {
        for d in edge_limbs { patterns.push([a, b, c, d]) }
      }
    }
  }

  patterns
}

// These limbs make the worst guesses. There are too many pairs for the bit-by-bit model, so the
// standard library's big numbers multiply each answer back.
test "every pair of numbers with edge limbs divides exactly" {
  set_time_limit(120s)
  patterns = edge_patterns()
  for divisor in patterns {
    if divisor == [0; 4] { continue }
    big_divisor = Nat.from_limbs(divisor)
    for dividend in patterns {
      (quotient, remainder) = divide_limbs(dividend, divisor)
      big_remainder = Nat.from_limbs(remainder)
      expect Nat.from_limbs(quotient).mul(big_divisor).add(big_remainder)
        == Nat.from_limbs(dividend)
      expect big_remainder.compare(big_divisor) < 0
    }
  }
}

test "a guess that's too large by 2 is corrected twice" {
  // The top limbs alone suggest 2^64 - 2.
  expect divide_step([0, top_bit - 1], 0, [all_ones, top_bit]) == (all_ones - 3, [all_ones - 3, 4])
}

test "a guess that wouldn't fit in a limb starts from the largest that does" {
  expect divide_step([0, top_bit], 0, [1, top_bit]) == (all_ones, [1, top_bit - 1])
}

test "a divisor of any length is normalised" {
  // (2^256 - 1) / 2^n is the top 256 - n bits, and leaves the low n.
  n = each(0..256)
  var divisor = [u64(0); 4]
  divisor[n / 64] = u64(1) << (n % 64)
  (quotient, remainder) = divide_limbs([all_ones; 4], divisor)
  expect Nat.from_limbs(quotient) == Nat.from_limbs([all_ones; 4]).shr(n)
  expect Nat.from_limbs(remainder) == Nat.from_limbs([all_ones; 4]).low_bits(n)
}

test "numbers of any length get the shifting division's answers" (seed: u64) {
  var rng = random.new(seed)
  for _ in 0..500 {
    (dividend, divisor) = (any_number(edit rng).limbs(), any_number(edit rng).limbs())
    if divisor == [0; 4] { continue }
    expect divide_limbs(dividend, divisor) == shifting_division.divide(dividend, divisor)
  }
}

// Edge limbs only make the worst guesses once they're normalised, so here they're shifted down
// first.
test "edge limbs get the shifting division's answers at every shift" (seed: u64) {
  var rng = random.new(seed)
  for shift in 0..64 {
    for length in 1..=4 {
      var x = [u64(0); 4], y = [u64(0); 4]
      for i in 0..4 { x[i] = edge_limbs[rng.below(edge_limbs.size)] }
      for i in 0..length { y[i] = edge_limbs[rng.below(edge_limbs.size)] }
      y[length - 1] |= top_bit
      (x, y) = (shifting_division.shift_right(x, shift), shifting_division.shift_right(y, shift))
      expect divide_limbs(x, y) == shifting_division.divide(x, y)
    }
  }
}
