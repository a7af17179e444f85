import big { Nat }
import ./samples { all_ones, edge_limbs, top_bit }

// Returns all 1,296 numbers whose limbs are each at an edge.
fn edge_patterns() -> List<Limbs> {
  var patterns = List<Limbs>()
  for a in edge_limbs {
    for b in edge_limbs {
      for c in edge_limbs {
        for d in edge_limbs { patterns.push([a, b, c, d]) }
      }
    }
  }

  patterns
}

// These limbs make the worst guesses. There are too many pairs for the bit-by-bit model, so the
// standard library's big numbers multiply each answer back.
test "every pair of numbers with edge limbs divides exactly" {
  set_time_limit(120s)
  patterns = edge_patterns()
  for divisor in patterns {
    if divisor == [0; 4] { continue }
    big_divisor = Nat.from_limbs(divisor)
    for dividend in patterns {
      (quotient, remainder) = divide(dividend, divisor)
      big_remainder = Nat.from_limbs(remainder)
      expect Nat.from_limbs(quotient).mul(big_divisor).add(big_remainder)
        == Nat.from_limbs(dividend)
      expect big_remainder.compare(big_divisor) < 0
    }
  }
}

test "a guess that's too large by 2 is corrected twice" {
  // The top limbs alone suggest 2^64 - 2.
  expect divide_step([0, top_bit - 1], 0, [all_ones, top_bit]) == (all_ones - 3, [all_ones - 3, 4])
}

test "a guess that wouldn't fit in a limb starts from the largest that does" {
  expect divide_step([0, top_bit], 0, [1, top_bit]) == (all_ones, [1, top_bit - 1])
}

test "a divisor of any length is normalised" {
  // (2^256 - 1) / 2^n is the top 256 - n bits, and leaves the low n.
  n = each(0..256)
  var divisor = [u64(0); 4]
  divisor[n / 64] = u64(1) << (n % 64)
  (quotient, remainder) = divide([all_ones; 4], divisor)
  expect Nat.from_limbs(quotient) == Nat.from_limbs([all_ones; 4]).shr(n)
  expect Nat.from_limbs(remainder) == Nat.from_limbs([all_ones; 4]).low_bits(n)
}
