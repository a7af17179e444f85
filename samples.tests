// Numbers for the tests. Uniformly random limbs almost never carry far or come near a limit, so
// these favor the limbs that do.
import random
import ./i256 { I256 }

pub const all_ones = u64.max_value()
pub const top_bit = u64(1) << 63
pub const edge_limbs = [0, 1, top_bit - 1, top_bit, all_ones - 1, all_ones]

// Returns a number of either sign and any length.
pub fn any_number(edit rng: random.Rng) -> I256 {
  var limbs = [u64(0); 4]
  for i in 0..rng.between(1, 4) {
    limbs[i] = match rng.below(4) {
      0 => rng.next()
      1 => rng.next() >> rng.below(64)
      else => edge_limbs[rng.below(edge_limbs.size)]
    }
  }

  if rng.chance(0.5) {
    for edit limb in limbs { limb = ~limb }
  }

  I256.from_limbs(limbs)
}

// Returns the numbers at and next to each limb's boundary, of both signs, and the range's ends.
pub fn edge_numbers() -> List<I256> {
  patterns: List<[u64; 4]> = [
    [0, 0, 0, 0],
    [1, 0, 0, 0],
    [all_ones, 0, 0, 0],
    [0, 1, 0, 0],
    [all_ones, top_bit - 1, 0, 0],
    [0, top_bit, 0, 0],
    [all_ones, all_ones, 0, 0],
    [0, 0, 1, 0],
    [all_ones, all_ones, all_ones, 0],
    [0, 0, 0, 1],
    [all_ones - 1, all_ones, all_ones, top_bit - 1],
    [all_ones, all_ones, all_ones, top_bit - 1],
  ]

  patterns.flat_map(limbs => [
    I256.from_limbs(limbs),
    I256.from_limbs([~limbs[0], ~limbs[1], ~limbs[2], ~limbs[3]]),
  ])
}
