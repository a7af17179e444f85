// Converts unsigned limbs to and from decimal digits, 19 at a time, which is the most that a limb
// can always hold.
import ./division
import ./u256 { U256 }

const group_size = 19
const group_base: u64 = 10_000_000_000_000_000_000

// The largest number of four limbs has 78 digits.
const max_groups = 5

// Appends the number's digits, with no leading zeros.
pub fn write(edit out: Text, number: U256) {
  var groups = [u64(0); max_groups], highest = 0, rest = number
  for i in 0..max_groups {
    highest = i
    (rest, groups[i]) = division.divide_by_limb(rest, group_base)
    if rest == (U256 {}) { break }
  }

  out.add("{groups[highest]}")
  for i in reverse 0..highest { out.add("{groups[i].zero_pad(group_size)}") }
}

// Returns none if the number doesn't fit in four limbs. The caller has to check that there are only
// digits.
pub fn read(digits: [u8]) -> U256? {
  var number = U256 {}
  for group in digits.chunks(group_size) {
    var group_value = u64(0), scale = u64(1)
    for digit in group {
      group_value = group_value * 10 + (digit - '0')
      scale *= 10
    }

    (scaled, spill) = number.mul_by_limb(scale)
    (sum, carry) = scaled.add(U256 { limb0: group_value })
    if spill != 0 or carry { return none }
    number = sum
  }

  number
}
