// A model that checks decimal_digits.stet. It goes digit by digit in groups of 19, which is the
// most that a limb can always hold, where the package converts eight digits at once.
import ./limbs
import ./shifting_division { Limbs }

const group_size = 19
const group_base: u64 = 10_000_000_000_000_000_000

// The largest number of four limbs has 78 digits.
const max_groups = 5

// Appends the number's digits, with no leading zeros.
pub fn write(edit out: Text, number: Limbs) {
  var groups = [u64(0); max_groups], highest = 0, rest = number
  for i in 0..max_groups {
    highest = i
    (rest, groups[i]) = shifting_division.divide_by_limb(rest, group_base)
    if rest == [0; 4] { break }
  }

  out.add("{groups[highest]}")
  for i in reverse 0..highest { out.add("{groups[i].zero_pad(group_size)}") }
}

// Returns none if the number doesn't fit in four limbs. The caller has to check that there are only
// digits.
pub fn read(digits: [u8]) -> Limbs? {
  var number = [u64(0); 4]
  for group in digits.chunks(group_size) {
    var group_value = u64(0), scale = u64(1)
    for digit in group {
      group_value = group_value * 10 + (digit - '0')
      scale *= 10
    }

    (scaled, spill) = shifting_division.mul_by_limb(number, scale)
    (sum, carry) = limbs.add(scaled, [group_value, 0, 0, 0])
    if spill != 0 or carry { return none }
    number = sum
  }

  number
}
