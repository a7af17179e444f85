// Compares the package's answers with those of the standard library's big integers, and prints each
// one that differs. test/edges.sh runs an optimized build of it.
import big { Integer }
import nanospace/i256 { DivisionByZero, I256, Overflow }

const edge_limbs: List<u64> = [0, 1, (1 << 63) - 1, 1 << 63, ~0]

// Returns the number's digits if it fits in 256 bits.
fn digits_or_overflow(exact: Integer) -> Text {
  limit = Integer.from_int(1).shl(255)
  if exact.compare(limit) < 0 and exact.compare(limit.neg()) >= 0 { "{exact}" } else { "overflow" }
}

// Reads limbs in two's complement, with the lowest first.
fn of_limbs(limbs: [u64]) -> Integer {
  var number = Integer.from_int(Int.wrap(limbs[limbs.size - 1]))
  for limb in reverse limbs[..limbs.size - 1] {
    number = number.shl(64).add(Integer.from_i128(limb))
  }

  number
}

fn compare(name: Str, expected: Str, operation: fn() -> I256 fails Overflow | DivisionByZero) {
  actual = "{operation()}" catch e {
    match e {
      Overflow(_) => "overflow"
      DivisionByZero(_) => "division by zero"
    }
  }

  if actual != expected { Console.print("{name}: {actual}, and not {expected}") }
}

fn compare_alone(a: I256) {
  x = of_limbs(a.limbs())
  compare("neg {x}", digits_or_overflow(x.neg()), () => a.neg())
  compare("abs {x}", digits_or_overflow(x.abs()), () => a.abs())
  compare(
    "to_i128 {x}",
    if x.to_i128() is none { "overflow" } else { "{x}" },
    () => I256(a.to_i128()),
  )
}

fn compare_pair(a: I256, b: I256) {
  (x, y) = (of_limbs(a.limbs()), of_limbs(b.limbs()))
  pair = "{x} {y}"
  compare("add {pair}", digits_or_overflow(x.add(y)), () => a.add(b))
  compare("sub {pair}", digits_or_overflow(x.sub(y)), () => a.sub(b))
  compare("mul {pair}", digits_or_overflow(x.mul(y)), () => a.mul(b))

  exact = x.div_rem_truncated(y)
  quotient = exact.map(it => digits_or_overflow(it.quotient)) else "division by zero"
  remainder = exact.map(it => "{it.remainder}") else "division by zero"
  compare("div {pair}", quotient, () => a.div(b))
  compare("rem {pair}", remainder, () => a.rem(b))

  wide = a.mul_wide(b)
  if of_limbs(wide.low[..] + wide.high.limbs()[..]) != x.mul(y) { Console.print("mul_wide {pair}") }
  if (a < b) != (x.compare(y) < 0) { Console.print("< {pair}") }
}

fn main() {
  var numbers = List<I256>()
  for a in edge_limbs {
    for b in edge_limbs {
      for c in edge_limbs {
        for d in edge_limbs { numbers.push(I256.from_limbs([a, b, c, d])) }
      }
    }
  }

  for a in numbers {
    compare_alone(a)
    for b in numbers { compare_pair(a, b) }
  }

  Console.print("{numbers.size} numbers were compared, alone and in pairs")
}
