// Facts about whole numbers, which the package's proofs share.

pub proof fn product_is_within(a: Int, b: Int, most_a: Int, most_b: Int) {
  require a.abs() <= most_a, b.abs() <= most_b

  claim (a * b).abs() <= most_a * most_b
  claim if a == b { a * b >= 0 }
}

pub proof fn squares_keep_order(a: Int, b: Int) {
  require a.abs() <= b.abs()

  claim if a.abs() == b.abs() { a * a == b * b } else { a * a < b * b }
}

// A share that's rounded toward zero lies between zero and the number.
pub proof fn share_is_smaller(n: Int, part: Int, whole: Int) {
  require 0 <= part < whole

  spec share = n * part / whole

  claim if n > 0 { 0 <= share < n } else if n < 0 { n < share <= 0 } else { share == 0 }
}

// If a vector is no longer than `whole`, the shares of it are no longer than `part`.
pub proof fn shares_are_within(x: Int, y: Int, z: Int, part: Int, whole: Int) {
  require 0 <= part < whole, x * x + y * y + z * z <= whole * whole

  spec a = x * part / whole
  spec b = y * part / whole
  spec c = z * part / whole

  claim a * a + b * b + c * c <= part * part

  squares_keep_order(a * whole, x * part)
  squares_keep_order(b * whole, y * part)
  squares_keep_order(c * whole, z * part)
  mul_monotonic(x * x + y * y + z * z, whole * whole, part * part)
}
