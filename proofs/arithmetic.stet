// Facts about whole numbers, which the package's proofs share.

pub proof fn product_is_within(a: Int, b: Int, most_a: Int, most_b: Int) {
  require a.abs() <= most_a, b.abs() <= most_b

  claim (a * b).abs() <= most_a * most_b
  claim if a == b { a * b >= 0 }
}

pub proof fn squares_keep_order(a: Int, b: Int) {
  require a.abs() <= b.abs()

  claim if a.abs() == b.abs() { a * a == b * b } else { a * a < b * b }
}
