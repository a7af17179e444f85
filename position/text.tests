import ./load_checks { expect_loads, expect_refused, not_a_position, out_of_range, too_far }

test "a plus sign, leading zeros, a negative zero and a missing space are accepted" {
  ship = Position.parse("(+007,{each("", " ")}-0,{each("", " ")}-12)")
  expect ship == Position(7, 0, -12)
  expect "{ship}" == "(7, 0, -12)"
  expect_loads("(0, 0, {"0".repeat(100)}5)", Position(0, 0, 5))
}

test "the edges of the universe are read, and a nanometre beyond them is reported" {
  edge = "4253529586511730793292182592897102643"  // This is 2^125 without its last digit.
  expect_loads("({edge}2, -{edge}2, 0)", Position(max_coordinate, -max_coordinate, 0))
  expect_refused("({edge}3, -{edge}2, 0)", out_of_range)
  expect_refused("({edge}2, -{edge}3, 0)", out_of_range)
}

test "a coordinate that's out of range is reported, however many digits it has" {
  far = "{each("", "-")}{each(too_far)}"
  expect_refused("({far}, 0, 0)", out_of_range)
  expect_refused("(0, {far}, 0)", out_of_range)
  expect_refused("(0, 0, {far})", out_of_range)
}

test "text without three coordinates in round brackets isn't a position" {
  text = each(
    "",
    "(",
    ")",
    "()",
    "1, 2, 3",
    "11, 2, 3)",
    "(1, 2, 34",
    "[1, 2, 3]",
    "((1, 2, 3))",
    "(1, 2)",
    "(1, 2, 3, 4)",
    "(1, 2, 3,)",
    "(1, , 3)",
    "(,,)",
    "(1, 2, 3.0)",
    "(1, 2, ٣)",
  )

  expect_refused(text, not_a_position)
}

test "a comma always ends a coordinate, even if it was meant to separate thousands" {
  expect_loads("(2,500,000 ly)", Position(2, 500, 0))
  expect_loads("(2,500,000)", Position(2, 500, 0))
  expect_loads("(1,500 km, 0)", Position(1, 500_000_000_000_000, 0))
  expect_refused("(2,500,000 ly, 0, 0)", not_a_position)
}

test "text with any space but the one after a comma isn't a position" {
  text = each(
    "(1 , 2, 3)",
    "( 1, 2, 3)",
    "(1, 2, 3 )",
    " (1, 2, 3)",
    "(1, 2, 3)\n",
    "(1,  2, 3)",
    "(1, 2,  3)",
    "(1,\t2, 3)",
    "(1, - 2, 3)",
  )

  expect_refused(text, not_a_position)
}

test "text that's malformed and out of range isn't a position, whichever comes first" {
  far = each(too_far)
  text = each("({far}, 0, x)", "(x, 0, {far})", "(0, {far}x, 0)", "({far}, 0, 0, 0)", "({far}, 0)")
  expect_refused(text, not_a_position)
}

test "the failure to read a position says what went wrong" {
  expect "{NotAPosition {}}" == "the text isn't a position"
}
