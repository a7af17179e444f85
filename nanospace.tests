test "a position beyond the edge is reported" {
  beyond = each(max_coordinate + 1, -max_coordinate - 1, i128.max_value(), i128.min_value())
  expect Position(beyond, 0, 0) fails Overflow {}
  expect Position(0, beyond, 0) fails Overflow {}
  expect Position(0, 0, beyond) fails Overflow {}
}

test "a move beyond the edge is reported, however long it is" {
  edge = Position(max_coordinate, -max_coordinate, 0)
  expect edge.moved_by(1, 0, 0) fails Overflow {}
  expect edge.moved_by(0, -1, 0) fails Overflow {}
  expect edge.moved_by(i128.max_value(), 0, 0) fails Overflow {}
  expect edge.moved_by(-2 * max_coordinate, 0, 5) == Position(-max_coordinate, -max_coordinate, 5)
}

test "a light year is how far light goes in 365.25 days" {
  expect light_year == 299_792_458 * metre * (36_525 * 864)
  expect kilometre == 1_000_000_000_000
}
