import big { Integer }
import json
import random
import ./big_integer_reader
import ./sample_positions { any_coordinate }
import ./load_checks { Ship, expect_loads, expect_refused, not_a_position, out_of_range, too_far }

// Writes digits / 10^places, by putting in a point.
fn with_point(digits: i128, places: Int) -> Text {
  padded = "{digits.abs()}".pad_start(places + 1, '0')
  at = padded.size - places
  "{if digits < 0 { "-" } else { "" }}{padded[..at]}.{padded[at..]}"
}

// Returns up to `most` digits, which may be none.
fn any_digits(most: Int, edit rng: random.Rng) -> Text {
  List.filled_by(rng.between(0, most), _ => "{rng.below(10)}").join("")
}

test "each coordinate has its own unit, after one space or none" {
  expect_loads("(1km,1000 m,1000000000000)", Position(kilometre, kilometre, kilometre))
  expect_loads("(-002ly, +3m, -0 km)", Position(-2 * light_year, 3 * metre, 0))
}

test "a length in units is read within the universe, and is reported beyond it" {
  expect_loads("(4000000000000 ly, 0, 0)", Position(37842921890323200000000000000000000000, 0, 0))
  expect_refused("(0, -5000000000000 ly, 0)", out_of_range)
  expect_refused("(5000000000000 ly, 0, 1 mile)", not_a_position)
}

test "a length in units is never wrapped, however many digits it has" {
  // 2^119 and 2^247 of any unit would wrap to 0, in 128 and in 256 bits.
  far = each(too_far + [119, 247].map(bits => "{Integer.from_int(1).shl(bits)}"))
  length = "{each("", "-")}{far} {each("m", "km", "ly")}"
  expect_refused("(0, 0, {length})", out_of_range)
  expect_refused("({length}, 0, km)", not_a_position)
  expect_refused("({far}.{each("", "5x")} m, 0, 0)", not_a_position)
}

test "any other unit, or any other space around one, isn't a position" {
  x = each("1e3 m", "km", " km", "-km", "1 KM", "1 nm", "1 k m", "1 m m", "1  km", "1\tm", "1 km ")
  expect_refused("({x}, 0, 0)", not_a_position)
  expect_refused("(0, 0, {x})", not_a_position)
}

test "a coordinate with a unit may have a point, and is printed and saved in nanometres" {
  station = "(2500000 ly, 1.5 km, 0)"
  expect_loads(station, Position(2_500_000 * light_year, 1500 * metre, 0))
  expect "{Position.parse(station)}" == "(23651826181452000000000000000000, 1500000000000, 0)"
  expect_loads("(+001.000 km, 1000.0m, 1 km)", Position(kilometre, kilometre, kilometre))

  heron = json.decode<Ship>(`{"name":"Heron","at":"(4.2465 ly, 0.05 m, -7)"}`)
  expect json.encode(heron) == `{"name":"Heron","at":"(40174991951814367200000000, 50000000, -7)"}`
}

test "a sign applies to the whole coordinate" {
  expect_loads("(-0.5 km, -1.25 m, -0.0 ly)", Position(-500_000_000_000, -1_250_000_000, 0))
}

test "a point needs a unit, and digits on both sides" {
  x = each("1.0", ".5 km", "-.5 km", "5. km", "5.km", "1.2.3 m", "1.-5 m", "1.+5 m", "1 .5 m")
  expect_refused("({x}, 0, 0)", not_a_position)
}

test "any number of digits may follow a point, if they come to whole nanometres" {
  zeros = "0".repeat(each(0, 1000))
  expect_loads(
    "(0.000000001{zeros} m, -0.000000000001{zeros} km, 0.000030517578125{zeros} ly)",
    Position(1, -1, light_year / 32_768),
  )
}

test "9 digits after the point are always whole nanometres in m, 12 in km and 11 in ly" {
  expect_loads(
    "({with_point(1, 9)} m, {with_point(1, 12)} km, {with_point(1, 11)} ly)",
    Position(1, 1, 94_607_304_725_808),
  )
}

test "a length between two nanometres is refused, and isn't rounded" {
  fine = each(
    "0.0000000015 m",
    "0.0000000000001 km",
    "0.000000000001 ly",
    "0.{"9".repeat(100)} m",
    "1.{"0".repeat(1000)}1 km",
  )

  expect_refused("({each("", "-")}{fine}, 0, 0)", not_a_position)
  expect_refused("(0, {fine}, 0)", not_a_position)
  expect_refused("(0, 0, {fine})", not_a_position)
  expect_refused("({fine}, 5000000000000 ly, {fine})", out_of_range)
}

test "a length with floating point's error in its last digit is refused" {
  expect_loads("(0.3 km, 0, 0)", Position(300_000_000_000, 0, 0))
  expect_refused("(0.30000000000000004 km, 0, 0)", not_a_position)
}

test "a parsec is refused with twelve digits after the point, and loads with eleven" {
  expect_refused("(3.261563777167 ly, 0, 0)", not_a_position)
  expect_loads("(3.26156377717 ly, 0, 0)", Position(30856775814937953166020336, 0, 0))
  expect_refused("(0.0000000015 m, 5000000000000 ly, 0)", out_of_range)
}

test "the edges of the universe are read in metres, and anything beyond them is reported" {
  sign = each(1, -1)
  edge = "{sign * (max_coordinate / metre)}.97102643"  // This lacks the last digit, which is 2.
  expect_loads("({edge}2 m, 0, 0)", Position(sign * max_coordinate, 0, 0))
  expect_refused("({edge}3 m, 0, 0)", out_of_range)
  expect_refused("({edge}2001 m, 0, 0)", out_of_range)
  expect_refused("({edge}1999 m, 0, 0)", not_a_position)
}

test "a length gives the same coordinate in whichever unit it's written" (seed: u64) {
  var rng = random.new(seed)
  n = any_coordinate(edit rng)
  expect_loads("({n}, {with_point(n, 9)} m, {with_point(n, 12)} km)", Position(n, n, n))

  // A light year divides by 2^15 * 5^11, so this is the finest share that a decimal can give.
  count = any_coordinate(edit rng) >> 45
  far = count * (light_year / 1_600_000_000_000)
  text = "({with_point(count * 625, 15)} ly, {with_point(far, 12)} km, {far})"
  expect_loads(text, Position(far, far, far))
}

test "a 256-bit number takes no unit" {
  expect ("{I256.parse("1 km")}" catch e { "{e}" }) == "the text isn't a whole number"
  expect json.try_decode<I256>(`"1 km"`) is none
}

test "a decimal in any unit gets the big-integer reader's answer" (seed: u64) {
  var rng = random.new(seed)
  for _ in 0..20 {
    sign = ["", "+", "-"][rng.below(3)]
    fraction = "{any_digits(16, edit rng)}{"0".repeat(rng.below(30))}"
    unit = ["m", " m", "km", " km", "ly", " ly"][rng.below(6)]
    x = "{sign}{any_digits(32, edit rng)}.{fraction}{unit}"
    limit = Integer.from_i128(max_coordinate)
    if big_integer_reader.coordinate(x) is some(n) {
      expect_loads("({x}, 0, 0)", Position(n, 0, 0))
    } else if big_integer_reader.length(x) is some((scaled, scale))
        and scaled.abs().compare(limit.mul(scale)) > 0 {
      expect_refused("({x}, 0, 0)", out_of_range)
    } else {
      expect_refused("({x}, 0, 0)", not_a_position)
    }
  }
}
