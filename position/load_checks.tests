// What the tests of text, units and saving share. A text is tried by itself, and in a ship's JSON.
import json { Json }
import ../nanospace { Position }

// These are how `Position.parse`'s two failures print.
pub const not_a_position = "the text isn't a position"
pub const out_of_range = "the number is out of range"

// This is the one reason that JSON gives for either.
pub const advice = "must be a position such as (4.2 ly, 1.5 km, 20 m), "
  + "within the universe and no finer than a nanometre"

// These are 2^125 + 1, then 2^128 + 5 and 2^256 + 5, which would wrap to 5, and a hundred nines.
pub const too_far: List<Text> = [
  "42535295865117307932921825928971026433",
  "340282366920938463463374607431768211461",
  "115792089237316195423570985008687907853269984665640564039457584007913129639941",
  "9".repeat(100),
]

pub data Ship is Json { name: Text, at: Position }

pub fn heron_at(at: Str) -> Text { `{"name":"Heron","at":` + at + `}` }

pub fn load_failure<T: Json + Owned>(save: Str) -> Text? {
  _ = json.decode<T>(save) catch e { return "{e}" }
  none
}

pub fn expect_loads(text: Str, position: Position) {
  expect Position.parse(text) == position
  expect json.decode<Ship>(heron_at(json.encode(text))).at == position
}

pub fn expect_refused(text: Str, reason: Str) {
  expect ("{Position.parse(text)}" catch e { "{e}" }) == reason
  expect load_failure<Ship>(heron_at(json.encode(text))) == "\"at\": {advice}"
}
