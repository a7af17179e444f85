import json
import random
import ./big_integer_reader
import ./sample_positions { any_position }
import ./load_checks { Ship, advice, heron_at, load_failure }

test "a position prints as its coordinates in round brackets" {
  expect "{origin}" == "(0, 0, 0)"
  expect "{Position(1, -2, 0)}" == "(1, -2, 0)"
  ship = Position(2_500_000 * light_year + 1, 1, -40 * metre)
  expect "{ship}" == "(23651826181452000000000000000001, 1, -40000000000)"
  expect Position.parse("{ship}") == ship
}

test "a position of any size reads back from its text" (seed: u64) {
  var rng = random.new(seed)
  ship = any_position(edit rng)
  expect "{ship}" == "({ship.x}, {ship.y}, {ship.z})"
  expect Position.parse("{ship}") == ship
}

test "a ship is saved with its position's text in quotes, and loads as it was" {
  heron = Ship { name: "Heron", at: Position(1, -2, 0) }
  expect json.encode(heron) == `{"name":"Heron","at":"(1, -2, 0)"}`
  expect json.decode<Ship>(json.encode(heron)) == heron
  expect json.decode<Ship>(heron_at(`"(+001,-2, -0)"`)) == heron
}

test "any list of positions goes through JSON unchanged" (route: List<Position>) {
  expect json.decode<List<Position>>(json.encode(route)) == route
}

test "a ship is refused if its position is out of range, or is any other JSON" {
  at = each(
    `"(42535295865117307932921825928971026433, 0, 0)"`,
    `"(340282366920938463463374607431768211461, 0, 0)"`,
    `"(1, -2)"`,
    `" (1, -2, 0)"`,
    `[1,-2,0]`,
    `["(1, -2, 0)"]`,
    `{"x":"1","y":"-2","z":"0"}`,
    `0`,
    `null`,
  )

  expect json.decode<Ship>(heron_at(at)) fails json.Error { path: "at", .. }
}

test "a ship whose position is refused is told what a position should be" {
  at = each(`"(5 mile, 0, 0)"`, `"(5000000000000 ly, 0, 0)"`, `"(3.261563777167 ly, 0, 0)"`, `""`)
  fleet = "[{heron_at(`"(0, 0, 0)"`)},{heron_at(at)}]"
  expect load_failure<Ship>(heron_at(at)) == "\"at\": {advice}"
  expect load_failure<List<Ship>>(fleet) == "\"[1].at\": {advice}"
}

test "any string that's refused as a position gets that advice, wherever it is" (text: Text) {
  at = json.encode(text)
  if big_integer_reader.load(at) is not none { return }
  expect load_failure<Position>(at) == advice
  expect load_failure<Position?>(at) == advice
  expect load_failure<Set<Position>>("[{at}]") == "\"[0]\": {advice}"

  // A key is its own path, so an empty one has none.
  path = if text.is_empty() { "" } else { `"*": ` }
  expect load_failure<Map<Position, Int>>("\{{at}:1}") == "{path}its name {advice}"
}

test "a JSON string's escapes are undone before it's read as a position" {
  expect json.decode<Position>(`"\u00281\u0020km, 2, 3)"`) == Position(1_000_000_000_000, 2, 3)
  expect load_failure<Position>(`"(1,\t2, 3)"`) == advice
}

test "one place in two units is a repeat in a set, and two equal positions in a list" {
  save = `["(1 km, 0, 0)","(1000 m, 0, 0)"]`
  expect load_failure<Set<Position>>(save) == `"[1]": appears twice`
  expect json.decode<List<Position>>(save) == [Position(kilometre, 0, 0), Position(kilometre, 0, 0)]
}

test "a map's key may be written in units, and is saved again in nanometres" {
  cargo = json.decode<Map<Position, Int>>(`{"(1.5 km, 0, -2 m)":7}`)
  expect json.encode(cargo) == `{"(1500000000000, 0, -2000000000)":7}`
}

test "other failures to load keep their own wording" {
  expect load_failure<Ship>(heron_at("5")) == `"at": must be a string`
  expect load_failure<Ship>(heron_at("null")) == `"at": is null`
  expect load_failure<I256>(`"4.2"`) == "isn't valid"
}

test "a save with a byte changed, added or lost gives what it spells, or is refused" {
  edges = Position(max_coordinate, -7, 1 - max_coordinate)
  save = json.encode(
    each("{edges}", "(4000000000000 ly, -15km,+07 m)", "(4.25 ly,-0.000000001m, 7.0 km)")
  ).into_bytes()
  for at in 0..save.size {
    var edits: List<List<u8>> = [save[..at], save[..at] + save[at + 1..]]
    for byte in concat(["0139+-,() \t\n\".exklmy\\", [0, 0x80, 0xff]]) {
      edits.push(save[..at] + [byte] + save[at + 1..])
      edits.push(save[..at] + [byte] + save[at..])
    }

    for damaged in edits {
      loaded: Position? = json.decode<Position>(damaged) catch _ { none }
      expect loaded == big_integer_reader.load(damaged)
      if loaded is none
          and damaged.utf8() is some(text)
          and json.try_decode<Text>(text) is not none {
        expect load_failure<Position>(text) == advice
      }
    }
  }
}
