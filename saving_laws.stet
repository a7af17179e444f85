// The laws about saving numbers and positions, by interpolation or as JSON. Every other law is
// beside its code, but these are apart so that the public modules needn't import json. This module
// isn't public, so a game can't cite them.
//
// Writing text or reading JSON could run out of memory. No claim covers a call that does, but one
// can only be promised to every game if it says so, with `returns`.
import json
import ./i256 { I256 }
import ./nanospace { Position, position_text }

pub proof fn interpolation_is_decimal(n: I256) {
  claim if n.text() returns _ { "{n}" == signed_decimal(n.value()) }
}

pub proof fn json_reads_back(n: I256) {
  claim if json.encode(n) returns save and json.try_decode<I256>(save) returns loaded {
    loaded == n
  }
}

pub proof fn position_text_reads_back(p: Position) {
  claim if p.text() returns _ { "{p}" == position_text(p.x, p.y, p.z) }
  claim if p.text() returns _ { Position.parse("{p}") == p }

  nanospace.text_spells_its_point(p.x, p.y, p.z)
}

pub proof fn position_json_reads_back(p: Position) {
  claim if json.encode(p) returns save and json.try_decode<Position>(save) returns loaded {
    loaded == p
  }
}

// Whatever is done to a save, it never puts a ship outside the universe.
pub proof fn no_save_leaves_the_universe(save: Str) {
  require save.size <= Size.max_items()

  claim if json.try_decode<Position>(save) is some(p) {
    p.x.abs() <= 1 << 125 and p.y.abs() <= 1 << 125 and p.z.abs() <= 1 << 125
  }
}

// However a JSON string is spaced or escaped, it's read as its text would be.
pub proof fn json_string_is_read_as_text(save: Str) {
  require save.size <= Size.max_items()

  claim if json.try_decode<Text>(save) returns some(text)
      and json.try_decode<Position>(save) returns loaded {
    loaded == Position.read(text)
  }
}
