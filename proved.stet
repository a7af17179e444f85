// Laws about the package's numbers and positions as other code writes and reads them. They're apart
// from i256.stet and nanospace.stet so that those needn't import json.
import json
import ./i256 { I256 }
import ./nanospace { Position, position_text }

pub proof fn interpolation_is_decimal(n: I256) { claim "{n}" == signed_decimal(n.value()) }

pub proof fn json_reads_back(n: I256) { claim json.try_decode<I256>(json.encode(n)) == n }

pub proof fn position_text_reads_back(p: Position) {
  claim "{p}" == position_text(p.x, p.y, p.z)
  claim Position.parse("{p}") == p

  nanospace.text_spells_its_point(p.x, p.y, p.z)
}

pub proof fn position_json_reads_back(p: Position) {
  claim json.try_decode<Position>(json.encode(p)) == p
}

// Whatever is done to a save, it never puts a ship outside the universe.
pub proof fn no_save_leaves_the_universe(save: Str) {
  claim if json.try_decode<Position>(save) is some(p) {
    p.x.abs() <= 1 << 125 and p.y.abs() <= 1 << 125 and p.z.abs() <= 1 << 125
  }
}

// However a JSON string is spaced or escaped, it's read as its text would be.
pub proof fn json_string_is_read_as_text(save: Str) {
  claim if json.try_decode<Text>(save) is some(text) {
    json.try_decode<Position>(save) == Position.read(text)
  }
}
