// How a position is printed, and how formats such as JSON save and load it. The laws about that are
// in saving_laws.stet.
part of nanospace

// How a point is written. It's for use in claims.
pub spec fn position_text(x: Int, y: Int, z: Int) -> List<u8> {
  "(" + signed_decimal(x) + ", " + signed_decimal(y) + ", " + signed_decimal(z) + ")"
}

// A format gives this one reason for any text that it refuses as a position.
const misfit_reason = "must be a position such as (4.2 ly, 1.5 km, 20 m), "
  + "within the universe and no finer than a nanometre"

// Formats such as JSON write a position as its text, and read it as `parse` does.
pub Position is Shown, FromText {
  misfit = misfit_reason

  // A format's proof that a position reads back goes by this, and by what `read` claims of it.
  spec fn printed(self) -> List<u8> { position_text(@x, @y, @z) }

  fn read(text: Str) -> Position? {
    claim (result is not none) == (spelled_point(text) is some((x, y, z)) and is_in_range(x, y, z))
    claim if result is some(p) { spelled_point(text) == some((p.x, p.y, p.z)) }
    claim every p: Position {
      if text.bytes == position_text(p.x, p.y, p.z) { result == p }
    } by {
      text_spells_its_point(p.x, p.y, p.z)
    }

    claim never panics

    Position.parse(text) catch _ { none }
  }

  // Returns the coordinates in nanometres, such as `(1, -2, 0)`, as `"{p}"` does.
  fn text(self) -> Text {
    claim result == position_text(@x, @y, @z)
    claim never panics
    claim terminates

    "({I256(@x)}, {I256(@y)}, {I256(@z)})"
  }
}

internal proof fn text_spells_its_point(x: Int, y: Int, z: Int) {
  claim spelled_point(position_text(x, y, z)) == some((x, y, z))
}
