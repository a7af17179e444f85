// Reads a position's text. Its grammar comes first, as spec functions, and then the parser.
// units.stet has both of those for a single coordinate.
part of nanospace

// The text isn't three coordinates in round brackets, as `Position.parse` describes.
pub data NotAPosition {}

NotAPosition is Shown {
  fn text(self) -> Text { "the text isn't a position" }
}

// The point that a text spells, however far out it is. It's none if the text has the wrong form, or
// a coordinate falls between two nanometres. It's for use in claims.
pub spec fn spelled_point(text: [u8]) -> (Int, Int, Int)? {
  (x, y, z) = try spelled_lengths(text)
  (try x.whole_nanometres(), try y.whole_nanometres(), try z.whole_nanometres())
}

// Whether a text has the right form and is beyond the universe, even by less than a nanometre. It's
// for use in claims.
pub spec fn is_spelled_too_far(text: [u8]) -> Bool {
  spelled_lengths(text) is some((x, y, z)) and (x.is_too_far() or y.is_too_far() or z.is_too_far())
}

spec fn spelled_lengths(text: [u8]) -> (Length, Length, Length)? {
  (x, y, z) = try coordinate_texts(text)
  (try spelled_length(x), try spelled_length(y), try spelled_length(z))
}

spec fn coordinate_texts(text: [u8]) -> ([u8], [u8], [u8])? {
  if text.size < 2 or text[0] != '(' or text[text.size - 1] != ')' { return none }
  [x, y, z] = text[1..text.size - 1].parts(',') else return none
  (x, without_one_space(y), without_one_space(z))
}

spec fn without_one_space(text: [u8]) -> [u8] {
  if text.starts_with(" ") { text[1..] } else { text }
}

// Reads text such as `(1, -2.5 km, 0)`. Each coordinate is a number as `I256.parse` allows, and is
// in nanometres unless it ends in `m`, `km` or `ly`. With a unit it may have a point between two of
// its digits, but it's refused if it falls between two nanometres. The space after a comma or
// before a unit may be left out, and no other space is allowed.
pub fn Position.parse(text: Str) -> Position fails NotAPosition | Overflow {
  claim succeeds == (spelled_point(text) is some((x, y, z)) and is_in_range(x, y, z))
  claim (fails NotAPosition) == (spelled_point(text) is none and not is_spelled_too_far(text))
  claim (fails Overflow) == is_spelled_too_far(text)
  claim if succeeds { spelled_point(text) == some((result.x, result.y, result.z)) }
  claim never panics
  claim terminates
  claim never allocates

  // The wrong form fails at once, so it wins over a coordinate that's too far. That in turn wins
  // over one that's between two nanometres.
  (x_text, y_text, z_text) = split_coordinates(text) else fail NotAPosition {}
  match (parse_coordinate(x_text), parse_coordinate(y_text), parse_coordinate(z_text)) {
    (:exact(x), :exact(y), :exact(z)) => Position { x, y, z }
    (:too_far, _, _) | (_, :too_far, _) | (_, _, :too_far) => fail Overflow {}
    else => fail NotAPosition {}
  }
}

// Returns none unless the text has exactly three parts between its brackets.
fn split_coordinates(text: Str) -> (Str, Str, Str)? {
  claim (result is none) == (coordinate_texts(text) is none)
  claim if result is some((x, y, z)) { coordinate_texts(text) == some((x.bytes, y.bytes, z.bytes)) }

  inside = try text.strip_prefix("(")?.strip_suffix(")")
  (x, some(rest)) = inside.cut(',') else return none
  (y, some(z)) = rest.cut(',') else return none
  if z.has(',') { return none }
  (x, y.trim_prefix(" "), z.trim_prefix(" "))
}

// Three whole numbers are read as nanometres.
//
// A law about text limits its size, since a proof's text could be of any length. Every text that a
// program can hold is within that limit.
pub proof fn plain_text_is_in_nanometres(text: Str, x: Int, y: Int, z: Int) {
  require text.size <= Size.max_items()
  require coordinate_texts(text) is some((x_text, y_text, z_text))
    and (parsed_int(x_text), parsed_int(y_text), parsed_int(z_text)) == (some(x), some(y), some(z))
  require is_in_range(x, y, z)

  claim Position.read(text) is some(p) and p.x == x and p.y == y and p.z == z
}
