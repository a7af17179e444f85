// A model that checks `squared_distance` and `nearer`. It squares each whole gap with
// `i256.product` and always compares in full, where the package splits the gaps and tries an
// estimate first. It's quick enough for far more cases than bit-by-bit arithmetic is.
import ../i256 { I256 }
import ../nanospace { Nearer, Position }

pub fn squared_distance(a: Position, b: Position) -> I256 {
  square(a.x - b.x).add(square(a.y - b.y)).add(square(a.z - b.z))
}

fn square(n: i128) -> I256 { i256.product(n, n) }

pub fn nearer(from: Position, first: Position, second: Position) -> Nearer {
  to_first = squared_distance(from, first)
  to_second = squared_distance(from, second)
  if to_first == to_second { :tie } else if to_first < to_second { :first } else { :second }
}
