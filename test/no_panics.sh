#!/bin/sh
# Releases a game that imports the package and says `must not panic`. An importer proves that for
# itself, so it can fail even though the package's own `never panics` claims are proved.
set -e

package=$PWD
folder=$(mktemp -d)
trap 'rm -r "$folder"' EXIT

cd "$folder"
stet new . tool empty
stet add "$package" game/nanospace

cat > src/main.stet <<'END'
must not panic

import game/nanospace { Position }
import game/nanospace/i256 { I256 }

fn decide(from: Position, a: Position, b: Position) -> Text { "{from.nearer(a, b)}" }

// The numbers come from outside, so the proofs have to cover any input.
fn main() {
  [first, second] = Env.args().map(arg => I256.parse("{arg}")) else return
  Console.print("{first.div(second)}")

  (m, n) = (first.to_i128(), second.to_i128())
  Console.print(decide(Position(m, n, m), Position(n, m, n), Position(m, m, n)))
}
END

stet release
out/main -7 2 > output
diff - output <<END
-3
second
END
