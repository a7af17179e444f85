#!/bin/sh
# Releases README.md's way of turning a player's number into a position, exactly as it's shown. With
# `must not panic`, the release proves that nothing that a player types can stop the game.
set -e

package=$PWD
folder=$(mktemp -d)
trap 'rm -r "$folder"' EXIT

cd "$folder"
stet new . tool empty
stet add "$package" game/nanospace

printf 'must not panic\n\n' > src/main.stet
sed -n '/^## Numbers from players$/,/^```$/p' "$package/README.md" | sed '1,/^```stet$/d; $d' \
  >> src/main.stet
grep -q 'fn main' src/main.stet || { echo "README.md doesn't show a safe way"; exit 1; }

stet release
nines=$(printf '%0100d' 0 | tr 0 9)
out/main 1 -1 5000000000000 20000000000000 -20000000000000 "$nines" 2,500 > output
diff - output <<END
(9460730472580800000000000, 0, 0)
(-9460730472580800000000000, 0, 0)
the number is out of range
the number is out of range
the number is out of range
the number is out of range
the text isn't a whole number
END
