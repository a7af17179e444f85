#!/bin/sh
# Releases README.md's way of turning a player's number into a position, exactly as it's shown. With
# `must not panic`, the release proves that nothing that a player types can stop the game.
. test/helpers.sh

new_game typed_number <<END
must not panic

$(readme_block 'Numbers from players' stet)
END
grep -q 'fn main' src/main.stet || { echo "README.md doesn't show a safe way"; exit 1; }

stet release
nines=$(printf '%0100d' 0 | tr 0 9)
expect_output out/main 1 -1 5000000000000 20000000000000 -20000000000000 "$nines" 2,500 <<END
(9460730472580800000000000, 0, 0)
(-9460730472580800000000000, 0, 0)
the number is out of range
the number is out of range
the number is out of range
the number is out of range
the text isn't a whole number
END
