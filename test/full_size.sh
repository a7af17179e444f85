#!/bin/sh
# Runs ten million comparisons and a million divisions through the built benchmark, and checks its
# totals and its time. The totals were worked out separately, with the standard library's big
# integers in place of this package's arithmetic.
set -e

folder=$(mktemp -d)
trap 'rm -r "$folder"' EXIT

stet build bench/main.stet -o "$folder/bench"
timeout 5 "$folder/bench" > "$folder/output"
cat "$folder/output"

sed 's/ in [^:]*:/:/' "$folder/output" > "$folder/totals"
diff - "$folder/totals" <<END
10000000 comparisons: 4998422 wins, 2464 ties
1000000 divisions: total 22831391019080240468117476003585227536880503924119677841849782166129
END
