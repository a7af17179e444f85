#!/bin/sh
# Runs ties, close ships, and numbers of every length and sign through an optimized build, which the
# game's load doesn't, and checks the totals. They're the ones that the package gave before it was
# tuned.
set -e

folder=$(mktemp -d)
trap 'rm -r "$folder"' EXIT

stet build bench/unusual.stet -o "$folder/unusual"
"$folder/unusual" > "$folder/output"
cat "$folder/output"

sed 's/ in [0-9][^:]*:/:/' "$folder/output" > "$folder/totals"
diff - "$folder/totals" <<END
ships around the origin: total 9833226670079825888
ships at one station: total 2292481651147389000
ships in one solar system: total 4595658810136671544
ships all over the universe: total 8433046098266925208
exact ties: total 15157093044612235264
division of small numbers: total 8944729322047946112
decimal of small numbers: total 152486268544254064
division of numbers of any length and sign: total 1011197046428579248
decimal of numbers of any length and sign: total 2802554396369583800
END
