#!/bin/sh
# Runs numbers whose limbs are all at an edge through an optimized build. The benchmarks never
# multiply two I256s, overflow or divide by zero.
set -e

folder=$(mktemp -d)
trap 'rm -r "$folder"' EXIT

stet build bench/edges.stet -o "$folder/edges"
"$folder/edges" > "$folder/output"
diff - "$folder/output" <<END
625 numbers were compared, alone and in pairs
END
