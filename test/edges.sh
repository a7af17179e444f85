#!/bin/sh
# Runs numbers whose limbs are all at an edge through an optimized build. The benchmarks never
# multiply two I256s, overflow or divide by zero.
. test/helpers.sh

stet build checks/edges.stet -o "$scratch/edges"
expect_output "$scratch/edges" <<END
625 numbers were compared, alone and in pairs
END
