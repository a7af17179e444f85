#!/bin/sh
# Runs bench/main.stet's ten million comparisons and a million divisions, and checks the totals and
# the time. The totals were worked out separately, with the standard library's big integers in place
# of this package's arithmetic.
. test/helpers.sh

expect_totals main timeout 5 <<END
10000000 comparisons: 4998422 wins, 2464 ties
1000000 divisions: total 22831391019080240468117476003585227536880503924119677841849782166129
END
