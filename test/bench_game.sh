#!/bin/sh
# Runs bench/game.stet, which is a game's load, and checks its totals. They're the ones that the
# package gave before it was tuned.
. test/helpers.sh

expect_totals game <<END
random decisions: 49989193 wins, 9931 ties
fleet scans: total 24998760
station scans: total 24814514
divisions: total 490692093418059244706093562398641483991579374051335481230669557944441
decimal: 126625308 digits, total 8200683125365857397702379976527912445928816548547846127498546472278496
END
