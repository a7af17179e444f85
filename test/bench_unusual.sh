#!/bin/sh
# Runs bench/unusual.stet's ties, close ships, and numbers of every length and sign, which the
# game's load lacks, and checks the totals. They're the ones that the package gave before it was
# tuned.
. test/helpers.sh

expect_totals unusual <<END
ships around the origin: total 9833226670079825888
ships at one station: total 2292481651147389000
ships in one solar system: total 4595658810136671544
ships all over the universe: total 8433046098266925208
exact ties: total 15157093044612235264
division of small numbers: total 8944729322047946112
decimal of small numbers: total 152486268544254064
division of numbers of any length and sign: total 1011197046428579248
decimal of numbers of any length and sign: total 2802554396369583800
END
