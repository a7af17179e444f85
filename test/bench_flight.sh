#!/bin/sh
# Runs bench/flight.stet's million of each call that measures or flies, among galaxies and again on
# the edges of the universe, and checks the totals and the time. The totals were worked out
# separately, with Python's integers and fractions.
. test/helpers.sh

# Each half gets five seconds. That's processor time, since other scripts run beside this one.
within_ten_seconds() (ulimit -t 10; "$@")

expect_totals flight within_ten_seconds <<END
galaxies, roots: total 13312720673890566560
galaxies, distances: total 13007506226970287204
galaxies, ranges: total 9962853982550245980
galaxies, steps: total 16023612962416343886
galaxies, sensors: total 5413602183401869742
edges, roots: total 622151425272183012
edges, distances: total 6894032022293128608
edges, ranges: total 2864584979888697784
edges, steps: total 18063529931018136942
edges, sensors: total 11018528884287718264
END
