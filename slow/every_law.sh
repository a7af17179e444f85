#!/bin/sh
# Releases a game for each public law, which relies on that law for values that it doesn't know.
#
# Each law gets a new project whose `main` never calls the package. What a release can prove depends
# on what else the game uses, so one game for all of them would hide failures. Run this from the
# package's folder. With an empty cache, it takes about a minute and a half.
#
# If it's given a published release's tar file, the games add that and trust it.
. test/helpers.sh

published=$1

# Releases a game with the claim on standard input, and records whether that passed.
rely_on() (
  rule=$(cat)
  new_game "$1" "$published" <<END
must not panic
must terminate

$rule

fn main() {}
END
  if grep -qF ".$1(" src/main.stet && stet release; then touch released; fi
)

rely_on order_is_by_value <<'END'
import game/nanospace/i256 { I256 }

pub proof fn rule(a: I256, b: I256) {
  claim (a < b) == (a.value() < b.value()) and (a == b) == (a.value() == b.value())

  i256.order_is_by_value(a, b)
}
END

rely_on decimal_reads_back <<'END'
import game/nanospace/i256 { I256 }

pub proof fn rule(n: I256) {
  claim I256.parse(n.text()) == n and I256.read(n.text()) == n

  i256.decimal_reads_back(n)
}
END

rely_on plain_text_is_in_nanometres <<'END'
import game/nanospace { Position }

pub fn load(text: Str, x: Int, y: Int, z: Int) -> Position? {
  spec is_plain = text.bytes
    == "(" + signed_decimal(x) + "," + signed_decimal(y) + ", " + signed_decimal(z) + ")"

  claim if is_plain { result is some(p) and p.x == x and p.y == y and p.z == z }

  proof if is_plain { nanospace.plain_text_is_in_nanometres(text, x, y, z) }
  Position.read(text)
}
END

rely_on units_make_no_difference <<'END'
import game/nanospace { Position }

pub fn agree(a: Str, b: Str, n: Int) -> Bool {
  spec are_same = a.bytes == "(" + signed_decimal(n) + " km, 0, 0)"
    and b.bytes == "(" + signed_decimal(n * 1000) + " m, 0, 0)"

  claim if are_same { result }

  proof if are_same { nanospace.units_make_no_difference(a, b) }
  Position.read(a) == Position.read(b)
}
END

rely_on units_are_the_constants <<'END'
import game/nanospace { Position, kilometre, light_year, metre }

pub fn load(text: Str, x: i32, y: Int, z: Int) -> Position? {
  spec has_units = text.bytes
    == "(" + signed_decimal(x) + " ly, " + signed_decimal(y) + " km, " + signed_decimal(z) + " m)"

  claim if has_units {
    result is some(p) and p.x == x * light_year and p.y == y * kilometre and p.z == z * metre
  }

  proof if has_units { nanospace.units_are_the_constants(text, x, y, z) }
  Position.read(text)
}
END

rely_on listing_order_is_ignored <<'END'
import game/nanospace { Position }

pub proof fn rule(from: Position, a: Position, b: Position) {
  claim (from.nearer(a, b) is :first) == (from.nearer(b, a) is :second)

  nanospace.listing_order_is_ignored(from, a, b)
}
END

rely_on a_nanometre_decides <<'END'
import game/nanospace { Position }

pub proof fn rule(from: Position, near: Position, far: Position) {
  require from.x <= near.x < far.x, near.y == far.y, near.z == far.z

  claim from.nearer(near, far) is :first

  nanospace.a_nanometre_decides(from, near, far)
}
END

rely_on only_one_place_is_at_no_distance <<'END'
import game/nanospace { Position }

pub proof fn rule(a: Position, b: Position) {
  claim (a.squared_distance(b).value() == 0) == (a == b)

  nanospace.only_one_place_is_at_no_distance(a, b)
}
END

rely_on range_agrees_with_distance <<'END'
import game/nanospace { Position }

pub proof fn rule(ship: Position, target: Position, range: i128) {
  claim ship.is_within(target, range) == (target.distance(ship) <= range)

  nanospace.range_agrees_with_distance(ship, target, range)
}
END

rely_on range_agrees_with_landing <<'END'
import game/nanospace { Position }

pub proof fn rule(ship: Position, target: Position, step: i128) {
  require step >= 0

  claim ship.is_within(target, step) == (ship.moved_toward(target, step) == target)

  nanospace.range_agrees_with_landing(ship, target, step)
}
END

rely_on no_move_exceeds_its_step <<'END'
import game/nanospace { Position }

pub proof fn rule(ship: Position, target: Position, step: i128) {
  require step >= 0

  claim ship.is_within(ship.moved_toward(target, step), step)

  nanospace.no_move_exceeds_its_step(ship, target, step)
}
END

rely_on no_move_overshoots <<'END'
import game/nanospace { Position }

pub proof fn rule(ship: Position, target: Position, step: i128) {
  require step >= 0, ship.x <= target.x

  claim ship.x <= ship.moved_toward(target, step).x <= target.x

  nanospace.no_move_overshoots(ship, target, step)
}
END

rely_on every_step_gains <<'END'
import game/nanospace { Position }

pub proof fn rule(ship: Position, target: Position, step: i128) {
  require step > 0, ship != target

  claim target.nearer(ship.moved_toward(target, step), ship) is :first

  nanospace.every_step_gains(ship, target, step)
}
END

rely_on every_flight_arrives <<'END'
import game/nanospace { Position, after_ticks }

pub proof fn rule(ship: Position, target: Position, step: i128) {
  require step > 0

  spec ticks = target.squared_distance(ship).value()

  claim after_ticks(ship, target, step, ticks) == target

  nanospace.every_flight_arrives(ship, target, step, ticks)
}
END

rely_on direction_is_ignored <<'END'
import game/nanospace { Position }

pub proof fn rule(start: Position, end: Position, sensor: Position, range: i128) {
  claim start.passes_within(end, sensor, range) == end.passes_within(start, sensor, range)

  nanospace.direction_is_ignored(start, end, sensor, range)
}
END

rely_on no_ship_is_too_fast <<'END'
import game/nanospace { Position, origin }

pub proof fn rule(start: Position, end: Position, sensor: Position, range: i128) {
  require start.x == -end.x, start.y == -end.y, start.z == -end.z
  require origin.is_within(sensor, range)

  claim start.passes_within(end, sensor, range)

  nanospace.no_ship_is_too_fast(start, origin, end, sensor, range)
}
END

# The laws are listed from the source, so one that's added to a public module needs a game above.
status=0
for law in $(public_laws); do
  [ -e "$scratch/$law/released" ] || { echo "no game that relies on $law was released"; status=1; }
done
exit $status
