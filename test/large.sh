#!/bin/sh
# Runs the built program, $PROGRAM, on ships far larger than any model.
set -eu

# Writes a ship with $1 thrusters, whose numbers are from -$2 to $2 and end with the digits $3.
write_ship() {
  awk -v count="$1" -v reach="$2" -v tail="$3" '
    function number() {
      seed = (seed * 75 + 74) % 65537
      return " " (seed % (2 * reach + 1) - reach) tail
    }
    function vector() { return number() number() number() }
    BEGIN {
      for (i = 1; i <= count; i++) {
        print "part p" i " mass " i tail " at" vector()
        print "thruster t" i " at" vector() " push" vector()
      }
    }' > ship
}

expect_steers() {
  "$PROGRAM" ship > out
  grep -qF 'It can do all 12 maneuvers' out
  "$PROGRAM" ship --force 7 --torque 9 > out
  [ "$(grep -c '  force 7  ' out)" = 6 ]
  [ "$(grep -c '  torque 9  ' out)" = 6 ]
}

write_ship 2000 100 ''
expect_steers

# On a tiny grid, nearly every step of the search is a tie.
write_ship 1000 1 ''
expect_steers

write_ship 100 100 1234567890123456789012345678901234567891
expect_steers
