#!/bin/sh
# Tests that the time that the built program, $PROGRAM, takes depends on how many thrusters a ship
# has, and not on how they're arranged. It counts CPU time, so that a busy machine doesn't matter.
set -eu

# Prints about 4,000 thrusters, laid out by the awk statements in $1.
thrusters() {
  awk '
    function put(x, y, z, push_x, push_y, push_z) {
      printf "thruster t%d at %d %d %d push %d %d %d\n", ++listed, x, y, z, push_x, push_y, push_z
    }
    function any() {
      seed = (seed * 75 + 74) % 65537
      return seed % 201 - 100
    }
    BEGIN { count = 4000; '"$1"' }'
}

scattered='for (i = 0; i < count; i++) put(any(), any(), any(), any(), any(), any())'

# A spiral around an egg, with each thruster pushing straight in.
egg='for (i = 0; i < count; i++) {
  z = 1 - (2 * i + 1) / count; radius = sqrt(1 - z * z); angle = 30 * i / count
  x = radius * cos(angle); y = radius * sin(angle)
  put(3000 * x, 2000 * y, 1000 * z, -200 * x, -300 * y, -600 * z)
}'

# Runs the program on a lopsided hull with the thrusters on standard input.
steer() {
  { printf 'part hull mass 7 at 0 0 0\npart dish mass 3 at 1 2 1\n'; cat; } | "$PROGRAM" - > out
}

# A ship may take five times as long as one with scattered thrusters. The second line from `times`
# is the CPU time of the shell's children, as in 0m2.3s.
seconds=$( (thrusters "$scattered" | steer; times) |
  awk -F '[ms]' 'NR == 2 { print int(5 * (60 * $1 + $2)) + 1 }')

# Expects the thrusters on standard input, which $1 describes, to give $2 maneuvers in good time.
expect_quick() {
  (ulimit -t "$seconds"; steer) || true
  grep -qE "It can do (all )?$2 " out || {
    echo "$1: expected $2 maneuvers within $seconds s, but got: $(head -n 1 out)"
    exit 1
  }
}

thrusters "$egg" | expect_quick egg 12
