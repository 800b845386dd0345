#!/bin/sh
# Tests that the time that the built program, $PROGRAM, takes depends on how many thrusters a ship
# has, and not on how they're arranged. It counts CPU time, so that a busy machine doesn't matter.
set -eu

# Prints about 4,000 thrusters, laid out by the awk statements in $1.
thrusters() {
  awk '
    function put(x, y, z, push_x, push_y, push_z) {
      printf "thruster t%d at %d %d %d push %d %d %d\n", ++listed, x, y, z, push_x, push_y, push_z
    }
    function any() {
      seed = (seed * 75 + 74) % 65537
      return seed % 201 - 100
    }
    BEGIN { count = 4000; '"$1"' }'
}

scattered='for (i = 0; i < count; i++) put(any(), any(), any(), any(), any(), any())'

# A spiral around an egg, with each thruster pushing straight in.
egg='for (i = 0; i < count; i++) {
  z = 1 - (2 * i + 1) / count; radius = sqrt(1 - z * z); angle = 30 * i / count
  x = radius * cos(angle); y = radius * sin(angle)
  put(3000 * x, 2000 * y, 1000 * z, -200 * x, -300 * y, -600 * z)
}'

# A grid on each face of a cube, which makes for many ties.
cube='for (face = -13; face <= 13; face += 26) for (i = 0; i < 26 * 26; i++) {
  a = int(i / 26) - 12; b = i % 26 - 12
  put(face, a, b, -face, 0, 0); put(a, face, b, 0, -face, 0); put(a, b, face, 0, 0, -face)
}'

# A bank of engines at the tail, which can only push forward.
bank='for (y = -31; y <= 31; y++) for (z = -31; z <= 31; z++) put(-50, y, z, 9, 0, 0)'

# Runs the program on a lopsided hull with the thrusters on standard input.
steer() {
  { printf 'part hull mass 7 at 0 0 0\npart dish mass 3 at 1 2 1\n'; cat; } | "$PROGRAM" -
}

# A ship may take five times as long as one with scattered thrusters. The second line from `times`
# is the CPU time of the shell's children, as in 0m2.3s.
seconds=$( (thrusters "$scattered" | steer > /dev/null; times) |
  awk -F '[ms]' 'NR == 2 { print int(5 * (60 * $1 + $2)) + 1 }')

# Expects the thrusters on standard input, which $1 describes, to give $2 maneuvers in good time.
expect_quick() {
  (ulimit -t "$seconds"; steer > "$1") || true
  grep -qE "It can do (all )?$2 " "$1" || {
    echo "$1: expected $2 maneuvers within $seconds s, but got: $(head -n 1 "$1")"
    return 1
  }
}

# Tries a layout in the orders that she might list it in, side by side.
expect_quick_in_any_order() {
  runs=''
  thrusters "$2" | expect_quick "$1, as laid out" "$3" &
  runs="$runs $!"
  thrusters "$2" | sort -k 4,4n | expect_quick "$1, from tail to nose" "$3" &
  runs="$runs $!"
  thrusters "$2" | sort -k 10,10n | expect_quick "$1, by upward push" "$3" &
  runs="$runs $!"
  for run in $runs; do wait "$run" || code=1; done
}

code=0
expect_quick_in_any_order scattered "$scattered" 12
expect_quick_in_any_order egg "$egg" 12
expect_quick_in_any_order cube "$cube" 12
expect_quick_in_any_order bank "$bank" 1
exit "$code"
