#!/bin/sh
# Runs the built program, $PROGRAM, with --suggest on 50 places and 100 thrusters. Each ship is one
# that needs more than three new thrusters, so every smaller plan has to be ruled out.
set -eu

# Prints a ship whose thrusters and spots are laid out by the awk statements in $1 and $2.
ship() {
  awk '
    function put(x, y, z, push_x, push_y, push_z) {
      printf "thruster t%d at %d %d %d push %d %d %d\n", i, x, y, z, push_x, push_y, push_z
    }
    function any() {
      seed = (seed * 75 + 74) % 65537
      return seed % 2001 - 1000
    }
    BEGIN {
      print "part hull mass 7 at 0 0 0\npart dish mass 3 at 1 2 1"
      for (i = 0; i < 100; i++) { '"$1"' }
      for (i = 0; i < 50; i++) { '"$2"' }
    }'
}

# Expects a plan for the ship on standard input within 20 s of CPU time, and that the ship can do
# everything once the plan is pasted in. $2 has any options for both runs.
expect_plan() {
  cat > "$1"
  (ulimit -t 20; "$PROGRAM" "$1" ${2-} --suggest 500 > "$1.out") || true
  [ "$(grep -c '^  thruster new-' "$1.out")" -gt 3 ] || { echo "$1: no plan in time"; return 1; }
  sed '1,/^Thrusters to add$/d; /^$/,$d' "$1.out" | cat "$1" - | "$PROGRAM" - ${2-} > "$1.after" || {
    echo "$1: with the plan added, got: $(head -n 1 "$1.after")"
    return 1
  }
}

scattered='print "spot at", any(), any(), any()'

# Along a curve, each spot is a little better than the last.
curve='print "spot at", i, i * i, i * i * i'

# Three more thrusters are nearly enough for these two, in very many ways.
ship 'put(5, 3, 2, any(), any(), any())' "$scattered" | expect_plan cluster
ship 'a = any(); b = any(); c = any(); d = any(); put(a, b, a + 2 * b, c, d, c + 2 * d)' \
  "$scattered" | expect_plan tilted-plate

ship 'put(-50, any(), any(), 9, 0, 0)' "$curve" | expect_plan bank
ship 'a = any(); put(3, 1, 4, a, 2 * a, -3 * a)' "$curve" | expect_plan line

# With no spot line, her thrusters are two to a place on a grid, and every other place is free.
broken=$(awk 'BEGIN { for (i = 0; i < 100; i += 2) print "--broken t" i }')
ship 'p = i % 50; put(p % 5 - 2, int(p / 5) % 5 - 2, int(p / 25), 9, 0, 0)' '' |
  expect_plan grid "$broken"
