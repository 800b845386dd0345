# Can My Spaceship Steer

`steer` checks whether a model spaceship's thrusters can slide and spin it every way. It finds the
balance point, and prints a firing table, the missing maneuvers and the thrusters that you can't
afford to lose.

    stet build                                    # writes the program to tmp/main
    tmp/main examples/scout.ship                  # a ship that can do everything
    tmp/main examples/scout.ship --broken brake   # the same ship, once its brake has failed

It exits with 0 if the ship can do all twelve maneuvers, 1 if it can't, 2 for a mistake in the file
or the command, and 3 if the report couldn't be written.

## Describing your ship
Write a line for each part and each thruster, as in examples/tug.ship:

    part hull mass 3 at 0 0 0
    part dish mass 1 at 0 1 0                # anything after a # is a comment
    thruster left  at -2  1 0 push 6 0 0
    thruster right at -2 -1 0 push 6 0 0

- The three numbers are x (forward), y (left) and z (up), measured from any point that you like.
- `push` is the force on the ship at full power, so the flame points the other way.
- Every number is whole, and can be any size. For halves, measure in a smaller unit.
- A name is one word. Thrusters weigh nothing, so list a heavy one as a part too.

The tug's dish makes it lopsided, so `tmp/main examples/tug.ship` eases off one engine:

    Maneuver       Strength   Thruster  Power  Exact throttle
    slide forward  force 9.6  left       100%  1
                              right       60%  3/5

A maneuver is a slide or a spin, either way along one axis. Its mix is *pure* if it makes no other
force, and no other turning (torque) around the balance point. The table has the strongest pure mix
for each. Fly by the exact throttle, since a number with ~ or < is rounded. Pitch and yaw are named
for where the nose goes, and a roll for the wing that dips.

## How sure is it?
All of the arithmetic is exact.

**Proved for every ship:** the balance point is where the parts balance, and each thruster's force
and turning around it are worked out correctly.

**Checked on every run, by checks that are proved right:**
- No throttle is negative or above full power.
- A pure mix moves the ship the wanted way, with exactly zero unwanted force and turning, and no
  pure mix is stronger.
- A maneuver is called impossible only when no mix of the working thrusters can produce it.
- A thruster is found to be one that you can't afford to lose exactly when losing it would make a
  possible maneuver impossible.

If the search ever proposed a wrong answer, the program would stop and print no report.

**Only tested:** that the search always ends with an answer that passes those checks, that a tie
goes to the least total throttle, reading the file, leaving out the `--broken` thrusters, the
maneuvers' names, and turning the answers into the printed report and the exit code. The tests
compare small ships with a brute-force model, and fly the printed tables of larger ones.
