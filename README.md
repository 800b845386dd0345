# Can My Spaceship Steer

`steer` checks whether a model spaceship's thrusters can slide and spin it every way. It finds the
balance point, and prints a firing table, the missing maneuvers and the thrusters that you can't
afford to lose.

    stet build                                    # writes the program to tmp/main
    tmp/main examples/scout.ship                  # a ship that can do everything
    tmp/main examples/scout.ship --broken brake   # the same ship, once its brake has failed
    tmp/main examples/tug.ship --suggest 5        # where to add thrusters that push with 5
    tmp/main examples/scout.ship --force 8        # every slide equally hard

It exits with 0 if the ship can do all twelve maneuvers, 1 if it can't, 2 for a mistake in the file
or the command, and 3 if the report couldn't be written. A pipe that closes early, as with `| head`,
ends it quietly with 141.

## Describing your ship
Write a line for each part and each thruster, as in examples/tug.ship:

    part hull mass 3 at 0 0 0
    part dish mass 1 at 0 1 0                # anything after a # is a comment
    thruster left  at -2  1 0 push 6 0 0
    thruster right at -2 -1 0 push 6 0 0

- The three numbers are x (forward), y (left) and z (up), measured from any point that you like.
- `push` is the force on the ship at full power, so the flame points the other way.
- Every number is whole, and can be any size. For halves, measure in a smaller unit.
- A name is one word, with no #. Thrusters weigh nothing, so list a heavy one as a part too.
- Every part line counts, even an exact repeat, so a part that's pasted twice weighs twice as much.
- Pasted text can bring along an invisible character. If a refused line has one before any comment,
  or a refused `--broken` name has one, the complaint gives the first one's code, such as U+200B.

The tug's dish makes it lopsided, so `tmp/main examples/tug.ship` eases off one engine:

    Maneuver       Strength   Thruster  Power  Exact throttle
    slide forward  force 9.6  left       100%  1
                              right       60%  3/5

A maneuver is a slide or a spin, either way along one axis. Its mix is *pure* if it makes no other
force, and no other turning (torque) around the balance point. The table has the strongest pure mix
for each, unless you turn it down. Fly by the exact throttle, since a number with ~ or < is rounded.
Pitch and yaw are named for where the nose goes, and a roll for the wing that dips.

Pure is about force and torque, so a lopsided ship can still wobble: if its mass is spread unevenly
around an axis, a pure torque about that axis can start it turning about another too.

## How hard it slides and spins
`--force N` sets the Strength of the slides, and `--torque N` that of the spins. Give either or
both, once each, as a whole number above zero. A mix keeps its thrusters and their proportions, and
all of its throttles are turned down by one exact factor. With `--force 8`, the tug has:

    Maneuver       Strength  Thruster   Power  Exact throttle
    slide forward  force 8   left      ~83.3%  5/6
                             right        50%  1/2

No throttle can go above full power, so a maneuver that can't reach N stays at its strongest, and
the table shows the Strength that it really has. To make them all even, pick an N that's no more
than the weakest. For the scout, that's `--force 8 --torque 32`.

Both work with `--broken` and `--suggest`. They change only the Strengths and the throttles, in the
firing table and under "With them added".

## Which thrusters to add
`--suggest PUSH` works out where to stick new thrusters that each push with PUSH, a whole number
above zero that you give once. Say where there's room with spot lines:

    spot at 2 1 0                            # may push forward, back, left, right, up or down
    spot at -3 5 0 push up down              # only these, to keep flames off the hull

With no spot line, the place of each of your thrusters, broken ones too, is a spot with all six
directions. `--suggest` takes up to 50 different places. The report and the exit code are still
about the ship as it is, and two sections follow. For examples/tug.ship and 5, they are:

    Thrusters to add
      thruster new-1 at 3 0 0 push -5 0 0

    With them added
      slide back   force 4
      slide left   still missing
      ...
      yaw right    torque 5

Paste all of the new lines into your file, and you get those maneuvers at those strengths, with the
same `--broken`, `--force` and `--torque`.

- A *choice* is one place with one allowed direction. The plan gains every maneuver that all of your
  choices together would, so for one that's still missing, you need other spots.
- If three thrusters or fewer can do that, it has the fewest that can. A larger plan has none that
  could be left out, though a different plan may be smaller.
- No swap of one of its thrusters for another choice gains the same maneuvers and makes the weakest
  of them stronger. Forces and torques are compared as plain numbers, before any is turned down.
- With no spot line, a place is *taken* if a working thruster of yours is there. No swap of one
  thruster from a taken place to a free one gains the same maneuvers with an equal weakest gain. The
  rules above come first, so a taken place that's stronger still wins. To keep a place clear, use
  spot lines.
- A plan of two or more may not be the strongest, and the order of the lines in your file can change
  it. So it always ends with this comment, which you can paste too:

      # A better plan may exist. Try other spot lines, or another order.

## How sure is it?
All of the arithmetic is exact.

**Proved for every file and every ship:**
- Every line is blank or a comment, or becomes just the part, thruster or spot that it describes, or
  else the file is refused at its first bad line. A file with no bad line is only refused if the
  ship weighs nothing, or if it offers `--suggest` more than 50 places. src/file_format.stet says
  what a good line is.
- `--broken` takes away the thrusters that you name and no others, and refuses only a name that the
  ship doesn't have.
- The balance point is where the parts balance, and each thruster's force and turning around it are
  worked out correctly.
- The twelve maneuvers cover each slide and each spin, both ways.
- Every suggested thruster is one of your choices, pushes with PUSH, and has a name that no other
  thruster in the file or the plan has.
- A slide that's stronger than `--force N` is turned down to exactly N, and so is a spin that's
  stronger than `--torque N`. Every other mix stays as it is. That the printed tables use the N that
  you typed is only tested.
- A mix that's turned down fires the same thrusters in the same proportions, is still pure, and has
  no throttle that's negative or above full power.

**Checked on every run, by checks that are proved right:**
- No throttle is negative or above full power.
- A mix that's called pure moves the ship the wanted way, with exactly zero unwanted force and
  turning.
- Until you turn it down, each maneuver's mix is the strongest pure one.
- A maneuver is called impossible only when no mix of the working thrusters can produce it.
- A thruster is found to be one that you can't afford to lose exactly when losing it would make a
  possible maneuver impossible.
- A maneuver is "still missing" only when even all of your choices together couldn't produce it.
- Leaving out any one suggested thruster would cost a maneuver.

If one of these checks ever failed, the program would stop and print no report. They wouldn't notice
a mix that wastes throttle, or a plan that's larger or weaker than it should be.

**Proved of the report's lines and rows, once those checks have passed:**
- The ship that was solved has just the parts and the working thrusters in the text that was read.
- The verdict counts the possible maneuvers, and says yes exactly when all twelve are possible.
- The balance point's line has the exact point and the total mass.
- A possible maneuver's firing rows name just the thrusters that its mix fires, each with its exact
  throttle, after any turning down. An impossible one has no rows.
- The Strength is the one that the exact throttles beside it give.
- Strength and Power are right to the nearest tenth, and have a ~ exactly when they're rounded.
  Anything below a tenth is <0.1.
- The missing list has a row for each impossible maneuver and no other, and says "no thruster"
  exactly when none pushes or turns the ship that way.
- The list of thrusters that you can't afford to lose has a row for each of them and no other, with
  the maneuvers at stake.
- "With them added" has a row for each missing maneuver and no other. It has the Strength that the
  firing table would show for your working thrusters plus the suggested ones, with the same
  `--force` and `--torque`, or "still missing" exactly when they can't do it.
- If the report can be written, it's all that goes to standard output, and the exit code is 0 when
  all twelve maneuvers are possible and 1 when they aren't. If it can't, the code is 3. A file or a
  name that's refused gets 2, and no report.

**Where the proofs stop.** They say nothing about a run that crashes, never ends or is ended by a
closed pipe. They take the libraries' word for where a line's words begin and end, what number a
word spells and which names are the same.

**Only tested:**
- Putting the report together: that all of the lines and rows above are printed, for the right ship
  and under the right heading, and that `--force` and `--torque` change only the two tables.
- Joining the names of the maneuvers at stake, and of the broken thrusters.
- That the search always ends with an answer that passes the checks, that a tie goes to the least
  total throttle, and that fractions are in their lowest terms.
- That 4,000 thrusters take seconds, in several layouts and orders.
- That a plan has the fewest thrusters when three or fewer will do, and that no swap strengthens it.
- That with no spot line, no swap from a taken place to a free one does as well.
- The order and the numbering of the suggested thrusters, and writing them as lines that your file
  accepts, with the comment after two or more.
- That `--suggest` takes seconds with 50 places and 100 thrusters.
- Which name goes with which maneuver, such as "pitch up".
- Reading the command line, which includes refusing a bad or repeated N or PUSH.
- Opening the file, and what each complaint says.

The tests compare the reports on small ships with a brute-force model. For larger ones they fly the
printed tables, and work out each Strength and Power again from the printed throttles. They
compare small plans with every rival, and paste the suggested lines in to see that they keep their
promises.
