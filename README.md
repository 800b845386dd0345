# Can My Spaceship Steer

This command, `steer`, checks whether a model spaceship's thrusters can slide and spin it every way.
You list the ship's parts and thrusters. It finds the balance point, and prints the throttles for
each maneuver, the maneuvers that are missing and the thrusters that you can't afford to lose.

## A first ship
The file examples/tug.ship describes a tug with two engines, and a dish that makes it lopsided:

    part hull mass 3 at 0 0 0
    part dish mass 1 at 0 1 0                # anything after a # is a comment
    thruster left  at -2  1 0 push 6 0 0
    thruster right at -2 -1 0 push 6 0 0

    # Where --suggest may put new thrusters, and which way they may push.
    spot at 2  1 0 push back
    spot at 2 -1 0 push back
    spot at 3  0 0 push back

Build the program once with `stet build`, which writes it to tmp/main. Then run it on the tug:

    tmp/main examples/tug.ship

It prints this report:

    Can it steer? Not every way. It can do 1 of the 12 maneuvers.

    Balance point: x = 0, y = 1/4, z = 0 (total mass 4)

    Firing table
    Each mix is pure at these exact throttles, with every other thruster off.
      Maneuver       Strength   Thruster  Power  Exact throttle
      slide forward  force 9.6  left       100%  1
                                right       60%  3/5

    Missing maneuvers
      slide back   no thruster pushes the ship this way
      slide left   no thruster pushes the ship this way
      slide right  no thruster pushes the ship this way
      slide up     no thruster pushes the ship this way
      slide down   no thruster pushes the ship this way
      roll right   no thruster turns the ship this way
      roll left    no thruster turns the ship this way
      pitch down   no thruster turns the ship this way
      pitch up     no thruster turns the ship this way
      yaw left     every mix that does this also pushes or turns the ship another way
      yaw right    every mix that does this also pushes or turns the ship another way

    Thrusters you can't afford to lose
      left   needed to slide forward
      right  needed to slide forward

A *maneuver* is a slide or a spin, either way along one axis. Pitch and yaw are named for where the
nose goes, and a roll for the wing that dips. A mix of throttles is *pure* if it makes no other
force, and no other turning (torque) around the balance point. The firing table has the strongest
pure mix for each maneuver, which here eases off the right engine. Fly by the exact throttle, since
a number with ~ or < is rounded.

A pure spin can still wobble. If the ship's mass is spread unevenly around an axis, a pure torque
about that axis can start it turning about another too.

The command exits with 0 if the ship can do all twelve maneuvers, as examples/scout.ship can, and
with 1 if it can't. It exits with 2 for a mistake in the file or the command, and with 3 if the
report couldn't be written. A pipe that closes early, as with `| head`, ends it quietly with 141.

## Describing your ship
Write a line for each part and each thruster, as the tug does. Spot lines are only for `--suggest`.

- The three numbers are x (forward), y (left) and z (up), measured from any point that you like.
- `push` is the force on the ship at full power, so the flame points the other way.
- Every number is whole, and can be any size. For halves, measure in a smaller unit.
- A name is one word, with no #. Thrusters weigh nothing, so list a heavy one as a part too.
- Every part line counts, even an exact repeat, so a part that's pasted twice weighs twice as much.

If the file has mistakes, you get a complaint about the first one, and no report. Pasted text can
bring along an invisible character. If a refused line has one before any comment, or a refused
`--broken` name has one, the complaint gives the first one's code, such as U+200B.

## When a thruster breaks
`--broken NAME` shows how the ship flies without that thruster, and refuses a name that the ship
doesn't have. This command shows that the scout can't slide back once its brake has failed:

    tmp/main examples/scout.ship --broken brake

## How hard it slides and spins
`--force N` sets the Strength of the slides, and `--torque N` that of the spins. Give either or
both, once each, as a whole number above zero. A mix keeps its thrusters and their proportions, and
all of its throttles are turned down by one exact factor. With `--force 8`, the tug has these rows:

    Maneuver       Strength  Thruster   Power  Exact throttle
    slide forward  force 8   left      ~83.3%  5/6
                             right        50%  1/2

No throttle can go above full power, so a maneuver that can't reach N stays at its strongest. The
table shows the Strength that it really has, and there's no other warning. To make them all even,
pick an N that's no more than the weakest. For the scout, that's `--force 8 --torque 32`.

Both options work with `--broken` and `--suggest`. They change only the Strengths and the throttles,
in the firing table and under "With them added".

## Which thrusters to add
`--suggest PUSH` works out where to stick new thrusters that each push with PUSH, a whole number
above zero that you give once. The report and the exit code are still about the ship as it is, and
two sections follow. For `tmp/main examples/tug.ship --suggest 5`, they are these:

    Thrusters to add
      thruster new-1 at 3 0 0 push -5 0 0

    With them added
      slide back   force 4
      slide left   still missing
      slide right  still missing
      slide up     still missing
      slide down   still missing
      roll right   still missing
      roll left    still missing
      pitch down   still missing
      pitch up     still missing
      yaw left     torque 5
      yaw right    torque 5

Paste all of the new lines into your file, and you get those maneuvers at those strengths, with the
same `--broken`, `--force` and `--torque`. Spot lines say where there's room:

    spot at 2 1 0                            # may push forward, back, left, right, up or down
    spot at -3 5 0 push up down              # only these, to keep flames off the hull

With no spot line, the place of each of your thrusters, broken ones too, is a spot with all six
directions. `--suggest` takes up to 50 different places, and makes its plan by these rules:

- A *choice* is one place with one allowed direction. The plan gains every maneuver that all of your
  choices together would, so for one that's still missing, you need other spots.
- If three thrusters or fewer can do that, it has the fewest that can. A larger plan has none that
  could be left out, though a different plan may be smaller.
- No swap of one of its thrusters for another choice gains the same maneuvers and makes the weakest
  of them stronger. Forces and torques are compared as plain numbers, before any is turned down.
- With no spot line, a place is *taken* if a working thruster of yours is there. No swap of one
  thruster from a taken place to a free one gains the same maneuvers with an equal weakest gain. The
  rules above come first, so a taken place that's stronger still wins. To keep a place clear, use
  spot lines.
- A plan of two or more may not be the strongest, and the order of the lines in your file can change
  it. So it always ends with this comment, which you can paste too:

      # A better plan may exist. Try other spot lines, or another order.

## How sure is it?
All of the arithmetic is exact. `stet prove` checks the proofs, and `stet test --scripts` runs the
tests.

**These are proved for every ship.**
- The ship that's solved has just the parts and the working thrusters in your file, and no bad line
  gets through. Its balance point, and each thruster's force and turning, are right.
- Turning a mix down gives exactly N, and keeps it pure, in range and in the same proportions.
- Each suggested thruster is one of your choices, and has a name of its own.
- The verdict, the exit code, each Strength and throttle, and the lists of missing maneuvers and of
  thrusters that you can't lose agree with the answers that were found.

**These are checked on every run.** The search for answers isn't proved, but the checks are. If one
ever failed, the program would stop and print no report.
- No throttle is negative or above full power.
- Each mix is pure, and is the strongest pure one until you turn it down.
- A maneuver is called impossible only when no mix of the working thrusters can produce it.
- You can't afford to lose a thruster exactly when losing it would cost a maneuver.
- A plan gains all that your choices together could, and has no thruster to spare.

**Everything else is only tested,** partly against a brute-force model and by flying the printed
tables. That includes the following.
- The search ends in good time with answers that pass the checks, and its mixes waste no throttle.
- A plan follows the rules on the fewest thrusters and on swaps, and its lines can be pasted in.
- The rows are put together under the right headings, with the right names and the N that you typed.
- The command line is read correctly, and each complaint says what's wrong.

The proofs say nothing about a run that crashes or is cut short. They take the libraries' word for
how a line splits into words, what number a word spells and which names are the same.
