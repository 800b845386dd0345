# Reviews

## 2027-01-07, at 70313ce: no bug found

### What I tried
- **Answers.** 5,409 random ships of up to 14 thrusters, with ties, zero pushes and 20-digit numbers,
  and with `--broken`, `--suggest`, `--force` and `--torque` together. A separate exact solver agreed
  on the balance point, the Strengths, the least total throttle, the missing maneuvers and the
  thrusters that she can't lose. Every printed mix was pure, in range and in its old proportions.
  Every plan kept its promises when pasted in. Where there were up to 24 choices, no plan broke the
  rule on the fewest thrusters or the one on swaps.
- **Odd input.** Bad, signed, empty and 100,000-digit values of N. A byte order mark, CR LF, lone CRs,
  UTF-16, Latin-1, accents and emoji in names. A file given twice over, cut at every byte, or reached
  through a link. A folder, the report piped back in, closed input and a full disk.
- **Speed.** 15,884 runs of `--suggest` with 50 spot lines and up to 100 thrusters took at most 2 s
  each, and none panicked. Ten layouts of 4,000 thrusters took at most 1.5 s, or 17 s with `--suggest`.

### For the owner to decide
Each of these is as README.md or NOTES.md says, but could hurt a user.
1. **A maneuver that can't reach N gets no warning.** `examples/scout.ship --force 20` slides forward
   with 20, back with 10 and left with 8, and exits with 0. Only the Strength column shows that the
   ship still lurches. This is the open question in NOTES.md.
2. **A bad N is accepted if the option is given again.** `examples/tug.ship --force abc --force 8`
   prints a report, though the ticket says that anything but a whole number above zero exits with 2.
3. **Offering one more spot can make the plan larger.** With `part hull mass 1 at 0 0 0`, spots at
   `0 1 0`, `-2 0 -1` and `2 -1 0`, and `--suggest 5`, 7 thrusters gain all twelve maneuvers. Add a
   spot at `0 -1 1`, and it suggests 10. The report doesn't say that fewer might do.
4. **A part that's pasted twice counts twice.** Repeating the tug's `dish` line moves the balance
   point from y = 1/4 to y = 2/5 with no warning, while a repeated thruster is refused.

You've already settled two others, which still hold: a lopsided ship wobbles under a pure torque, and
`--broken main` leaves a `main` with a zero-width space firing.
