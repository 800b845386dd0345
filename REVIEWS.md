# Reviews

## 2027-01-07, at 70313ce: no bug found

### What I tried
- **Answers.** 5,409 random ships of up to 14 thrusters, with ties, zero pushes and 20-digit numbers,
  and with `--broken`, `--suggest`, `--force` and `--torque` together. A separate exact solver agreed
  on the balance point, the Strengths, the least total throttle, the missing maneuvers and the
  thrusters that she can't lose. Every printed mix was pure, in range and in its old proportions.
  Every plan kept its promises when pasted in. Where there were up to 24 choices, no plan broke the
  rule on the fewest thrusters or the one on swaps.
- **Odd input.** Bad, signed, empty and 100,000-digit values of N. A byte order mark, CR LF, lone CRs,
  UTF-16, Latin-1, accents and emoji in names. A file given twice over, cut at every byte, or reached
  through a link. A folder, the report piped back in, closed input and a full disk.
- **Speed.** 15,884 runs of `--suggest` with 50 spot lines and up to 100 thrusters took at most 2 s
  each, and none panicked. Ten layouts of 4,000 thrusters took at most 1.5 s, or 17 s with `--suggest`.

### For the owner to decide
Each of these is as README.md or NOTES.md says, but could hurt a user.
1. **A maneuver that can't reach N gets no warning.** `examples/scout.ship --force 20` slides forward
   with 20, back with 10 and left with 8, and exits with 0. Only the Strength column shows that the
   ship still lurches. This is the open question in NOTES.md.
2. **A bad N is accepted if the option is given again.** `examples/tug.ship --force abc --force 8`
   prints a report, though the ticket says that anything but a whole number above zero exits with 2.
3. **Offering one more spot can make the plan larger.** With `part hull mass 1 at 0 0 0`, spots at
   `0 1 0`, `-2 0 -1` and `2 -1 0`, and `--suggest 5`, 7 thrusters gain all twelve maneuvers. Add a
   spot at `0 -1 1`, and it suggests 10. The report doesn't say that fewer might do.
4. **A part that's pasted twice counts twice.** Repeating the tug's `dish` line moves the balance
   point from y = 1/4 to y = 2/5 with no warning, while a repeated thruster is refused.

You've already settled two others, which still hold: a lopsided ship wobbles under a pure torque, and
`--broken main` leaves a `main` with a zero-width space firing.

## 2027-01-07, at b84b304: no bug found

### What I tried
I looked where the review above didn't. The answers were checked by a new, separate exact solver.
- **Plans at the limit.** 1,358 ships with 50 places, up to 300 choices and a broken thruster. Each
  plan kept its promises, had no thruster to spare, and stood up to every swap. Each plan of two or
  three was also compared with every plan that's one smaller. In 3,339 more, I took three thrusters
  off a ship that steers and hid their places among 50. The plan always mended it with three or fewer.
- **Larger ships and numbers.** 3,473 ships of 15 to 80 thrusters, including mirrored, nearly flat
  and nearly one-way ones, and 1,063 with numbers next to powers of two from 2^31 to 2^256. The
  Strengths, Powers, least total throttle and both lists were right, and every mix was pure, in range
  and in its lowest terms, with and without `--force` and `--torque`.
- **Odd input.** Names that look like keywords, options or lists (`push`, `--help`, `a,b`), in the
  file and after `--broken`. Names that look alike. One place spelled with `0`, `-0` and `+00`, at
  the limit of 50. Numbers such as `1,000`, `1e3` and `−5`. Odd file names, typing at a terminal, and
  slow pipes on either side.
- **Speed.** A million parts, 200,000 spot lines, 2,000 broken thrusters, thousands of copies of a
  few thrusters, and rings with PUSH from 1 to a billion each took under 2 s. 20,000 thrusters took
  11 s, and 100 thrusters with 1,000-digit numbers took 31 s.

### For the owner to decide
Both follow the rules that you gave for `--suggest`, but could hurt a user. The four above still stand.
1. **The order of the spot lines can make the weakest gain 43 times weaker.** With
   `part hull mass 1 at 0 0 0`, spots at `5 4 -5`, `-5 5 -5` and `4 -4 4`, and `--suggest 5`, the plan
   has 7 thrusters and its weakest gain is 1/9, shown as `force ~0.1`. List the spots in reverse, and
   7 thrusters give at least 81/17, or `force ~4.8`. No single swap improves the first plan, and the
   report doesn't say that a much stronger one may exist.
2. **With no spot line, the plan may be one that she can't build.**
   `examples/scout.ship --broken brake --suggest 10` puts the new thruster at `5 -1 0`, where
   `nose-right` already is, though the broken brake's own place gives the same force of 10.
