# Notes

## Rules that must always hold
1. No throttle is ever negative or above full power.
2. A maneuver that's called pure really moves my ship that way, and leaves exactly zero unwanted
   force and turning.
3. A maneuver is called impossible only when no mix of my working thrusters can produce it.
4. The balance point is exactly where my parts balance, and turning is measured around it.
5. A thruster is listed as one that I can't afford to lose exactly when losing it costs a maneuver,
   and not when one just gets weaker.
6. A line that can't be understood is pointed out to me, and is never skipped or guessed at.
7. If I paste every line of a plan into my file and run it with the same broken thrusters, `--force`
   and `--torque`, it's accepted, and I get exactly the maneuvers and strengths that I was promised.
8. A maneuver is "still missing" only when even all my choices together couldn't produce it.
9. Every suggested thruster is one of my choices, and is needed.
10. The Strength that I'm shown is what the throttles beside it really give.
11. Setting a strength never changes which thrusters fire for a maneuver, or their proportions.
12. With no spot line, a new thruster sits on a working one only if no swap to a free place does as
    well.
13. No number on my command line is ignored.

## Other rules
### The file
- A line ends with LF or CR LF. Any other line break in a comment, such as a lone CR, is a mistake
  if text follows it, since that text would look like a line of its own.
- A mass can be zero but not negative, and the whole ship has to weigh something.
- A thruster with no push is allowed, and never fires.
- A thruster's name can't hold a control character, or be another thruster's. Parts can share one.
- Wherever names are compared, capitals don't count but invisible characters do, so `MAIN` is
  `main`, and `main` with a zero-width space isn't.
- A spot's directions are in small letters, in any order, and may repeat. `push` with none after it
  is a mistake.
- Only a refused line or a refused `--broken` name gets an invisible character's code, even if the
  line isn't UTF-8. Invisible means what Unicode calls default ignorable. A byte order mark at the
  very start of a file is skipped, and doesn't count.

### The command line
- `-` in place of the file reads standard input.
- PUSH and N are written like the numbers in the file, and can be any size.
- `--broken` can be repeated. A name that starts with a dash is joined to it, as in `--broken=-x`.

### The report
- Of the strongest pure mixes, the table has one with the least total throttle. If mixes tie on that
  too, it can be any of them, but the same file always gets the same one.
- With `--broken`, the whole report is about the working thrusters, which are those that weren't
  named. It lists the broken ones once each, as the file spells and orders them.

### Plans
- The limit of 50 places also counts my thrusters' places when they stand in for spots, and holds
  even if the ship needs nothing. Without `--suggest` there's no limit.
- A working thruster takes its place even if it has no push, or a broken one is there too. A
  suggested thruster doesn't take one, so several can share a free place.
- Suggested thrusters go in the order of the lines that first offer them, and within a line in the
  order forward, back, left, right, up, down. They're named new-1, new-2 and so on, skipping the
  names of the file's thrusters, broken or not.
