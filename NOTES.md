# Notes

## Open questions about the spec
- Should other complaints give an invisible character's code too? If it's in a name in the file, that
  line is accepted, and `--broken left` gets "there's no thruster called left" with no code. Nor is
  there one for a refused N, PUSH, option or file name.

## Rules that must always hold
1. No throttle is ever negative or above full power.
2. A maneuver that's called pure really moves my ship that way, and leaves exactly zero unwanted
   force and turning.
3. A maneuver is called impossible only when no mix of my working thrusters can produce it.
4. The balance point is exactly where my parts balance, and turning is measured around it.
5. A thruster is listed as one that I can't afford to lose exactly when losing it costs a maneuver.
6. A line that can't be understood is pointed out to me, and is never skipped or guessed at.
7. If I paste every line of a plan into my file and run it with the same broken thrusters, `--force`
   and `--torque`, it's accepted, and I get exactly the maneuvers and strengths that I was promised.
8. A maneuver is "still missing" only when even all my choices together couldn't produce it.
9. Every suggested thruster is one of my choices, and is needed.
10. The Strength that I'm shown is what the throttles beside it really give.
11. Setting a strength never changes which thrusters fire for a maneuver, or their proportions.
12. With no spot line, a new thruster sits on a working one only if no swap to a free place does as
    well.
13. No number on my command line is ignored.

## Other rules
- Pure is about force, and torque around the balance point, and not about the motion that follows.
- The mix is the strongest pure one, and then one with the least total throttle. If mixes tie on
  both, it can be any of them, but the same file always gets the same one.
- `--force N` turns each slide's mix down to Strength N, and `--torque N` each spin's. A mix whose
  Strength is N or less stays as it is, in the firing table and in "With them added". A maneuver
  that can't reach N gets no warning beyond its Strength.
- Losing a thruster counts only if a maneuver goes, and not if it just gets weaker.
- A working thruster is one that isn't named as broken.
- Invisible characters count in a name, so `main` with a zero-width space isn't `main`.
- Invisible means what Unicode calls default ignorable. A byte order mark at the very start of a file
  is skipped, and doesn't count. A line that isn't UTF-8 is still searched for one that does.
- Only the first mistake in a file is reported, and then there's no report.
- A line ends with LF or CR LF. Any other line break in a comment, such as a lone CR, is a mistake
  if text follows it, since that text would look like a line of its own.
- A mass is whole. It can be zero but not negative, and the whole ship has to weigh something.
- A thruster with no push is allowed, and never fires.
- Two thrusters can't share a name, even in different capitals. Parts can.
- A thruster's name can't hold a control character.
- `--broken` can be repeated, ignores capitals, and refuses a name that the ship doesn't have.
- A name that starts with a dash has to be joined to the option, as in `--broken=-x`.
- With `--broken`, the whole report is about the thrusters that still work. It lists the broken
  ones once each, as the file spells and orders them.
- `-` in place of the file reads standard input.
- A spot's directions are in small letters, in any order, and may repeat. `push` with none after it
  is a mistake.
- `--suggest`, `--force` and `--torque` each take a whole number above zero, written as in the file
  and of any size. Giving one of them more than once is a mistake, whatever the values.
- The limit of 50 places also counts her thrusters' places when they stand in for spots, and holds
  even if the ship needs nothing. Without `--suggest` there's no limit.
- A plan gains all that every choice together would, with the fewest thrusters if three or fewer can
  do it, and otherwise with none to spare. No swap of one thruster strengthens its weakest gain.
  That goes by the strongest mixes, whatever `--force` and `--torque` say.
- A working thruster takes its place even if it has no push, or a broken one is there too. A
  suggested thruster doesn't take one, so several can share a free place.
- Suggested thrusters go in the order of the lines that first offer them, and within a line in the
  order forward, back, left, right, up, down.
- They're named new-1, new-2 and so on, skipping the file's thrusters' names, broken or not, in any
  capitals.
