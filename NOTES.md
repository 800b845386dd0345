# Notes

## Open questions about the spec
- **Is "unwanted turning" a torque, or the motion that follows?** It's taken as torque about the
  balance point. A lopsided ship can still wobble under a pure torque, and by a lot: if the parts of
  examples/scout.ship are taken as points, its pure yaw starts it rolling as fast as it yaws. The
  alternative is to cancel that too, by treating parts as points or asking for their shapes.
- **Which mix, when many are pure?** The strongest. Among equally strong ones, one with the least
  total throttle, so that no thrusters fire just to cancel each other. If they tie on that too, it
  can be any of them, but the same file always gets the same one.
- **When can't she afford to lose a thruster?** When losing it alone makes a possible maneuver
  impossible. A maneuver that only gets weaker doesn't count, so an engine of 1,000 isn't listed if
  it has a spare of 1. The alternative is to list a loss of more than some share of the strength.
- **Do invisible characters count in a name?** Yes, so `main` with a pasted zero-width space is a
  different thruster from `main`, though they look alike, and `--broken main` leaves it firing.
  The alternative is to ignore or refuse such characters, which emoji and some languages use.
- **Which thrusters are "working"?** All that she lists, except those that she names as broken.
- **Are masses whole numbers too?** Yes, like the coordinates. She can pick a smaller unit.

## Rules that must always hold
1. No throttle is ever negative or above full power.
2. A maneuver that's called pure really moves my ship that way, and leaves exactly zero unwanted
   force and turning.
3. A maneuver is called impossible only when no mix of my working thrusters can produce it.
4. The balance point is exactly where my parts balance, and turning is measured around it.
5. A thruster is listed as one that I can't afford to lose exactly when losing it costs a maneuver.
6. A line that can't be understood is pointed out to me, and is never skipped or guessed at.

## Other rules
- Only the first mistake in a file is reported, and then there's no report.
- A line ends with LF or CR LF. Any other line break in a comment, such as a lone CR, is a mistake
  if text follows it, since that text would look like a line of its own.
- A mass can be zero but not negative, and the whole ship has to weigh something.
- A thruster with no push is allowed, and never fires.
- Two thrusters can't share a name, even in different capitals. Parts can.
- A thruster's name can't hold a control character.
- `--broken` can be repeated, ignores capitals, and refuses a name that the ship doesn't have.
- A name that starts with a dash has to be joined to the option, as in `--broken=-x`.
- With `--broken`, the whole report is about the thrusters that still work. It lists the broken
  ones once each, as the file spells and orders them.
- `-` in place of the file reads standard input.
