// Ships and helpers that several modules' tests share.
import big { Integer }
import ./amounts { Amount }
import ./blueprints { Blueprint }
import ./breakdowns { working_ship }
import ./mixes { Mix }
import ./ship_file
import ./ships { Ship }

pub const scout: [u8] = embed "../examples/scout.ship"

// Its mass isn't 1, so a torque that was still multiplied by the mass would show.
pub const tug = """
  part hull mass 3 at 0 0 0
  part dish mass 1 at 0 1 0
  thruster left at -2 1 0 push 6 0 0
  thruster right at -2 -1 0 push 6 0 0
  """

pub const tug_with_brake = "{tug}\nthruster brake at 3 0 0 push -5 0 0"
pub const tug_with_spots: [u8] = embed "../examples/tug.ship"

pub fn ship_from(file: Str) -> Ship { working_ship(ship_file.parse(file), []) }

// It gives a ship a mass of 1, which balances at 0 0 0.
pub const hull = "part hull mass 1 at 0 0 0\n"

// Reads a file that has the hull, and then these lines.
pub fn hull_with(lines: Str) -> Blueprint { ship_file.parse("{hull}{lines}") }

// Names the thrusters t0, t1 and so on, given the rest of each line, such as "at 0 1 0 push 1 0 0".
pub fn thruster_lines(thrusters: [Text]) -> Text {
  List.filled_by(thrusters.size, at => "thruster t{at} {thrusters[at]}\n").join("")
}

pub fn ship_with(thrusters: [Text]) -> Ship { ship_from("{hull}{thruster_lines(thrusters)}") }

// It only flies straight if the outer thruster runs at a third of the inner one's throttle.
pub fn lopsided() -> Ship { ship_with(["at 0 1 0 push 1 0 0", "at 0 -3 0 push 1 0 0"]) }

// Returns none if a throttle is out of range.
pub fn try_mix(shares: [Int], full: Int) -> Mix? {
  Mix.of(shares.map(share => Integer.from_int(share)), Integer.from_int(full))
}

pub fn mix(shares: [Int], full: Int) -> Mix { try_mix(shares, full) else panic("it's in range") }

pub fn amount(number: Int) -> Amount { Amount.read("{number}") else panic("it's above zero") }
