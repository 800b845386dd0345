// Ships and helpers that several modules' tests share.
import big { Integer }
import ./amounts { Amount }
import ./ship_file
import ./ships { Ship }

// Builds a ship of mass 1 that balances at 0 0 0, from lines such as "at 0 1 0 push 1 0 0".
pub fn ship_with(thrusters: [Str]) -> Ship {
  var text = "part hull mass 1 at 0 0 0\n"
  for at, thruster in thrusters { text.add("thruster t{at} {thruster}\n") }
  ship_file.parse(text)
}

// It only flies straight if the outer thruster runs at a third of the inner one's throttle.
pub fn lopsided() -> Ship { ship_with(["at 0 1 0 push 1 0 0", "at 0 -3 0 push 1 0 0"]) }

pub fn integers(numbers: [Int]) -> List<Integer> { numbers.map(n => Integer.from_int(n)) }

pub fn amount(number: Int) -> Amount { Amount.read("{number}") else panic("it's above zero") }
