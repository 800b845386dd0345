// A force or a torque that she gives on the command line.
import big { Integer }
import system

// This isn't a plain Integer, since that would be limited to 5,000 digits.
pub type Amount { pub readonly number: Integer }
  claim @number.value() > 0

pub Amount is Shown {
  fn text(self) -> Text { "{@number}" }
}

pub Amount is FromText {
  misfit = "has to be a whole number above zero"

  fn read(text: Str) -> Amount? {
    number = try Integer.parse_decimal(text, system.no_limit)
    if number.sign() > 0 { Amount { number } } else { none }
  }
}
