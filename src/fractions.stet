// Exact fractions of any size, for showing to the user.
import big { Integer }

// A fraction in its lowest terms.
pub type Fraction { pub readonly numerator: Integer, pub readonly denominator: Integer }
  claim @denominator.value() > 0

// True if this fraction is exactly `top / bottom`.
pub spec fn Fraction.is_ratio(self, top: Int, bottom: Int) -> Bool {
  bottom > 0 and @numerator.value() * bottom == top * @denominator.value()
}

pub fn Fraction.new(top: Integer, bottom: Integer) -> Fraction {
  require bottom.sign() > 0
  claim result.is_ratio(top.value(), bottom.value())

  common = top.magnitude.gcd(bottom.magnitude).to_integer()
  Fraction { numerator: divide_exactly(top, common), denominator: divide_exactly(bottom, common) }
}

pub Fraction is Shown {
  fn text(self) -> Text {
    if @denominator.to_int() == 1 { "{@numerator}" } else { "{@numerator}/{@denominator}" }
  }
}

// Writes a positive fraction, times `factor`, to at most one decimal place. A rounded number is
// marked, so that it can't be taken for an exact one.
pub fn Fraction.roughly(self, factor: Int = 1) -> Text {
  require @numerator.sign() > 0, factor > 0

  scaled = @numerator.mul_int(factor).mul_int(10)
  if scaled.compare(@denominator) < 0 { return "<0.1" }
  tenths = scaled.div_rounded(@denominator, :half_up) else panic("a denominator is never zero")
  mark = if tenths.mul(@denominator) == scaled { "" } else { "~" }
  digits = "{tenths}".pad_start(2, '0')
  "{mark}{digits[..digits.size - 1]}.{digits[digits.size - 1..]}".trim_suffix(".0")
}

// Divides by a number that's known to be a factor.
pub fn divide_exactly(number: Integer, factor: Integer) -> Integer {
  claim result.value() * factor.value() == number.value()

  division = number.div_rem_truncated(factor) else panic("a factor is never zero")
  if not division.remainder.is_zero() { panic("a factor leaves no remainder") }
  division.quotient
}
