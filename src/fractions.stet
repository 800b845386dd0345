// Exact fractions of any size, for showing to the user.
import big { Integer }

// A fraction in its lowest terms.
pub type Fraction { pub readonly numerator: Integer, pub readonly denominator: Integer }
  claim @denominator.value() > 0

// True if this fraction is exactly `top / bottom`.
pub spec fn Fraction.is_ratio(self, top: Int, bottom: Int) -> Bool {
  bottom > 0 and @numerator.value() * bottom == top * @denominator.value()
}

pub fn Fraction.new(top: Integer, bottom: Integer) -> Fraction {
  require bottom.sign() > 0
  claim result.is_ratio(top.value(), bottom.value())

  common = top.magnitude.gcd(bottom.magnitude).to_integer()
  denominator = divide_exactly(bottom, common)

  // The denominator stays positive, since it makes `bottom` with a factor that isn't negative.
  proof factors_are_positive(denominator.value(), common.value())
  Fraction { numerator: divide_exactly(top, common), denominator }
}

pub fn Fraction.is_above(self, other: Fraction) -> Bool {
  @numerator.mul(other.denominator).compare(other.numerator.mul(@denominator)) > 0
}

// A whole number compares with a fraction in the same way, however the fraction is written.
pub proof fn Fraction.compares_as(self, top: Int, bottom: Int, whole: Int) {
  require @is_ratio(top, bottom)
  claim (@numerator.value() > whole * @denominator.value()) == (top > whole * bottom)
}

// A fraction times `whole` over itself is `whole`, however the fraction is written.
pub proof fn Fraction.times_is_whole(self, top: Int, bottom: Int, factor: Fraction, whole: Int) {
  require @is_ratio(top, bottom)
  require factor.is_ratio(whole * @denominator.value(), @numerator.value())
  claim top * factor.numerator.value() == whole * bottom * factor.denominator.value()
}

proof fn factors_are_positive(a: Int, b: Int) {
  require b >= 0, a * b > 0
  claim a > 0 and b > 0
}

pub Fraction is Shown {
  fn text(self) -> Text {
    spec top = signed_decimal(@numerator.value())
    spec bottom = @denominator.value()
    claim result.bytes == if bottom == 1 { top } else { top + ['/'] + signed_decimal(bottom) }

    if @denominator.to_int() == 1 { "{@numerator}" } else { "{@numerator}/{@denominator}" }
  }
}

// Writes a positive fraction, times `factor`, to at most one decimal place. A rounded number is
// marked, so that it can't be taken for an exact one.
pub fn Fraction.roughly(self, factor: Int = 1) -> Text {
  require @numerator.sign() > 0, factor > 0
  spec top = @numerator.value() * factor * 10
  spec bottom = @denominator.value()
  spec nearest = (2 * top + bottom) / (2 * bottom)
  claim if top < bottom { result == "<0.1" }
  claim if top >= bottom and nearest * bottom == top { result.bytes == written_tenths(nearest) }
  claim if top >= bottom and nearest * bottom != top {
    result.bytes == ['~'] + written_tenths(nearest)
  }

  scaled = @numerator.mul_int(factor).mul_int(10)
  if scaled.compare(@denominator) < 0 { return "<0.1" }
  tenths = scaled.div_rounded(@denominator, :half_up) else panic("a denominator is never zero")
  mark = if tenths.mul(@denominator).compare(scaled) == 0 { "" } else { "~" }
  "{mark}{write_tenths(tenths)}"
}

spec fn written_tenths(tenths: Int) -> [u8] {
  whole = signed_decimal(tenths / 10)
  if tenths % 10 == 0 { whole } else { whole + ['.'] + signed_decimal(tenths % 10) }
}

fn write_tenths(tenths: Integer) -> Text {
  claim result.bytes == written_tenths(tenths.value())

  split = tenths.div_rem_truncated(Integer.from_int(10)) else panic("ten isn't zero")
  if split.remainder.is_zero() { "{split.quotient}" } else { "{split.quotient}.{split.remainder}" }
}

// Divides by a number that's known to be a factor.
pub fn divide_exactly(number: Integer, factor: Integer) -> Integer {
  claim result.value() * factor.value() == number.value()

  division = number.div_rem_truncated(factor) else panic("a factor is never zero")
  if not division.remainder.is_zero() { panic("a factor leaves no remainder") }
  division.quotient
}
