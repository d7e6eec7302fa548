// Exact fractions of any size. A yield is the product of every multiplier on a path, so no fixed
// width would hold it.

import big { Integer, Nat }
import ./lehmer
import ./rational { Rational, ratio, zero }

// A fraction is always in lowest terms, so `==` compares values. That part is only tested.
pub type Fraction { pub readonly numerator: Integer, pub readonly denominator: Integer }
  claim @denominator.value() > 0

Fraction is Equal

// The number that a fraction stands for.
pub spec fn Fraction.value(self) -> Rational { ratio(@top(), @bottom()) }

inline spec fn Fraction.top(self) -> Int { @numerator.value() }

inline spec fn Fraction.bottom(self) -> Int { @denominator.value() }

// `Fraction(9, 10)` is nine tenths, and `Fraction(80)` is eighty.
pub fn Fraction.new(numerator: Int, denominator: Int = 1) -> Fraction {
  require denominator != 0
  claim result.value() == ratio(numerator * denominator.sign(), denominator * denominator.sign())

  Fraction.from_big(Integer.from_int(numerator), Integer.from_int(denominator))
}

// The same as `new`, for numbers that may not fit in an Int.
pub fn Fraction.from_big(numerator: Integer, denominator: Integer) -> Fraction {
  spec sign = if denominator.value() < 0 { -1 } else { 1 }

  require not denominator.is_zero()
  claim result.value() == ratio(numerator.value() * sign, denominator.value() * sign) by {
    rational.compare_ratios(
      result.top(),
      result.bottom(),
      numerator.value() * sign,
      denominator.value() * sign,
    )
  }

  (top, bottom, _) = cancel(numerator, denominator)
  if bottom.negative {
    Fraction { numerator: top.neg(), denominator: bottom.neg() }
  } else {
    Fraction { numerator: top, denominator: bottom }
  }
}

pub fn Fraction.is_zero(self) -> Bool {
  claim result == (@value() == zero())

  @numerator.is_zero()
}

pub fn Fraction.is_negative(self) -> Bool {
  claim result == not zero().at_most(@value())

  prove @numerator.is_zero() == (@top() == 0)
  @numerator.negative
}

pub fn Fraction.is_positive(self) -> Bool { not @is_negative() and not @is_zero() }

// Returns -1, 0 or 1, as this fraction is less than, equal to or greater than `other`.
pub fn Fraction.compare(self, other: Fraction) -> Int {
  claim (result <= 0) == @value().at_most(other.value())
  claim (result >= 0) == other.value().at_most(@value())
  claim (result == 0) == (@value() == other.value())

  proof rational.compare_ratios(@top(), @bottom(), other.top(), other.bottom())
  proof rational.compare_ratios(other.top(), other.bottom(), @top(), @bottom())
  @numerator.mul(other.denominator).compare(other.numerator.mul(@denominator))
}

pub fn Fraction.exceeds(self, other: Fraction) -> Bool { @compare(other) > 0 }

pub fn Fraction.min(self, other: Fraction) -> Fraction {
  if @exceeds(other) { other } else { self }
}

pub fn Fraction.neg(self) -> Fraction {
  claim result.value() == @value().negated() by { rational.negate_ratio(@top(), @bottom()) }

  Fraction { numerator: @numerator.neg(), denominator: @denominator }
}

pub fn Fraction.add(self, other: Fraction) -> Fraction {
  claim result.value() == @value().plus(other.value()) by { is_sum(result, self, other) }

  (own_part, other_part, common) = cancel(@denominator, other.denominator)
  sum = @numerator.mul(other_part).add(other.numerator.mul(own_part))

  // Both are in lowest terms, so only a factor that their denominators share can cancel.
  (numerator, rest, _) = cancel(sum, common)
  Fraction { numerator, denominator: own_part.mul(other_part).mul(rest) }
}

pub fn Fraction.sub(self, other: Fraction) -> Fraction {
  claim result.value() == @value().minus(other.value())

  @add(other.neg())
}

pub fn Fraction.mul(self, other: Fraction) -> Fraction {
  claim result.value() == @value().times(other.value()) by { is_product(result, self, other) }

  // Canceling first is much cheaper when one side is short, as a multiplier usually is.
  (own_top, other_bottom, _) = cancel(@numerator, other.denominator)
  (other_top, own_bottom, _) = cancel(other.numerator, @denominator)
  Fraction { numerator: own_top.mul(other_top), denominator: own_bottom.mul(other_bottom) }
}

pub fn Fraction.div(self, divisor: Fraction) -> Fraction {
  require not divisor.is_zero()

  (top, bottom) = (divisor.denominator, divisor.numerator)
  @mul(Fraction {
    numerator: if bottom.negative { top.neg() } else { top },
    denominator: bottom.abs(),
  })
}

// Returns the nearest float, or none if the fraction is too large for one.
pub fn Fraction.to_float(self) -> F64? { @numerator.divide_to_float(@denominator) }

pub Fraction is Shown, FromText {
  // Writes "-3/4", or "5" for a whole number.
  fn text(self) -> Text {
    if @denominator.to_int() == 1 { "{@numerator}" } else { "{@numerator}/{@denominator}" }
  }

  // Reads a whole number, a ratio or a decimal, such as "5", "-3/4" or "0.97", exactly.
  fn read(text: Str) -> Fraction? {
    if text.strip_prefix("-") is some(rest) { return (try read_unsigned(rest)).neg() }
    read_unsigned(text.trim_prefix("+"))
  }
}

fn read_unsigned(text: Str) -> Fraction? {
  if text.cut('/') is (top, some(bottom)) {
    denominator = try read_digits(bottom)
    if denominator.is_zero() { return none }
    return Fraction.from_big(try read_digits(top), denominator)
  }

  (whole, after_point) = text.cut('.')
  places = after_point else ""
  Fraction.from_big(try read_digits(whole + places), Integer.from_int(10).pow(places.size))
}

// There's no limit on the digits, so that any result that was printed can be read back.
fn read_digits(digits: Str) -> Integer? {
  (try Nat.parse_decimal(digits, max_digits: digits.size)).to_integer()
}

// Divides two numbers by their greatest common divisor, which is returned third.
fn cancel(a: Integer, b: Integer) -> (Integer, Integer, Integer) {
  claim result.2.value() > 0
  claim a.value() == result.0.value() * result.2.value()
  claim b.value() == result.1.value() * result.2.value()

  common = lehmer.greatest_common_divisor(a.magnitude, b.magnitude).to_integer()
  if common.to_int() == 1 { return (copy a, copy b, common) }
  (divide_exactly(a, common), divide_exactly(b, common), common)
}

fn divide_exactly(number: Integer, factor: Integer) -> Integer {
  claim factor.value() != 0 and number.value() == result.value() * factor.value()

  division = number.div_rem_truncated(factor) else panic("a denominator is never 0")
  if not division.remainder.is_zero() { panic("a common divisor leaves no remainder") }
  division.quotient
}

proof fn is_sum(sum: Fraction, x: Fraction, y: Fraction) {
  spec top = x.top() * y.bottom() + y.top() * x.bottom()

  require sum.top() * (x.bottom() * y.bottom()) == top * sum.bottom()

  claim sum.value() == x.value().plus(y.value())

  rational.add_ratios(x.top(), x.bottom(), y.top(), y.bottom())
  rational.compare_ratios(sum.top(), sum.bottom(), top, x.bottom() * y.bottom())
}

proof fn is_product(product: Fraction, x: Fraction, y: Fraction) {
  require product.top() * (x.bottom() * y.bottom()) == x.top() * y.top() * product.bottom()
  claim product.value() == x.value().times(y.value())

  rational.multiply_ratios(x.top(), x.bottom(), y.top(), y.bottom())
  rational.compare_ratios(
    product.top(),
    product.bottom(),
    x.top() * y.top(),
    x.bottom() * y.bottom(),
  )
}
