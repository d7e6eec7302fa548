// Exact fractions of any size. A yield is the product of every multiplier on a path, so no fixed
// width would hold it.

import big { Integer, Nat }
import ./algebra
import ./divisors { gcd }
import ./lehmer
import ./rational { Rational, one, ratio, zero }

// A fraction is always in lowest terms, so `==` compares values.
pub type Fraction { pub readonly numerator: Integer, pub readonly denominator: Integer }
  claim @denominator.value() > 0 and gcd(@numerator.value(), @denominator.value()) == 1

Fraction is Equal

// The number that a fraction stands for.
pub spec fn Fraction.value(self) -> Rational { ratio(@top(), @bottom()) }

pub proof fn equal_just_when_values_are(x: Fraction, y: Fraction) {
  claim (x == y) == (x.value() == y.value())

  x.numerator.equals_by_value(y.numerator)
  x.denominator.equals_by_value(y.denominator)
}

inline spec fn Fraction.top(self) -> Int { @numerator.value() }

inline spec fn Fraction.bottom(self) -> Int { @denominator.value() }

// `Fraction(9, 10)` is nine tenths, and `Fraction(80)` is eighty.
pub fn Fraction.new(numerator: Int, denominator: Int = 1) -> Fraction {
  require denominator != 0
  claim result.value() == ratio(numerator * denominator.sign(), denominator * denominator.sign())

  Fraction.from_big(Integer.from_int(numerator), Integer.from_int(denominator))
}

// The same as `new`, for numbers that may not fit in an Int.
pub fn Fraction.from_big(numerator: Integer, denominator: Integer) -> Fraction {
  spec sign = if denominator.value() < 0 { -1 } else { 1 }

  require not denominator.is_zero()
  claim result.value() == ratio(numerator.value() * sign, denominator.value() * sign) by {
    rational.compare_ratios(
      result.top(),
      result.bottom(),
      numerator.value() * sign,
      denominator.value() * sign,
    )
  }

  (top, bottom, _) = if denominator.negative {
    cancel(numerator.neg(), denominator.neg())
  } else {
    cancel(numerator, denominator)
  }

  Fraction { numerator: top, denominator: bottom }
}

pub fn Fraction.is_zero(self) -> Bool {
  claim result == (@value() == zero())

  @numerator.is_zero()
}

pub fn Fraction.is_negative(self) -> Bool {
  claim result == not zero().at_most(@value())

  prove @numerator.is_zero() == (@top() == 0)
  @numerator.negative
}

pub fn Fraction.is_positive(self) -> Bool {
  claim result == not @value().at_most(zero())

  not @is_negative() and not @is_zero()
}

// Returns -1, 0 or 1, as this fraction is less than, equal to or greater than `other`.
pub fn Fraction.compare(self, other: Fraction) -> Int {
  claim -1 <= result <= 1
  claim (result <= 0) == @value().at_most(other.value())
  claim (result >= 0) == other.value().at_most(@value())
  claim (result == 0) == (@value() == other.value())

  proof rational.compare_ratios(@top(), @bottom(), other.top(), other.bottom())
  if other.is_zero() { return @numerator.sign() }
  @numerator.mul(other.denominator).compare(other.numerator.mul(@denominator))
}

pub fn Fraction.exceeds(self, other: Fraction) -> Bool {
  claim result == not @value().at_most(other.value())

  @compare(other) > 0
}

pub fn Fraction.min(self, other: Fraction) -> Fraction {
  claim result == self or result == other
  claim result.value().at_most(@value()) and result.value().at_most(other.value())

  if @exceeds(other) { other } else { self }
}

pub fn Fraction.neg(self) -> Fraction {
  claim result.value() == @value().negated() by { rational.negate_ratio(@top(), @bottom()) }

  proof divisors.gcd_ignores_sign(@top(), @bottom())
  Fraction { numerator: @numerator.neg(), denominator: @denominator }
}

pub fn Fraction.add(self, other: Fraction) -> Fraction {
  claim result.value() == @value().plus(other.value()) by {
    if other.is_zero() { algebra.zero_and_one(@value()) } else { is_sum(result, self, other) }
  }

  // Most demands and least amounts are 0, and setting them aside shouldn't take time.
  if other.is_zero() { return self }

  (own_part, other_part, common) = cancel(@denominator, other.denominator)
  sum = @numerator.mul(other_part).add(other.numerator.mul(own_part))

  // Both are in lowest terms, so only a factor that their denominators share can cancel.
  (numerator, rest, canceled) = cancel(sum, common)
  spec parts = own_part.value() * other_part.value()
  prove gcd(numerator.value(), parts * rest.value()) == 1 by {
    sum_is_coprime(self, other, own_part.value(), other_part.value(), common.value())
    divisors.factors_are_coprime(numerator.value(), canceled.value(), parts, 1)
    divisors.coprime_to_product(numerator.value(), parts, rest.value())
  }

  Fraction { numerator, denominator: own_part.mul(other_part).mul(rest) }
}

pub fn Fraction.sub(self, other: Fraction) -> Fraction {
  claim result.value() == @value().minus(other.value())

  @add(other.neg())
}

pub fn Fraction.mul(self, other: Fraction) -> Fraction {
  claim result.value() == @value().times(other.value()) by { is_product(result, self, other) }

  // Canceling first is much cheaper when one side is short, as a multiplier usually is.
  (own_top, other_bottom, first) = cancel(@numerator, other.denominator)
  (other_top, own_bottom, second) = cancel(other.numerator, @denominator)
  spec (a, b) = (own_top.value(), own_bottom.value())
  spec (c, d) = (other_top.value(), other_bottom.value())
  prove gcd(a * c, b * d) == 1 by {
    divisors.factors_are_coprime(a, first.value(), b, second.value())
    divisors.factors_are_coprime(c, second.value(), d, first.value())

    // The top shares nothing with either factor of the bottom.
    divisors.product_is_coprime(a, c, b)

    // This is the other factor.
    divisors.product_is_coprime(a, c, d)
    divisors.coprime_to_product(a * c, b, d)
  }

  Fraction { numerator: own_top.mul(other_top), denominator: own_bottom.mul(other_bottom) }
}

pub fn Fraction.div(self, divisor: Fraction) -> Fraction {
  require not divisor.is_zero()
  claim result.value().times(divisor.value()) == @value() by {
    algebra.product_regroups(@value(), divisor.inverse().value(), divisor.value())
    algebra.zero_and_one(@value())
  }

  @mul(divisor.inverse())
}

fn Fraction.inverse(self) -> Fraction {
  require not @is_zero()
  claim result.value().times(@value()) == one() by {
    rational.multiply_ratios(result.top(), result.bottom(), @top(), @bottom())
    rational.compare_ratios(result.top() * @top(), result.bottom() * @bottom(), 1, 1)
  }

  spec size = max(@top(), -@top())
  proof divisors.gcd_commutes(size, @bottom())
  proof divisors.gcd_ignores_sign(@bottom(), size)
  Fraction {
    numerator: if @numerator.negative { @denominator.neg() } else { @denominator },
    denominator: @numerator.abs(),
  }
}

// Whether a sum with this fraction takes much more time than one of ordinary input does.
internal fn Fraction.is_long(self) -> Bool { @denominator.magnitude.bit_length() >= 512 }

// The greatest whole number that isn't more than this fraction.
internal fn Fraction.floor(self) -> Fraction {
  division = @numerator.div_rem_floor(@denominator) else panic("a denominator is never 0")
  Fraction.from_big(division.quotient, Integer.from_int(1))
}

// The least whole number that isn't less than this fraction.
internal fn Fraction.ceil(self) -> Fraction { @neg().floor().neg() }

// Returns the nearest float, or none if the fraction is too large for one.
pub fn Fraction.to_float(self) -> F64? { @numerator.divide_to_float(@denominator) }

pub Fraction is Shown, FromText {
  // Writes "-3/4", or "5" for a whole number.
  fn text(self) -> Text {
    if @denominator.to_int() == 1 { "{@numerator}" } else { "{@numerator}/{@denominator}" }
  }

  // Reads a whole number, a ratio or a decimal, such as "5", "-3/4" or "0.97", exactly.
  fn read(text: Str) -> Fraction? {
    if text.strip_prefix("-") is some(rest) { return (try read_unsigned(rest)).neg() }
    read_unsigned(text.trim_prefix("+"))
  }
}

fn read_unsigned(text: Str) -> Fraction? {
  if text.cut('/') is (top, some(bottom)) {
    denominator = try read_digits(bottom)
    if denominator.is_zero() { return none }
    return Fraction.from_big(try read_digits(top), denominator)
  }

  (whole, after_point) = text.cut('.')
  places = after_point else ""
  Fraction.from_big(try read_digits(whole + places), Integer.from_int(10).pow(places.size))
}

// There's no limit on the digits, so that any result that was printed can be read back.
fn read_digits(digits: Str) -> Integer? {
  (try Nat.parse_decimal(digits, max_digits: digits.size)).to_integer()
}

// Divides two numbers by their greatest common divisor, which is returned third.
fn cancel(a: Integer, b: Integer) -> (Integer, Integer, Integer) {
  proved require b.value() > 0
  claim result.1.value() > 0 and result.2.value() > 0
  claim a.value() == result.0.value() * result.2.value()
  claim b.value() == result.1.value() * result.2.value()
  claim gcd(result.0.value(), result.1.value()) == 1 by {
    divisors.gcd_ignores_sign(a.value(), b.value())
    divisors.gcd_scales(result.0.value(), result.1.value(), result.2.value())
  }

  common = lehmer.greatest_common_divisor(a.magnitude, b.magnitude).to_integer()
  if common.to_int() == 1 { return (copy a, copy b, common) }
  (divide_exactly(a, common), divide_exactly(b, common), common)
}

fn divide_exactly(number: Integer, factor: Integer) -> Integer {
  claim factor.value() != 0 and number.value() == result.value() * factor.value()

  division = number.div_rem_truncated(factor) else panic("a denominator is never 0")
  if not division.remainder.is_zero() { panic("a common divisor leaves no remainder") }
  division.quotient
}

proof fn is_sum(sum: Fraction, x: Fraction, y: Fraction) {
  spec top = x.top() * y.bottom() + y.top() * x.bottom()

  require sum.top() * (x.bottom() * y.bottom()) == top * sum.bottom()

  claim sum.value() == x.value().plus(y.value())

  rational.add_ratios(x.top(), x.bottom(), y.top(), y.bottom())
  rational.compare_ratios(sum.top(), sum.bottom(), top, x.bottom() * y.bottom())
}

// Before it's reduced, a sum's numerator shares no factor with the parts of the two denominators
// that they don't have in common.
proof fn sum_is_coprime(x: Fraction, y: Fraction, x_part: Int, y_part: Int, common: Int) {
  require x_part > 0, y_part > 0, gcd(x_part, y_part) == 1
  require x.bottom() == x_part * common, y.bottom() == y_part * common
  claim gcd(x.top() * y_part + y.top() * x_part, x_part * y_part) == 1

  divisors.factors_are_coprime(x.top(), 1, x_part, common)
  divisors.product_is_coprime(x.top(), y_part, x_part)
  divisors.mixing_keeps_gcd(x.top() * y_part, x_part, 1, y.top(), 0, 1)

  divisors.factors_are_coprime(y.top(), 1, y_part, common)

  // The same goes for the other part.
  divisors.product_is_coprime(y.top(), x_part, y_part)
  divisors.mixing_keeps_gcd(y.top() * x_part, y_part, 1, x.top(), 0, 1)

  divisors.coprime_to_product(x.top() * y_part + y.top() * x_part, x_part, y_part)
}

proof fn is_product(product: Fraction, x: Fraction, y: Fraction) {
  require product.top() * (x.bottom() * y.bottom()) == x.top() * y.top() * product.bottom()
  claim product.value() == x.value().times(y.value())

  rational.multiply_ratios(x.top(), x.bottom(), y.top(), y.bottom())
  rational.compare_ratios(
    product.top(),
    product.bottom(),
    x.top() * y.top(),
    x.bottom() * y.bottom(),
  )
}
