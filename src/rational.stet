// The rational numbers, for claims. Nothing here is compiled. Each number has just one form, so
// `==` compares values.

import ./divisors { gcd, gcd_divides, gcd_scales }

pub spec type Rational { pub readonly top: Int, pub readonly bottom: Int }
  claim @bottom > 0 and gcd(@top, @bottom) == 1

// `top` divided by `bottom`.
pub spec fn ratio(top: Int, bottom: Int) -> Rational {
  opaque

  require bottom > 0
  claim result.top * bottom == top * result.bottom

  common = gcd(top, bottom)
  proof gcd_divides(top, bottom)
  proof gcd_scales(top / common, bottom / common, common)
  Rational { top: top / common, bottom: bottom / common }
}

pub spec fn zero() -> Rational { Rational { top: 0, bottom: 1 } }

pub spec fn one() -> Rational { Rational { top: 1, bottom: 1 } }

pub spec fn Rational.plus(self, other: Rational) -> Rational {
  opaque
  ratio(@top * other.bottom + other.top * @bottom, @bottom * other.bottom)
}

pub spec fn Rational.times(self, other: Rational) -> Rational {
  opaque
  ratio(@top * other.top, @bottom * other.bottom)
}

pub spec fn Rational.negated(self) -> Rational {
  opaque
  ratio(-@top, @bottom)
}

// This means nothing unless the number is positive.
pub spec fn Rational.inverse(self) -> Rational {
  opaque
  ratio(@bottom, max(@top, 1))
}

pub inline spec fn Rational.minus(self, other: Rational) -> Rational { @plus(other.negated()) }

pub spec fn Rational.at_most(self, other: Rational) -> Bool {
  opaque
  @top * other.bottom <= other.top * @bottom
}

proof fn form_is_unique(x: Rational, y: Rational) {
  claim (x == y) == (x.top * y.bottom == y.top * x.bottom)

  gcd_scales(x.top, x.bottom, y.bottom)
  gcd_scales(y.top, y.bottom, x.bottom)
}

pub proof fn is_a_ratio(x: Rational) { claim x == ratio(x.top, x.bottom) }

// The schoolbook formulas hold whether or not the ratios are in lowest terms.

pub proof fn compare_ratios(a: Int, b: Int, c: Int, d: Int) {
  require b > 0, d > 0
  claim (ratio(a, b) == ratio(c, d)) == (a * d == c * b)
  claim ratio(a, b).at_most(ratio(c, d)) == (a * d <= c * b)

  (x, y) = (ratio(a, b), ratio(c, d))
  form_is_unique(x, y)
}

pub proof fn add_ratios(a: Int, b: Int, c: Int, d: Int) {
  require b > 0, d > 0
  claim ratio(a, b).plus(ratio(c, d)) == ratio(a * d + c * b, b * d)

  (x, y) = (ratio(a, b), ratio(c, d))
  compare_ratios(x.top * y.bottom + y.top * x.bottom, x.bottom * y.bottom, a * d + c * b, b * d)
}

pub proof fn multiply_ratios(a: Int, b: Int, c: Int, d: Int) {
  require b > 0, d > 0
  claim ratio(a, b).times(ratio(c, d)) == ratio(a * c, b * d)

  (x, y) = (ratio(a, b), ratio(c, d))
  compare_ratios(x.top * y.top, x.bottom * y.bottom, a * c, b * d)
}

pub proof fn negate_ratio(a: Int, b: Int) {
  require b > 0
  claim ratio(a, b).negated() == ratio(-a, b)

  compare_ratios(-ratio(a, b).top, ratio(a, b).bottom, -a, b)
}
