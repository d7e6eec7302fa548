// The laws of arithmetic on rational numbers that the proofs use.

import ./rational {
  Rational, add_ratios, compare_ratios, is_a_ratio, multiply_ratios, negate_ratio, one, zero,
}

pub proof fn zero_and_one(x: Rational) {
  claim x.plus(zero()) == x and zero().plus(x) == x
  claim x.times(one()) == x and x.times(zero()) == zero()

  is_a_ratio(x)
  compare_ratios(0, x.bottom, 0, 1)
}

pub proof fn sum_regroups(x: Rational, y: Rational, z: Rational) {
  claim x.plus(y).plus(z) == x.plus(y.plus(z))

  is_a_ratio(x)
  add_ratios(x.top * y.bottom + y.top * x.bottom, x.bottom * y.bottom, z.top, z.bottom)
  add_ratios(x.top, x.bottom, y.top * z.bottom + z.top * y.bottom, y.bottom * z.bottom)
}

pub proof fn sum_reorders(x: Rational, y: Rational, z: Rational) {
  claim x.plus(y).plus(z) == x.plus(z).plus(y)

  prove y.plus(z) == z.plus(y)

  sum_regroups(x, y, z)
}

pub proof fn product_regroups(x: Rational, y: Rational, z: Rational) {
  claim x.times(y).times(z) == x.times(y.times(z))

  is_a_ratio(x)
  is_a_ratio(z)
  multiply_ratios(x.top * y.top, x.bottom * y.bottom, z.top, z.bottom)
  multiply_ratios(x.top, x.bottom, y.top * z.top, y.bottom * z.bottom)
}

pub proof fn product_commutes(x: Rational, y: Rational) { claim x.times(y) == y.times(x) }

pub proof fn product_distributes(x: Rational, y: Rational, z: Rational) {
  claim x.times(y.plus(z)) == x.times(y).plus(x.times(z))

  (top, bottom) = (y.top * z.bottom + z.top * y.bottom, y.bottom * z.bottom)
  (a, b, c, d) = (x.top * y.top, x.bottom * y.bottom, x.top * z.top, x.bottom * z.bottom)
  is_a_ratio(x)
  multiply_ratios(x.top, x.bottom, top, bottom)
  add_ratios(a, b, c, d)
  compare_ratios(x.top * top, x.bottom * bottom, a * d + c * b, b * d)
}

pub proof fn product_reorders(x: Rational, y: Rational, z: Rational) {
  claim x.times(y).times(z) == x.times(z).times(y)

  product_commutes(y, z)
  product_regroups(x, y, z)
}

pub proof fn sum_scales(x: Rational, y: Rational, factor: Rational) {
  claim x.plus(y).times(factor) == x.times(factor).plus(y.times(factor))

  product_distributes(factor, x, y)
}

pub proof fn minus_sign_moves(x: Rational, y: Rational) {
  claim x.negated().times(y) == x.times(y.negated())

  is_a_ratio(x)
  multiply_ratios(-x.top, x.bottom, y.top, y.bottom)
  multiply_ratios(x.top, x.bottom, -y.top, y.bottom)
}

pub proof fn order_is_transitive(x: Rational, y: Rational, z: Rational) {
  require x.at_most(y), y.at_most(z)
  claim x.at_most(z)
}

pub proof fn order_is_antisymmetric(x: Rational, y: Rational) {
  claim (x.at_most(y) and y.at_most(x)) == (x == y)

  compare_ratios(x.top, x.bottom, y.top, y.bottom)
}

pub proof fn sum_keeps_order(x: Rational, more_x: Rational, y: Rational, more_y: Rational) {
  require x.at_most(more_x), y.at_most(more_y)
  claim x.plus(y).at_most(more_x.plus(more_y))

  mul_monotonic(x.top * more_x.bottom, more_x.top * x.bottom, y.bottom * more_y.bottom)
  mul_monotonic(y.top * more_y.bottom, more_y.top * y.bottom, x.bottom * more_x.bottom)
  compare_ratios(
    x.top * y.bottom + y.top * x.bottom,
    x.bottom * y.bottom,
    more_x.top * more_y.bottom + more_y.top * more_x.bottom,
    more_x.bottom * more_y.bottom,
  )
}

pub proof fn sum_cancels(x: Rational, y: Rational, both: Rational) {
  require x.plus(both).at_most(y.plus(both))
  claim x.at_most(y)

  sum_keeps_order(x.plus(both), y.plus(both), both.negated(), both.negated())
  sum_regroups(y, both, both.negated())
  negation_cancels(both)
  zero_and_one(x)
  zero_and_one(y)
}

pub proof fn sum_commutes(x: Rational, y: Rational) { claim x.plus(y) == y.plus(x) }

pub proof fn product_keeps_or_flips_order(x: Rational, y: Rational, factor: Rational) {
  require x.at_most(y)
  claim if zero().at_most(factor) { x.times(factor).at_most(y.times(factor)) }
  claim if factor.at_most(zero()) { y.times(factor).at_most(x.times(factor)) }

  (a, b) = (x.top * factor.top, x.bottom * factor.bottom)
  (c, d) = (y.top * factor.top, y.bottom * factor.bottom)
  compare_ratios(a, b, c, d)
  compare_ratios(c, d, a, b)
  mul_monotonic(x.top * y.bottom, y.top * x.bottom, max(factor.top, -factor.top) * factor.bottom)
}

pub proof fn sign_of_difference(x: Rational, y: Rational) {
  claim x.minus(y).at_most(zero()) == x.at_most(y)
  claim zero().at_most(x.minus(y)) == y.at_most(x)
  claim (x.minus(y) == zero()) == (x.at_most(y) and y.at_most(x))
  claim x.at_most(y) or y.at_most(x)

  (top, bottom) = (x.top * y.bottom - y.top * x.bottom, x.bottom * y.bottom)
  is_a_ratio(x)
  add_ratios(x.top, x.bottom, -y.top, y.bottom)
  compare_ratios(top, bottom, 0, 1)
}

pub proof fn negation_cancels(x: Rational) {
  claim x.negated().plus(x) == zero() and x.plus(x.negated()) == zero()
  claim x.negated().negated() == x

  is_a_ratio(x)
  negate_ratio(-x.top, x.bottom)
  sign_of_difference(x, x)
}

pub proof fn negation_distributes(x: Rational, y: Rational) {
  claim x.plus(y).negated() == x.negated().plus(y.negated())

  negate_ratio(x.top * y.bottom + y.top * x.bottom, x.bottom * y.bottom)
  add_ratios(-x.top, x.bottom, -y.top, y.bottom)
}

pub proof fn product_negates(x: Rational, y: Rational) {
  claim x.times(y).negated() == x.negated().times(y)

  is_a_ratio(y)
  negate_ratio(x.top * y.top, x.bottom * y.bottom)
  multiply_ratios(-x.top, x.bottom, y.top, y.bottom)
}

pub proof fn difference_adds_back(x: Rational, y: Rational) {
  claim y.plus(x.minus(y)) == x

  sum_regroups(x, y.negated(), y)
  negation_cancels(y)
  zero_and_one(x)
}

pub proof fn differences_swap(total: Rational, x: Rational, y: Rational) {
  require y.at_most(total.minus(x))
  claim x.at_most(total.minus(y))

  sum_reorders(total, x.negated(), y.negated())
  sign_of_difference(total.minus(y), x)
}

pub proof fn term_changes_sides(total: Rational, x: Rational, y: Rational) {
  claim total.minus(x).at_most(y) == total.at_most(x.plus(y))
  claim y.at_most(total.minus(x)) == x.plus(y).at_most(total)

  rest = total.minus(x)
  difference_adds_back(total, x)
  if rest.at_most(y) { sum_keeps_order(x, x, rest, y) }
  if total.at_most(x.plus(y)) { sum_cancels(rest, y, x) }
  if x.plus(y).at_most(total) { sum_cancels(y, rest, x) }
}

pub proof fn product_is_positive(x: Rational, y: Rational) {
  require not x.at_most(zero()), not y.at_most(zero())
  claim not x.times(y).at_most(zero())
}

pub proof fn inverse_undoes(factor: Rational, x: Rational) {
  require not factor.at_most(zero())
  claim not factor.inverse().at_most(zero()) and factor.inverse().times(factor) == one()
  claim x.times(factor).times(factor.inverse()) == x
  claim x.times(factor.inverse()).times(factor) == x

  is_a_ratio(factor)
  multiply_ratios(factor.bottom, factor.top, factor.top, factor.bottom)
  compare_ratios(factor.bottom * factor.top, factor.top * factor.bottom, 1, 1)
  product_regroups(x, factor, factor.inverse())
  zero_and_one(x)
}

pub proof fn positive_factor_keeps_order(factor: Rational, x: Rational, y: Rational) {
  require not factor.at_most(zero())
  claim factor.times(x).at_most(factor.times(y)) == x.at_most(y)

  inverse_undoes(factor, x)
  inverse_undoes(factor, y)
  if x.at_most(y) { product_keeps_or_flips_order(x, y, factor) }
  if x.times(factor).at_most(y.times(factor)) {
    product_keeps_or_flips_order(x.times(factor), y.times(factor), factor.inverse())
  }
}

pub proof fn scaling_keeps_order(x: Rational, y: Rational, factor: Rational) {
  require zero().at_most(x), x.at_most(y), zero().at_most(factor)
  claim zero().at_most(y.times(factor)) and x.times(factor).at_most(y.times(factor))

  order_is_transitive(zero(), x, y)
  product_keeps_or_flips_order(x, y, factor)
}

pub proof fn part_of_a_whole(share: Rational, whole: Rational) {
  require zero().at_most(share.times(whole)), not whole.at_most(share.times(whole))
  claim not whole.at_most(zero()) and zero().at_most(share) and not one().at_most(share)

  zero_and_one(whole)
  positive_factor_keeps_order(whole, zero(), share)
}

pub proof fn total_is_not_negative(total: Rational, x: Rational, y: Rational) {
  require zero().at_most(total), zero().at_most(x), zero().at_most(y)
  claim zero().at_most(total.plus(x.times(y)))
}

pub proof fn adding_keeps_above(least: Rational, x: Rational, more: Rational) {
  require least.at_most(x), zero().at_most(more)
  claim least.at_most(x.plus(more))

  sum_keeps_order(least, x, zero(), more)
  zero_and_one(least)
}
