// A sum of many fractions. Adding to a long total takes time in step with its digits, so short
// terms are first added to each other, a few dozen at a time.
//
// The solver's Tab (residual.stet) does the same for balances. They're kept apart because the check
// of a shortfall relies on this one, so it's proved, and knows nothing of slivers.

import ./algebra
import ./fraction { Fraction }
import ./rational { Rational, zero }

pub type Total { earlier: Fraction, recent: Fraction }

pub spec fn Total.value(self) -> Rational { @earlier.value().plus(@recent.value()) }

pub fn Total.new() -> Total {
  claim result.value() == zero() by { algebra.zero_and_one(zero()) }

  Total { earlier: Fraction(0), recent: Fraction(0) }
}

pub fn Total.add(edit self, term: Fraction) {
  claim @value() == (old self).value().plus(term.value())

  proof algebra.sum_regroups(@earlier.value(), @recent.value(), term.value())
  @recent = @recent.add(term)
  if @recent.is_long() {
    proof algebra.zero_and_one(@value())
    (@earlier, @recent) = (@sum(), Fraction(0))
  }
}

pub fn Total.sum(self) -> Fraction {
  claim result.value() == @value()

  @earlier.add(@recent)
}
