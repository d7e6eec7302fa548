// An exact amount in a flow that's being worked on.
//
// The last step toward a shortfall's share adds some multiple of one tiny fraction, the sliver, to
// nearly every amount. The sliver can have thousands of digits, and a sum of two such numbers takes
// milliseconds to reduce. So an amount keeps count of its slivers, and doesn't add them in.
//
// The sliver is the last bit of a stretch (shares.stet). The check knows nothing of slivers, so
// it's given each amount in terms of the whole stretch instead (stretched.stet).

import ./fraction { Fraction }
import ./score as scores

// Amounts that meet in a sum or a comparison must have the same sliver, or none.
pub type Amount { pub readonly base: Fraction, slivers: Box<Slivers>? }

// The count is never 0. The sign is that of the whole amount, which is never 0 either.
data Slivers { count: Fraction, sliver: Frozen<Sliver>, sign: Int }

data Sliver { size: Fraction, score: Int }

pub fn Amount.new(take base: Fraction) -> Amount { Amount { base, slivers: none } }

pub fn Amount.one_sliver(size: Fraction) -> Amount {
  require size.is_positive()

  with_slivers(Fraction(0), Fraction(1), Frozen.of(Sliver { size, score: scores.of(size) }))
}

fn with_slivers(take base: Fraction, take count: Fraction, sliver: Frozen<Sliver>) -> Amount {
  if count.is_zero() { return Amount(base) }

  sign = sign_of(base, count, sliver)
  if sign == 0 { return Amount(Fraction(0)) }
  Amount { base, slivers: Box.of(Slivers { count, sliver, sign }) }
}

fn sign_of(base: Fraction, count: Fraction, sliver: Sliver) -> Int {
  (base_sign, count_sign) = (base.numerator.sign(), count.numerator.sign())
  if base_sign != -count_sign { return count_sign }

  // Each of the three scores is off by at most 1.
  (base_size, count_size) = (without_sign(base), without_sign(count))
  lead = scores.of(base_size) - scores.of(count_size) - sliver.score
  base_sign
    * if lead.abs() > 3 { lead.sign() } else { base_size.div(count_size).compare(sliver.size) }
}

fn without_sign(number: Fraction) -> Fraction {
  if number.is_negative() { number.neg() } else { number }
}

pub fn Amount.sliver_count(self) -> Fraction { @slivers?.count else Fraction(0) }

// Adds the slivers in, which is slow if there are any.
pub fn Amount.to_fraction(self) -> Fraction {
  own = @slivers else return @base
  @base.add(own.count.mul(own.sliver.size))
}

// The amount has to be positive.
pub fn Amount.score(self) -> Int { scores.of(@to_fraction()) }

pub fn Amount.is_long(self) -> Bool {
  @base.is_long() or (@slivers is some(own) and own.count.is_long())
}

fn Amount.sign(self) -> Int { @slivers?.sign else @base.numerator.sign() }

pub fn Amount.is_zero(self) -> Bool { @sign() == 0 }

pub fn Amount.is_positive(self) -> Bool { @sign() > 0 }

pub fn Amount.is_negative(self) -> Bool { @sign() < 0 }

pub fn Amount.exceeds(self, other: Amount) -> Bool {
  if @slivers is none and other.slivers is none { return @base.exceeds(other.base) }
  @sub(other).is_positive()
}

pub fn Amount.equals(self, other: Amount) -> Bool {
  if @slivers is none and other.slivers is none { return @base == other.base }
  @sub(other).is_zero()
}

pub fn Amount.min(self, other: Amount) -> Amount {
  if @exceeds(other) { other } else { self }
}

// As much of the amount as there's room for. A room of none is no limit.
pub fn Amount.fitted(self, room: Amount?) -> Amount {
  if room is some(most) { @min(most) } else { self }
}

pub fn Amount.neg(self) -> Amount {
  own = @slivers else return Amount(@base.neg())
  negated = Slivers { count: own.count.neg(), sliver: own.sliver, sign: -own.sign }
  Amount { base: @base.neg(), slivers: Box.of(negated) }
}

pub fn Amount.add(self, other: Amount) -> Amount {
  base = @base.add(other.base)
  either = @slivers else other.slivers else return Amount(base)
  with_slivers(base, @sliver_count().add(other.sliver_count()), either.sliver)
}

pub fn Amount.sub(self, other: Amount) -> Amount { @add(other.neg()) }

pub fn Amount.mul(self, factor: Fraction) -> Amount {
  own = @slivers else return Amount(@base.mul(factor))
  with_slivers(@base.mul(factor), own.count.mul(factor), own.sliver)
}

pub fn Amount.div(self, divisor: Fraction) -> Amount {
  require not divisor.is_zero()

  own = @slivers else return Amount(@base.div(divisor))
  with_slivers(@base.div(divisor), own.count.div(divisor), own.sliver)
}
