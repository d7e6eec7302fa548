// A gain's score is its logarithm, as a whole number. Scores add where gains multiply, so they rank
// most routes without any arithmetic on long fractions.

import ./fraction { Fraction }

const per_doubling = 1 << 32

// The result is within 1 of the true score, however long, large or small the gain is.
pub fn of(gain: Fraction) -> Int {
  require gain.is_positive()

  // Whole doublings are counted exactly, which leaves a number between 1/2 and 2 for the float.
  doublings = gain.numerator.magnitude.bit_length() - gain.denominator.magnitude.bit_length()
  (top, bottom) = (gain.numerator.shl(max(-doublings, 0)), gain.denominator.shl(max(doublings, 0)))
  rest = top.divide_to_float(bottom) else panic("the rest is less than 2")
  rest_score = (rest.log2() * F64(per_doubling)).round().to_int() else panic("the rest is positive")
  doublings * per_doubling + rest_score
}

// About the gain that has this score. It's 0 or infinite if it's beyond the range of a float.
pub fn to_gain(score: Int) -> F64 { F64(2).pow(F64(score) / F64(per_doubling)) }
