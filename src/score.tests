import big { Integer }

expect of(Fraction(1)) == 0
expect of(Fraction(1, 8)) == -3 * per_doubling
expect of(Fraction(3)) == 6_807_362_106

test "gains far beyond the range of a float have scores too" {
  (one, huge) = (Integer.from_int(1), Integer.from_int(3).shl(5000))
  expect of(Fraction.from_big(huge, one)) == 5000 * per_doubling + 6_807_362_106
  expect of(Fraction.from_big(one, huge)) == -5000 * per_doubling - 6_807_362_106
}

type Positive = Int where it > 0

test "scores add where gains multiply" (a: Positive, b: Positive, c: Positive, d: Positive) {
  (first, second) = (Fraction(a, b), Fraction(c, d))
  expect (of(first.mul(second)) - of(first) - of(second)).abs() <= 1
}
