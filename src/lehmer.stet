// The greatest common divisor of long numbers, by Lehmer's method. `big` has one too, but that one
// has no claims, so nothing could be proved about lowest terms with it.

import big { Integer, Nat }
import ./divisors { gcd }

pub fn greatest_common_divisor(a: Nat, b: Nat) -> Nat {
  claim result.value() == gcd(a.value(), b.value())

  if b.to_u64() is some(word) { return with_word(a, word) }
  if a.to_u64() is some(word) { return with_word(b, word) }

  var pair = ((copy b).to_integer(), remainder(a, b).to_integer())
  loop {
    invariant pair.0.value() >= 0 and pair.1.value() >= 0
    invariant gcd(pair.0.value(), pair.1.value()) == gcd(a.value(), b.value())

    if pair.1.magnitude.to_u64() is some(word) { return with_word(pair.0.magnitude, word) }
    if leading_steps(pair.0.magnitude, pair.1.magnitude) is some(steps) {
      pair = steps.applied_to(pair.0, pair.1)
    } else {
      pair = (pair.1, remainder(pair.0.magnitude, pair.1.magnitude).to_integer())
    }
  }
}

fn with_word(number: Nat, word: u64) -> Nat {
  claim result.value() == gcd(number.value(), word)

  if word == 0 { return number }
  if word == 1 { return Nat.from_u64(1) }

  short = number.to_u64()
    else remainder(number, Nat.from_u64(word)).to_u64()
    else panic("a remainder is less than its divisor")
  var x = word, y = short % word
  while y != 0 {
    invariant gcd(x, y) == gcd(number.value(), word)

    (x, y) = (y, x % y)
  }

  Nat.from_u64(x)
}

fn remainder(number: Nat, divisor: Nat) -> Nat {
  claim divisor.value() > 0 and result.value() == number.value() % divisor.value()

  (number.div_rem(divisor) else panic("the divisor is never 0")).remainder
}

// Several steps of Euclid's algorithm in one, which take (x, y) to (px + qy, rx + sy). The claim is
// all that a right answer needs. Whether they're the steps that Euclid would take only affects how
// soon it comes.
type Steps { p: Int, q: Int, r: Int, s: Int }
  claim @p * @s - @q * @r == 1 or @p * @s - @q * @r == -1

fn Steps.followed_by(self, quotient: Int) -> Steps {
  Steps { p: @r, q: @s, r: @p - quotient * @r, s: @q - quotient * @s }
}

fn Steps.applied_to(self, x: Integer, y: Integer) -> (Integer, Integer) {
  proved require x.value() >= 0 and y.value() >= 0
  claim result.0.value() >= 0 and result.1.value() >= 0
  claim gcd(result.0.value(), result.1.value()) == gcd(x.value(), y.value())

  (first, second) = (x.mul_int(@p).add(y.mul_int(@q)), x.mul_int(@r).add(y.mul_int(@s)))
  if first.negative or second.negative { panic("Euclid's steps leave no negative number") }
  proof divisors.mixing_keeps_gcd(x.value(), y.value(), @p, @q, @r, @s)
  (first, second)
}

// The steps that the numbers' first 62 bits are enough to decide, if there are any.
fn leading_steps(larger: Nat, smaller: Nat) -> Steps? {
  dropped = larger.bit_length() - 62
  var x = bits_from(larger, dropped), y = bits_from(smaller, dropped)
  var steps = Steps { p: 1, q: 0, r: 0, s: 1 }
  while y > 0 {
    (next, rest) = (steps.followed_by(x / y), x % y)

    // This is Jebelean's test of whether the bits that were dropped could change the quotient.
    if rest < next.s.abs() or y - rest < (next.s - steps.s).abs() { break }
    (steps, x, y) = (next, y, rest)
  }

  if steps.q == 0 { none } else { steps }
}

// What's left of a number without its lowest bits, which has to fit in an Int.
fn bits_from(number: Nat, dropped: Size) -> Int {
  (low, high) = (number.limbs.get(dropped / 64) else 0, number.limbs.get(dropped / 64 + 1) else 0)
  Int(((i128(high) << 64) + low) >> (dropped % 64))
}
