// The greatest common divisor of long numbers, by Lehmer's method. `big` has one too, but that one
// has no claims, so nothing could be proved about lowest terms with it.

import big { Nat, limbs_value }
import ./divisors { gcd }

pub fn greatest_common_divisor(a: Nat, b: Nat) -> Nat {
  claim result.value() == gcd(a.value(), b.value())

  if b.to_u64() is some(word) { return with_word(a, word) }
  if a.to_u64() is some(word) { return with_word(b, word) }

  var x = copy b, y = remainder(a, b)
  loop {
    invariant gcd(x.value(), y.value()) == gcd(a.value(), b.value())

    if y.to_u64() is some(word) { return with_word(x, word) }
    if leading_steps(x, y) is some(steps) {
      (x, y) = steps.applied_to(x, y)
    } else {
      (x, y) = (y, remainder(x, y))
    }
  }
}

fn with_word(number: Nat, word: u64) -> Nat {
  claim result.value() == gcd(number.value(), word)

  if word == 0 { return number }
  if word == 1 { return Nat.from_u64(1) }

  short = number.to_u64()
    else remainder(number, Nat.from_u64(word)).to_u64()
    else panic("a remainder is less than its divisor")
  var x = word, y = short % word
  while y != 0 {
    invariant gcd(x, y) == gcd(number.value(), word)

    (x, y) = (y, x % y)
  }

  Nat.from_u64(x)
}

fn remainder(number: Nat, divisor: Nat) -> Nat {
  claim divisor.value() > 0 and result.value() == number.value() % divisor.value()

  (number.div_rem(divisor) else panic("the divisor is never 0")).remainder
}

// Several steps of Euclid's algorithm in one, which take (x, y) to (px + qy, rx + sy). The claim is
// all that a right answer needs. Whether they're the steps that Euclid would take only affects how
// soon it comes.
type Steps { p: Int, q: Int, r: Int, s: Int }
  claim @p * @s - @q * @r == 1 or @p * @s - @q * @r == -1

fn Steps.followed_by(self, quotient: Int) -> Steps {
  Steps { p: @r, q: @s, r: @p - quotient * @r, s: @q - quotient * @s }
}

fn Steps.applied_to(self, take x: Nat, take y: Nat) -> (Nat, Nat) {
  claim gcd(result.0.value(), result.1.value()) == gcd(old x.value(), old y.value())

  var first = take x.limbs, second = take y.limbs
  while second.size < first.size {
    proof one_more_limb(second, 0)
    second.push(0)
  }

  mix(edit first, edit second, @p, @q, @r, @s)
  proof divisors.mixing_keeps_gcd(old x.value(), old y.value(), @p, @q, @r, @s)
  (trimmed(first), trimmed(second))
}

type Factor = Int where -(1 << 62) < it < 1 << 62

// This is where the time goes, so it makes both numbers in one pass, in place.
fn mix(edit x: [u64], edit y: [u64], p: Factor, q: Factor, r: Factor, s: Factor) {
  spec x_before = limbs_value(old x)
  spec y_before = limbs_value(old y)

  require x.size == y.size
  claim limbs_value(x) == x_before * p + y_before * q
  claim limbs_value(y) == x_before * r + y_before * s

  var x_carry = 0, y_carry = 0
  for at in 0..x.size {
    invariant limbs_value(x[..at]) + x_carry * place(at)
      == limbs_value((old x)[..at]) * p + limbs_value((old y)[..at]) * q
    invariant limbs_value(y[..at]) + y_carry * place(at)
      == limbs_value((old x)[..at]) * r + limbs_value((old y)[..at]) * s

    spec (x_done, y_done) = (x[..at], y[..at])
    (x_limb, y_limb) = (x[at], y[at])
    (x[at], x_carry) = mixed_limb(x_limb, p, y_limb, q, x_carry)
    (y[at], y_carry) = mixed_limb(x_limb, r, y_limb, s, y_carry)
    prove x[..at + 1] == x_done + [x[at]] and y[..at + 1] == y_done + [y[at]]
    proof one_more_limb(x_done, x[at])
    proof one_more_limb(y_done, y[at])
    prove (old x)[..at + 1] == (old x)[..at] + [x_limb]
    prove (old y)[..at + 1] == (old y)[..at] + [y_limb]
    proof one_more_limb((old x)[..at], x_limb)
    proof one_more_limb((old y)[..at], y_limb)
  }

  if x_carry != 0 or y_carry != 0 {
    panic("Euclid's steps leave numbers from 0 to the larger one")
  }
}

// Returns the low limb of the sum, and its carry.
inline fn mixed_limb(x: u64, p: Factor, y: u64, q: Factor, carry: Int) -> (u64, Int) {
  claim result.0 + result.1 * (1 << 64) == x * p + y * q + carry

  sum = i128(x) * p + i128(y) * q + carry
  (u64.wrap(sum), Int(sum >> 64))
}

fn trimmed(take limbs: List<u64>) -> Nat {
  claim result.value() == limbs_value(old limbs)

  while limbs.last() == 0 {
    proof one_more_limb(limbs[..limbs.size - 1], 0)
    _ = limbs.pop()
  }

  Nat { limbs }
}

// What a 1 is worth in this limb.
spec fn place(at: Int) -> Int {
  if at <= 0 { 1 } else { place(at - 1) * (1 << 64) }
}

proof fn one_more_limb(limbs: [u64], limb: u64) {
  claim limbs_value(limbs + [limb]) == limbs_value(limbs) + limb * place(limbs.size)

  if limbs.size > 0 { one_more_limb(limbs[1..], limb) }
}

// The steps that the numbers' first 62 bits are enough to decide, if there are any.
fn leading_steps(larger: Nat, smaller: Nat) -> Steps? {
  dropped = larger.bit_length() - 62
  var x = bits_from(larger, dropped), y = bits_from(smaller, dropped)
  var steps = Steps { p: 1, q: 0, r: 0, s: 1 }
  while y > 0 {
    (next, rest) = (steps.followed_by(x / y), x % y)

    // This is Jebelean's test of whether the bits that were dropped could change the quotient.
    if rest < next.s.abs() or y - rest < (next.s - steps.s).abs() { break }
    (steps, x, y) = (next, y, rest)
  }

  if steps.q == 0 { none } else { steps }
}

// What's left of a number without its lowest bits, which has to fit in an Int.
fn bits_from(number: Nat, dropped: Size) -> Int {
  (low, high) = (number.limbs.get(dropped / 64) else 0, number.limbs.get(dropped / 64 + 1) else 0)
  Int(((i128(high) << 64) + low) >> (dropped % 64))
}
