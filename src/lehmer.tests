// Any answer is proved to be right, so what these add is that there is one.

import random

// Long runs of zeros and ones are where an estimate from the leading bits goes wrong.
fn awkward_number(edit rng: random.Rng) -> Nat {
  edge_cases: List<u64> = [0, 1, 1 << 62, 1 << 63, u64.max_value() - 1, u64.max_value()]
  Nat.from_limbs(List.filled_by(rng.below(7), _ => {
    if rng.below(2) == 0 { edge_cases[rng.below(edge_cases.size)] } else { rng.next() }
  }))
}

test "it agrees with big's, on long numbers that share a factor" (seed: u64) {
  var rng = random.new(seed)
  for _ in 0..30 {
    (x, y, shared) = (awkward_number(edit rng), awkward_number(edit rng), awkward_number(edit rng))
    (a, b) = (x.mul(shared), y.mul(shared))
    for (first, second) in [(x, y), (a, b), (a, a), (a, a.add(y)), (a.add(y), a)] {
      expect greatest_common_divisor(first, second) == first.gcd(second)
    }
  }
}

// Every quotient is 1, which is the worst case for Euclid.
test "neighboring Fibonacci numbers share nothing, and take many steps at a time" {
  var smaller = Nat.from_u64(1), larger = Nat.from_u64(1)
  for _ in 0..3000 { (smaller, larger) = (larger, larger.add(smaller)) }

  expect greatest_common_divisor(smaller, larger) == Nat.from_u64(1)
  expect leading_steps(larger, smaller) is some(steps) and steps.s.abs() > 1 << 28
}
