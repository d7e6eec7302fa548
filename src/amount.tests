import random

// The amount as one fraction.
fn Amount.whole(self, sliver: Fraction) -> Fraction { @base.add(@sliver_count().mul(sliver)) }

// The base is worth a few slivers, or very nearly, so that the parts often all but cancel.
fn drawn(edit rng: random.Rng, sliver: Fraction) -> Amount {
  nearly_one = Fraction(10.pow(15) + rng.between(-1, 1) * 10.pow(rng.below(8)), 10.pow(15))
  base = sliver.mul(Fraction(rng.between(-2, 2))).mul(nearly_one)
  Amount.one_sliver(sliver).mul(Fraction(rng.between(-2, 2))).add(Amount(base))
}

test "an amount with slivers acts just as the fraction that it stands for" (seed: u64) {
  var rng = random.new(seed)
  for _ in 0..50 {
    sliver = Fraction(rng.between(1, 999), rng.between(1, 1 << 50))
    (a, b) = (drawn(edit rng, sliver), drawn(edit rng, sliver))
    (x, y, factor) = (a.whole(sliver), b.whole(sliver), Fraction(2 * rng.between(-3, 3) + 1, 3))
    expect a.exceeds(b) == x.exceeds(y) and a.equals(b) == (x == y)
    for (amount, expected) in [
      (a.neg(), x.neg()),
      (a.add(b), x.add(y)),
      (a.sub(b), x.sub(y)),
      (a.min(b), x.min(y)),
      (a.mul(factor), x.mul(factor)),
      (a.div(factor), x.div(factor)),
    ] {
      expect amount.whole(sliver) == expected and amount.sign() == expected.numerator.sign()
      expect amount.to_fraction() == expected
    }
  }
}
