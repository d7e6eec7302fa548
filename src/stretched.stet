// Amounts that depend on a stretch, which is what every supply and capacity is multiplied by. Each
// is its fixed part, plus its growing part times the stretch. The stretch can have thousands of
// digits, so sums are far quicker if it's left out of them.
//
// This is the check's form, and is proved. The solver keeps the same digits out of its own sums as
// slivers (amount.stet), whose count becomes the growing part in `shares.stretched_flow`.

import ./algebra
import ./fraction { Fraction }
import ./ledger { scaled, summed }
import ./network { Edge, Network }
import ./rational { Rational, zero }
import ./rules { exact }
import ./sums { amounts_entering }

pub data Stretched { fixed: List<Fraction>, growing: List<Fraction> }
  where fixed.size == growing.size

pub spec fn Stretched.values(self, stretch: Rational) -> List<Rational> {
  claim result.size == @fixed.size
  claim every at in 0..@fixed.size {
    result[at] == @fixed[at].value().plus(@growing[at].value().times(stretch))
  }

  summed(exact(@fixed), scaled(exact(@growing), stretch))
}

pub fn Stretched.all_fixed(amounts: [Fraction]) -> Stretched {
  claim result.fixed.size == amounts.size

  Stretched { fixed: amounts, growing: List.filled(amounts.size, Fraction(0)) }
}

// Whether an amount is at least `least`, which isn't stretched.
pub fn Stretched.reaches(self, at: Size, stretch: Fraction, least: Fraction) -> Bool {
  require at < @fixed.size
  claim result == least.value().at_most(@values(stretch.value())[at])

  proof algebra.term_changes_sides(
    least.value(),
    @fixed[at].value(),
    @growing[at].value().times(stretch.value()),
  )
  is_at_most_product(least.sub(@fixed[at]), @growing[at], stretch)
}

// Whether an amount is at most `capacity` times the stretch.
pub fn Stretched.fits(self, at: Size, stretch: Fraction, capacity: Fraction) -> Bool {
  spec most = capacity.value().times(stretch.value())

  require at < @fixed.size
  claim result == @values(stretch.value())[at].at_most(most) by {
    algebra.sum_scales(capacity.value(), @growing[at].value().negated(), stretch.value())
    algebra.product_negates(@growing[at].value(), stretch.value())
    algebra.term_changes_sides(
      most,
      @growing[at].value().times(stretch.value()),
      @fixed[at].value(),
    )
    algebra.sum_commutes(@growing[at].value().times(stretch.value()), @fixed[at].value())
  }

  is_at_most_product(@fixed[at], capacity.sub(@growing[at]), stretch)
}

fn is_at_most_product(amount: Fraction, factor: Fraction, stretch: Fraction) -> Bool {
  claim result == amount.value().at_most(factor.value().times(stretch.value()))

  not amount.exceeds(factor.mul(stretch))
}

// What each node ends up with, if these amounts enter the edges and the supplies are stretched.
pub fn Stretched.balances_in(self, network: Network) -> Stretched {
  spec edges = network.edges
  spec supplies = exact(network.supplies)

  require @fixed.size == network.edges.size
  claim result.fixed.size == network.supplies.size
  claim every stretch: Rational {
    result.values(stretch) == rules.balances(edges, scaled(supplies, stretch), @values(stretch))
  } by {
    parts_add_up(edges, supplies, exact(@fixed), exact(@growing), stretch)
  }

  nothing = List.filled(network.supplies.size, Fraction(0))
  fixed = sums.flows_from(network.edges, @fixed)
  growing = sums.flows_from(network.edges, @growing)
  prove exact(nothing) == supplies.map(_ => zero())
  prove amounts_entering(fixed) == exact(@fixed) and amounts_entering(growing) == exact(@growing)
  Stretched {
    fixed: sums.balances_after(network.edges, nothing, fixed),
    growing: sums.balances_after(network.edges, network.supplies, growing),
  }
}

proof fn parts_add_up(
  edges: [Edge],
  supplies: [Rational],
  fixed: [Rational],
  growing: [Rational],
  stretch: Rational,
) {
  spec nothing = supplies.map(_ => zero())

  require fixed.size == growing.size

  claim rules.balances(edges, scaled(supplies, stretch), summed(fixed, scaled(growing, stretch)))
    == summed(
      rules.balances(edges, nothing, fixed),
      scaled(rules.balances(edges, supplies, growing), stretch),
    )

  ledger.balances_scale(edges, supplies, growing, stretch)
  ledger.balances_sum(edges, nothing, fixed, scaled(supplies, stretch), scaled(growing, stretch))
  prove every x: Rational { zero().plus(x) == x } by { algebra.zero_and_one(x) }
  prove summed(nothing, scaled(supplies, stretch)) == scaled(supplies, stretch)
}
