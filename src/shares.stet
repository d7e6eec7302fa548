// Finds the greatest share of the commitments that can be kept, by Newton's method. Keeping half of
// them is like keeping them all with twice the supplies and capacities, and stretching those lets
// each try go on from the flow that the last one left.

import ./amount { Amount }
import ./fraction { Fraction }
import ./network { Network }
import ./residual { Residual }
import ./rounds { pay_debts }
import ./routes { Routes, prices_without_gain }
import ./shortfall
import ./stretched { Stretched }

// The commitments can't all be kept. The weights are evidence that no greater share of them can be,
// and the flow, once it's multiplied by their share, that this one can.
pub data Short { weights: List<Fraction>, entering: Stretched }

// Goes on from a flow that couldn't pay its debts, and the weights of those.
//
// The weights of unpaid debts show the least stretch that could be enough, which is tried next. So
// the same weights can't keep coming up, and the first stretch that's enough is the least.
pub fn stretch_until_paid(
  edit residual: Residual,
  network: Network,
  take weights: List<Fraction>,
) -> Short {
  var stretch = Fraction(1)
  loop {
    share = shortfall.share_left_by(network, weights) else panic("the weights show a debt")
    if share.is_zero() { break }

    // What's needed can have thousands of digits, and the flow would keep those of every try. So
    // it's rounded down, until that gets no further.
    needed = Fraction(1).div(share)
    rounded = rounded_down(needed)
    if rounded.exceeds(stretch) {
      weights = stretch_and_pay(edit residual, network, Amount(rounded.sub(stretch))) else break
      stretch = rounded
    } else {
      // Slivers of two sizes can't be mixed, so each is tried on a copy.
      var tried = copy residual
      weights = stretch_and_pay(edit tried, network, Amount.one_sliver(needed.sub(stretch)))
        else return Short { weights, entering: stretched_flow(tried, network, stretch) }
    }
  }

  Short { weights, entering: stretched_flow(residual, network, stretch) }
}

// Returns the weights of any debts that are still unpaid.
fn stretch_and_pay(edit residual: Residual, network: Network, more: Amount) -> List<Fraction>? {
  in_debt = residual.balances.map(balance => balance.is_negative())
  residual.stretch(network, more, prices_without_gain(residual))
  gather_at(edit residual, in_debt)
  pay_debts(edit residual)
}

// What enters each edge, in the form that the check takes. A sliver is the whole stretch less
// `rounded`, so base + count * sliver is (base - count * rounded) + count * stretch. Those two
// terms are the fixed part and the growing one.
fn stretched_flow(residual: Residual, network: Network, rounded: Fraction) -> Stretched {
  counts = residual.entering.map(amount => amount.sliver_count())
  fixed = List.filled_by(counts.size, at => {
    base = residual.entering[at].base.add(network.edges[at].least)
    base.sub(counts[at].mul(rounded))
  })

  Stretched { fixed, growing: counts }
}

// A stretch leaves a small surplus or debt wherever there's a supply or a full edge. Paying each of
// those from the nearest would take many rounds, so this first moves them all to the targets, as
// far as the best routes there allow.
fn gather_at(edit residual: Residual, is_target: [Bool]) {
  routes = Routes(residual, node => if is_target[node] { Fraction(1) } else { none })
  residual.move_balances(routes.first_arcs_from_farthest())
}

// Keeps 32 binary places.
fn rounded_down(stretch: Fraction) -> Fraction {
  steps = Fraction(1 << 32)
  stretch.mul(steps).floor().div(steps)
}
