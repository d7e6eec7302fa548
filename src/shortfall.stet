// The answer when the commitments can't all be kept, and the check that's the only way to make one.
// The search just proposes weights and a flow, and nothing here relies on how it found them.

import ./algebra
import ./fraction { Fraction }
import ./ledger { scaled }
import ./network { Edge, EdgeId, Network, NodeId }
import ./rational { Rational, one, zero }
import ./rules { exact }
import ./stretched { Stretched }
import ./total as totals { Total }

pub type Shortfall {
  pub readonly network: Network,
  // The greatest fraction by which all demands and least amounts could be multiplied, and then
  // kept.
  pub readonly share: Fraction,
  // These are in the order that the nodes were added.
  pub readonly weights: List<Fraction>,
}
  claim @weights.size == @network.supplies.size
  claim every weight in @weights { zero().at_most(weight.value()) }
  claim is_left_by(@network, @weights, @share)
  claim zero().at_most(@share.value()) and not one().at_most(@share.value())
  claim rules.can_keep(@network, @share.value())

Shortfall is Equal

// What's needed is above 0, and what's available is just this share of it.
spec fn is_left_by(network: Network, weights: [Fraction], share: Fraction) -> Bool {
  needed = rules.needed(network.edges, exact(network.demands), exact(weights))
  available = rules.available(network.edges, exact(network.supplies), exact(weights))
  rules.gains_are_limited(network.edges, exact(weights))
    and not needed.at_most(zero())
    and share.value().times(needed) == available
}

pub Shortfall is Shown {
  fn text(self) -> Text { "only {@share} of the commitments can be kept" }
}

// How much a unit at this node counts toward what's short. Where it's 0, more supply wouldn't raise
// the share, but the node may still be short.
pub fn Shortfall.weight(self, node: NodeId) -> Fraction {
  require Int(node) < @weights.size
  claim result == @weights[Int(node)]

  @weights[Int(node)]
}

// Why a proposal isn't a shortfall.
pub type Flaw =
  | wrong_size
  | negative_weight(NodeId)
  | nothing_is_short
  | edge_not_kept(EdgeId)
  | node_not_kept(NodeId)

// Checks weights that rule out any greater share, and a flow that keeps the share that they leave.
pub fn certify(network: Network, weights: [Fraction], flow: Stretched) -> Shortfall fails Flaw {
  claim if succeeds { result.network == network }

  if weights.size != network.supplies.size or flow.fixed.size != network.edges.size {
    fail :wrong_size
  }

  if weights.find_where(weight => weight.is_negative()) is some(at) {
    fail :negative_weight(NodeId(at))
  }

  share = share_left_by(network, weights) else fail :nothing_is_short
  if share.is_positive() {
    check_share_is_kept(network, share, flow)
  } else {
    proof no_flow_keeps_nothing(network)
  }

  Shortfall { network, share, weights }
}

// What's available divided by what's needed, or none if that's enough.
pub fn share_left_by(network: Network, weights: [Fraction]) -> Fraction? {
  require weights.size == network.supplies.size, weights.all(weight => not weight.is_negative())
  claim if result is some(share) {
    is_left_by(network, weights, share)
      and zero().at_most(share.value())
      and not one().at_most(share.value())
  }

  var available = worth(network.supplies, weights), needed = worth(network.demands, weights)
  for at, edge in network.edges {
    invariant available.value()
      == rules.available(network.edges[..at], exact(network.supplies), exact(weights))
    invariant needed.value()
      == rules.needed(network.edges[..at], exact(network.demands), exact(weights))

    margin = edge.multiplier.mul(weights[Int(edge.to)]).sub(weights[Int(edge.from)])
    prove margin.value() == rules.margin(edge, exact(weights))
    if margin.is_positive() {
      capacity = try edge.capacity
      proof algebra.total_is_not_negative(available.value(), margin.value(), capacity.value())
      available.add(margin.mul(capacity))
    } else {
      needed.add(margin.neg().mul(edge.least))
    }
  }

  if not needed.sum().exceeds(available.sum()) { return none }

  share = available.sum().div(needed.sum())
  proof algebra.part_of_a_whole(share.value(), needed.value())
  share
}

fn worth(amounts: [Fraction], weights: [Fraction]) -> Total {
  require amounts.size == weights.size
  proved require every at, amount in amounts {
    zero().at_most(amount.value()) and zero().at_most(weights[at].value())
  }

  claim zero().at_most(result.value())
  claim result.value() == rules.worth(exact(amounts), exact(weights))

  var total = Total()
  for at, amount in amounts {
    invariant total.value() == rules.worth(exact(amounts)[..at], exact(weights))

    proof algebra.total_is_not_negative(total.value(), amount.value(), weights[at].value())
    total.add(amount.mul(weights[at]))
    prove exact(amounts)[..at + 1][..at] == exact(amounts)[..at]
  }

  total
}

// The flow has to keep the whole of the commitments, with the supplies and capacities divided by
// the share. Multiplying the flow by the share instead could give every amount thousands of digits.
pub fn check_share_is_kept(network: Network, share: Fraction, flow: Stretched) fails Flaw {
  require share.is_positive(), flow.fixed.size == network.edges.size
  claim if succeeds { rules.can_keep(network, share.value()) }

  stretch = Fraction(1).div(share)
  check_edges(network.edges, stretch, flow)
  check_nodes(network.demands, stretch, flow.balances_in(network))
  proof shrinking_keeps_share(network, share.value(), stretch.value(), flow.values(stretch.value()))
}

spec fn all_fit(edges: [Edge], stretch: Rational, entering: [Rational]) -> Bool {
  entering.size == edges.size and every at in 0..edges.size {
    edges[at].least.value().at_most(entering[at])
      and if edges[at].capacity is some(capacity) {
        entering[at].at_most(capacity.value().times(stretch))
      } else {
        true
      }
  }
}

fn check_edges(edges: [Edge], stretch: Fraction, flow: Stretched) fails Flaw {
  require flow.fixed.size == edges.size
  claim if succeeds {
    all_fit(edges, stretch.value(), flow.values(stretch.value()))
  }

  for at, edge in edges {
    is_overfilled = edge.capacity is some(capacity) and not flow.fits(at, stretch, capacity)
    if not flow.reaches(at, stretch, edge.least) or is_overfilled {
      fail :edge_not_kept(EdgeId(at))
    }
  }
}

spec fn all_are_met(demands: [Fraction], left: [Rational]) -> Bool {
  left.size == demands.size and every at in 0..left.size { demands[at].value().at_most(left[at]) }
}

fn check_nodes(demands: [Fraction], stretch: Fraction, balances: Stretched) fails Flaw {
  require balances.fixed.size == demands.size
  claim if succeeds { all_are_met(demands, balances.values(stretch.value())) }

  for at, demand in demands {
    if not balances.reaches(at, stretch, demand) { fail :node_not_kept(NodeId(at)) }
  }
}

proof fn shrinking_keeps_share(
  network: Network,
  share: Rational,
  stretch: Rational,
  entering: [Rational],
) {
  spec (edges, supplies) = (network.edges, exact(network.supplies))
  spec left = rules.balances(edges, scaled(supplies, stretch), entering)

  require zero().at_most(share), stretch.times(share) == one()
  require all_fit(edges, stretch, entering), all_are_met(network.demands, left)

  claim rules.can_keep(network, share)

  flow = scaled(entering, share)
  shrinking_undoes_stretching(supplies, share, stretch)
  ledger.balances_scale(edges, scaled(supplies, stretch), entering, share)
  prove rules.balances(edges, supplies, flow) == scaled(left, share)
  shrunk_flow_fits(network, share, stretch, entering)
  shrunk_balances_are_enough(network, share, left)
  prove rules.is_allowed(edges, supplies, flow)
}

proof fn shrinking_undoes_stretching(amounts: [Rational], share: Rational, stretch: Rational) {
  require stretch.times(share) == one()
  claim scaled(scaled(amounts, stretch), share) == amounts

  prove every amount in amounts { amount.times(stretch).times(share) == amount } by {
    algebra.product_regroups(amount, stretch, share)
    algebra.zero_and_one(amount)
  }
}

proof fn shrunk_flow_fits(
  network: Network,
  share: Rational,
  stretch: Rational,
  entering: [Rational],
) {
  spec (edges, flow) = (network.edges, scaled(entering, share))

  require zero().at_most(share), stretch.times(share) == one(), all_fit(edges, stretch, entering)

  claim every at in 0..edges.size {
    rules.fits(edges[at], flow[at]) and edges[at].least.value().times(share).at_most(flow[at])
  } by {
    algebra.scaling_keeps_order(edges[at].least.value(), entering[at], share)
    if edges[at].capacity is some(capacity) {
      algebra.product_keeps_or_flips_order(entering[at], capacity.value().times(stretch), share)
      algebra.product_regroups(capacity.value(), stretch, share)
      algebra.zero_and_one(capacity.value())
    }
  }
}

proof fn shrunk_balances_are_enough(network: Network, share: Rational, left: [Rational]) {
  spec shrunk = scaled(left, share)

  require zero().at_most(share), all_are_met(network.demands, left)

  claim every at in 0..left.size {
    zero().at_most(shrunk[at]) and network.demands[at].value().times(share).at_most(shrunk[at])
  } by {
    algebra.scaling_keeps_order(network.demands[at].value(), left[at], share)
  }
}

proof fn no_flow_keeps_nothing(network: Network) {
  claim rules.can_keep(network, zero())

  flow = network.edges.map(_ => zero())
  ledger.no_flow_changes_nothing(network.edges, exact(network.supplies), flow)
  prove every x: Rational { x.times(zero()) == zero() }
}
