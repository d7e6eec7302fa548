// The answer when the commitments can't all be kept, and the check that's the only way to make one.
// The search just proposes weights and a flow, and nothing here relies on how it found them.

import ./best
import ./fraction { Fraction }
import ./network { EdgeId, Network, NodeId }

pub type Shortfall {
  pub readonly network: Network,
  // The greatest fraction by which all demands and least amounts could be multiplied, and then
  // kept.
  pub readonly share: Fraction,
  // These are in the order that the nodes were added.
  pub readonly weights: List<Fraction>,
}

Shortfall is Equal

pub Shortfall is Shown {
  fn text(self) -> Text { "only {@share} of the commitments can be kept" }
}

// How much a unit at this node counts toward what's short. It's 0 where more wouldn't help.
pub fn Shortfall.weight(self, node: NodeId) -> Fraction {
  require Int(node) < @weights.size

  @weights[Int(node)]
}

// Why a proposal isn't a shortfall.
pub type Flaw =
  | wrong_size
  | negative_weight(NodeId)
  | nothing_is_short
  | edge_not_kept(EdgeId)
  | node_not_kept(NodeId)

// Checks weights that rule out any greater share, and a flow that keeps the share that they leave.
pub fn certify(network: Network, weights: [Fraction], entering: [Fraction]) -> Shortfall
    fails Flaw {
  if weights.size != network.supplies.size or entering.size != network.edges.size {
    fail :wrong_size
  }

  if weights.find_where(weight => weight.is_negative()) is some(at) {
    fail :negative_weight(NodeId(at))
  }

  share = share_left_by(network, weights) else fail :nothing_is_short
  if share.is_positive() { check_share_is_kept(network, share, entering) }
  Shortfall { network, share, weights }
}

// What's available divided by what's needed, or none if that's enough.
pub fn share_left_by(network: Network, weights: [Fraction]) -> Fraction? {
  var available = worth(network.supplies, weights), needed = worth(network.demands, weights)
  for edge in network.edges {
    margin = edge.multiplier.mul(weights[Int(edge.to)]).sub(weights[Int(edge.from)])
    if margin.is_positive() {
      available = available.add(margin.mul(edge.capacity))
    } else {
      needed = needed.add(margin.neg().mul(edge.least))
    }
  }

  if needed.exceeds(available) { available.div(needed) } else { none }
}

fn worth(amounts: [Fraction], weights: [Fraction]) -> Fraction {
  var total = Fraction(0)
  for at, amount in amounts { total = total.add(amount.mul(weights[at])) }
  total
}

// The flow has to keep the whole of the commitments, with the supplies and capacities divided by
// the share. Multiplying the flow by the share instead could give every amount thousands of digits.
fn check_share_is_kept(network: Network, share: Fraction, entering: [Fraction]) fails Flaw {
  stretch = Fraction(1).div(share)
  for at, edge in network.edges {
    if edge.least.exceeds(entering[at]) or entering[at].exceeds(edge.capacity.mul(stretch)) {
      fail :edge_not_kept(EdgeId(at))
    }
  }

  supplies = network.supplies.map(supply => supply.mul(stretch))
  flows = best.flows_from(network.edges, entering)
  for at, balance in best.balances_after(network.edges, supplies, flows) {
    if network.demands[at].exceeds(balance) { fail :node_not_kept(NodeId(at)) }
  }
}
