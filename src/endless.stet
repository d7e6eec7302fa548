// The check that a network has no most to deliver, which has to pass before it's refused for that.
// Nothing here relies on how the solver found the evidence.

import ./fraction { Fraction }
import ./ledger
import ./network { EdgeId, Network, NodeId }
import ./rational { Rational, one, zero }
import ./rules { exact }
import ./shortfall
import ./stretched { Stretched }
import ./sums { amounts_entering }

pub type Flaw = wrong_size | commitments_not_kept | not_free(EdgeId) | overdrawn(NodeId) | no_gain

// Checks a flow that keeps the commitments, and more that could be added to it any number of times.
pub fn check(network: Network, destination: NodeId, entering: [Fraction], more: [Fraction])
    fails Flaw {
  require network.has_node(destination)
  claim if succeeds { rules.gains_endlessly(network, Int(destination)) }

  if entering.size != network.edges.size or more.size != network.edges.size { fail :wrong_size }

  // To keep the commitments is to keep a share of 1 of them, so the check of a share serves here
  // too. Nothing is stretched at that share, so the whole flow is fixed.
  shortfall.check_share_is_kept(network, Fraction(1), Stretched.all_fixed(entering)) catch _ {
    fail :commitments_not_kept
  }

  flows = sums.flows_from(network.edges, more)
  for at, edge in network.edges {
    amount = flows[at].entering
    if amount.is_negative() or (edge.capacity is not none and not amount.is_zero()) {
      fail :not_free(EdgeId(at))
    }
  }

  nothing = List.filled(network.supplies.size, Fraction(0))
  made = sums.balances_after(network.edges, nothing, flows)
  if made.find_where(amount => amount.is_negative()) is some(at) { fail :overdrawn(NodeId(at)) }
  if Fraction(1).exceeds(made[Int(destination)]) { fail :no_gain }

  prove exact(nothing) == network.supplies.map(_ => zero())
  prove Fraction(1).value() == one()
  prove rules.is_free_gain(network, Int(destination), amounts_entering(flows))
}

// So a network in which every edge has a capacity is never refused.
pub proof fn needs_an_edge_with_no_limit(network: Network, destination: Int) {
  require rules.gains_endlessly(network, destination)
  claim network.edges.any(edge => edge.capacity is none)

  prove every more: List<Rational> {
    if rules.is_free_gain(network, destination, more) {
      network.edges.any(edge => edge.capacity is none)
    }
  } by {
    if network.edges.all(edge => edge.capacity is not none) {
      ledger.no_flow_changes_nothing(network.edges, network.supplies.map(_ => zero()), more)
    }
  }
}
