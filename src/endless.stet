// The check that a network has no most to deliver, which has to pass before it's refused for that.
// Nothing here relies on how the solver found the evidence.

import ./best { amounts_entering }
import ./fraction { Fraction }
import ./network { EdgeId, Network, NodeId }
import ./rational { one }
import ./rules { exact }
import ./shortfall

pub type Flaw = wrong_size | commitments_not_kept | not_free(EdgeId) | overdrawn(NodeId) | no_gain

// Checks a flow that keeps the commitments, and more that could be added to it any number of times.
pub fn check(network: Network, destination: NodeId, entering: [Fraction], more: [Fraction])
    fails Flaw {
  require network.has_node(destination)
  claim if succeeds { rules.gains_endlessly(network, Int(destination)) }

  if entering.size != network.edges.size or more.size != network.edges.size { fail :wrong_size }

  shortfall.check_share_is_kept(network, Fraction(1), entering) catch _ {
    fail :commitments_not_kept
  }

  flows = best.flows_from(network.edges, more)
  for at, edge in network.edges {
    amount = flows[at].entering
    if amount.is_negative() or (edge.capacity is not none and not amount.is_zero()) {
      fail :not_free(EdgeId(at))
    }
  }

  made = best.balances_after(network.edges, network.supplies.map(_ => Fraction(0)), flows)
  if made.find_where(amount => amount.is_negative()) is some(at) { fail :overdrawn(NodeId(at)) }
  if Fraction(1).exceeds(made[Int(destination)]) { fail :no_gain }
}
