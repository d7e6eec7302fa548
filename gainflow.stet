// Maximizes what arrives through a network whose edges multiply what passes along them.

pub module

import ./src/best
import ./src/endless
import ./src/fraction
import ./src/listing
import ./src/loops
import ./src/network as networks
import ./src/rational
import ./src/rules
import ./src/shares
import ./src/shortfall
import ./src/solver
import ./src/sums
import ./src/waste

pub type Fraction = fraction.Fraction
pub type Network = networks.Network
pub type NodeId = networks.NodeId
pub type EdgeId = networks.EdgeId
pub type Edge = networks.Edge
pub type InputError = networks.InputError
pub type Best = best.Best
pub type Flow = sums.Flow
pub type Shortfall = shortfall.Shortfall
pub type Loop = loops.Loop

// A Fraction's value in a claim.
pub type Rational = rational.Rational

// Finds a flow that keeps every commitment, and leaves the destination with as much as any such
// flow can. It fails with a Shortfall if there's no such flow, and with an InputError only if the
// destination isn't one of the network's nodes, or a gaining loop could bring it any amount.
pub fn maximize(network: Network, destination: NodeId) -> Best fails InputError | Shortfall {
  claim if network.has_node(destination) {
    succeeds or fails Shortfall(_) or fails :endless_gain(_)
  } else {
    fails :unknown_node(_)
  }

  claim if fails :endless_gain(_) { rules.gains_endlessly(network, Int(destination)) }
  claim if fails :endless_gain(_) { network.edges.any(edge => edge.capacity is none) }
  claim if fails Shortfall(found) { found.network == network }
  claim if fails :unknown_node(named) { named == destination }
  claim if succeeds {
    result.network == network and result.destination == destination
  }

  // No flow is pointless.
  claim if succeeds { waste.all_that_is_sent_is_used(result) }
  claim if succeeds { waste.every_running_loop_gains(result) }

  if not network.has_node(destination) { fail :unknown_node(destination) }

  proposal = solver.solve(network, Int(destination)) catch reason {
    match reason {
      shares.Short(short) => {
        fail shortfall.certify(network, short.weights, short.entering) catch flaw {
          panic("the solver's shortfall failed its check: {flaw}")
        }
      }
      solver.Endless(gain) => {
        endless.check(network, destination, gain.entering, gain.more) catch flaw {
          panic("the solver's endless gain failed its check: {flaw}")
        }

        // If every edge had a capacity, no more could have been added, and the check would fail.
        proof endless.needs_an_edge_with_no_limit(network, Int(destination))
        fail :endless_gain(gain.cycle)
      }
    }
  }

  found = best.certify(network, destination, proposal.entering, proposal.values) catch flaw {
    panic("the solver's answer failed its check: {flaw}")
  }

  waste.check(found, proposal.prices) catch flaw {
    panic("the solver's answer has pointless flow: {flaw}")
  }

  found
}

// Lists gaining loops that a result sends flow round, above the least amounts. Where loops overlap
// there can be too many to list, but each one that's left out shares an edge with one that's
// listed.
pub fn gaining_loops(found: Best) -> List<Loop> {
  claim result.all(listed => listing.is_true_of(found, listed))
  claim listing.leaves_none_out(found, result)

  list = loops.running_in(found)
  listing.check(found, list) catch mistake { panic("the list of loops is wrong: {mistake}") }
  list
}
