// Tells a user which loops make the surplus in a result.

import ./amount { Amount }
import ./best { Best }
import ./fraction { Fraction }
import ./network { EdgeId }
import ./residual { ArcId, Residual }
import ./upstream { Walk }

// The edges are in the order that the flow takes them, from the one that was added first. `gain` is
// the product of their multipliers, and is more than 1.
pub data Loop { edges: List<EdgeId>, gain: Fraction }

// Above the least amounts, the solver leaves flow only on loops that gain, so any loop there is
// one.
pub fn running_in(best: Best) -> List<Loop> {
  var residual = Residual(best.network)
  residual.open(_ => true)
  for arc in residual.forward_arcs() {
    at = residual.arcs[arc].edge
    residual.send([arc], Amount(best.flows[at].entering.sub(best.network.edges[at].least)))
  }

  // Taking each loop's flow back would leave amounts with the digits of all the loops before it.
  var walk = Walk(residual, _ => true), list = List<Loop>()
  while walk.next_loop(residual) is some(cycle) {
    walk.avoid(residual, narrowest(residual, cycle))
    list.push(described(residual, cycle))
  }

  list.sorted_by(found => found.edges[..])
}

// The arc that carries about the least, in the units of the loop's start. The others are likelier
// to be shared with more loops.
fn narrowest(residual: Residual, backward: [ArcId]) -> ArcId {
  var widths = List<(Int, ArcId)>(), gained = 0
  for arc in backward {
    gained += arc.score
    widths.push((residual.entering[arc.edge].score() - gained, arc))
  }

  (widths.min() else panic("a loop has an edge")).1
}

fn described(residual: Residual, backward: [ArcId]) -> Loop {
  Loop {
    edges: residual.edges_of_loop(backward),
    gain: Fraction(1).div(residual.gain_along(backward)),
  }
}
