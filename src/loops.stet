// Tells a user which loops make the surplus in a result.

import ./best { Best }
import ./fraction { Fraction }
import ./network { EdgeId }
import ./residual { ArcId, Residual }
import ./upstream

// The edges are in the order that the flow takes them, from the one that was added first. `gain` is
// the product of their multipliers, and is more than 1.
pub data Loop { edges: List<EdgeId>, gain: Fraction }

// The solver leaves flow only on loops that gain, so any loop in the flow is one.
pub fn running_in(best: Best) -> List<Loop> {
  var residual = Residual(best.network)
  residual.open(_ => true)
  for arc in residual.forward_arcs() {
    residual.send([arc], best.flows[residual.arcs[arc].edge].entering)
  }

  cycles = upstream.unwind_loops(edit residual, _ => true)
  cycles.map(cycle => described(residual, cycle)).sorted_by(found => found.edges[..])
}

fn described(residual: Residual, backward: [ArcId]) -> Loop {
  edges = backward.reversed().map(arc => EdgeId(arc.edge))
  first = edges.find_min_by(edge => edge) else panic("a loop has an edge")
  Loop {
    edges: edges[first..] + edges[..first],
    gain: Fraction(1).div(residual.gain_along(backward)),
  }
}
