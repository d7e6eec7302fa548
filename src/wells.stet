// A well is a gaining loop whose edges have no limit. It can give any amount to each node that it
// reaches by edges with no limit, and is said to feed those nodes.

import ./fraction { Fraction }
import ./network { EdgeId, Network }
import ./residual { Residual }
import ./routes { Routes }

// The loop is in the order that flow takes it, from the edge that was added first. Each branch
// starts on the loop or at the end of an earlier branch, and leads to one more node that's fed.
pub data Well { cycle: List<EdgeId>, branches: List<EdgeId> }

// Returns enough wells to feed every node that any could. No two of them have a node in common.
pub fn find(network: Network) -> List<Well> {
  if network.edges.all(edge => edge.capacity is not none) { return [] }

  var residual = Residual(network)
  residual.open(edge => edge.capacity is none)
  residual.turn_arcs_around()
  Routes(residual, _ => Fraction(1)).loops_with_room.map(found => {
    cycle = found.cycle.reversed().map(arc => EdgeId(residual.arcs[arc].edge))
    first = cycle.find_min_by(edge => edge) else panic("a loop has an edge")
    Well {
      cycle: cycle[first..] + cycle[..first],
      branches: found.ways_in.map(arc => EdgeId(residual.arcs[arc].edge)),
    }
  })
}
