// Takes the pointless parts out of a best flow. That changes neither what's delivered nor any
// value, but nobody wants to pay for moving goods in a circle, or for a surplus that can't go
// anywhere.

import graph
import ./fraction { Fraction }
import ./residual { ArcId, Residual }
import ./upstream { Walk }

// The flow has to be a best one, and no arc with room may gain by the prices.
pub fn remove_pointless_flow(edit residual: Residual, destination: Size, prices: [Fraction]) {
  stop_loops_that_break_even(edit residual, prices)

  // This is used as a stack, so each node goes before those that feed it, except round a loop.
  var waiting = Set.of(downstream_first(residual).reversed())
  var walk = Walk(residual, _ => true)
  while not waiting.is_empty() {
    node = waiting.key_at(waiting.size - 1)
    waiting.swap_remove(node)
    if node != destination {
      take_back_surplus(edit residual, edit walk, edit waiting, node)
    }
  }
}

fn downstream_first(residual: Residual) -> List<Size> {
  var fed = List.filled(residual.node_count(), List<Int>())
  for at, arc in residual.arcs {
    if arc.is_backward and residual.has_room(ArcId(at)) { fed[arc.to].push(arc.from) }
  }

  starts = List.filled_by(fed.size, node => Int(node))
  graph.Graph.of_lists(fed).postorder(starts).map(node => Size(node))
}

// No loop that loses carries flow, since taking that back would gain. So after this, all of them
// gain. A loop breaks even just when each of its arcs does, by the prices.
fn stop_loops_that_break_even(edit residual: Residual, prices: [Fraction]) {
  _ = upstream.unwind_loops(edit residual, arc => prices[arc.to].mul(arc.gain) == prices[arc.from])
}

// Takes back what reaches a node, until it has nothing left over or nothing reaches it.
//
// A surplus only goes back one edge, to a node that then waits its turn, so that the surpluses
// along a line travel together. The walk looks further, since one could go round a loop without
// end.
fn take_back_surplus(
  edit residual: Residual,
  edit walk: Walk,
  edit waiting: Set<Size>,
  node: Size,
) {
  while residual.balances[node].is_positive() {
    walk.restart(residual, node)
    source_loop = walk.advance(residual, reached => waiting.has(reached))

    if walk.path.first() is some(first) {
      residual.send_surplus(first)
      for arc in reverse walk.path { waiting.add(arc.to) }
    } else if source_loop is some(cycle) {
      slow_loop(edit residual, cycle, residual.balances[node])
    } else {
      return
    }
  }
}

// Has a loop make less at the node where it starts, by up to `most`.
fn slow_loop(edit residual: Residual, cycle: [ArcId], most: Fraction) {
  lost_per_unit = Fraction(1).sub(residual.gain_along(cycle))
  residual.send(cycle, most.div(lost_per_unit).min(residual.room_along(cycle)))
}
