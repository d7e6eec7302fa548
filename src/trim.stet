// Takes the pointless parts out of a best flow. That changes neither what's delivered nor any
// value, but nobody wants to pay for moving goods in a circle, or for a surplus that can't go
// anywhere.

import ./fraction { Fraction }
import ./residual { ArcId, Residual }
import ./routes { Routes }
import ./upstream { Walk }

// The flow has to be a best one, in which no gaining loop has room. This returns a price for each
// node, by which no edge that still carries flow loses.
pub fn remove_pointless_flow(edit residual: Residual, destination: Size) -> List<Fraction> {
  prices = stop_loops_that_break_even(edit residual)

  var walk = Walk(residual, _ => true)
  for node in 0..residual.node_count() {
    if node != destination { take_back_surplus(edit residual, edit walk, node) }
  }

  prices
}

// No loop that loses carries flow, since taking that back would gain. So after this, all of them
// gain. It returns the yields that show that.
fn stop_loops_that_break_even(edit residual: Residual) -> List<Fraction> {
  // With every node a target, each has a yield, and no arc with room improves on it. A loop then
  // breaks even just when each of its arcs matches its node's yield.
  nodes = residual.nodes()
  var routes = Routes(residual, nodes)
  yields = nodes.map(node => routes.yield_from(residual, node))
  _ = upstream.unwind_loops(edit residual, arc => yields[arc.to].mul(arc.gain) == yields[arc.from])
  yields
}

// Takes back what reaches a node, until it has nothing left over or nothing reaches it.
fn take_back_surplus(edit residual: Residual, edit walk: Walk, node: Size) {
  while residual.balances[node].is_positive() {
    walk.restart(residual, node)
    source_loop = walk.advance(residual)
    path = walk.path

    var amount = residual.balances[node]
    if not path.is_empty() { amount = amount.min(residual.room_along(path)) }

    if source_loop is some(cycle) {
      slow_loop(edit residual, path, cycle, amount)
    } else if path.is_empty() {
      return
    } else {
      residual.send(path, amount)
    }
  }
}

// Sends up to `most` back along a path to the loop that made it, and has the loop make that much
// less.
fn slow_loop(edit residual: Residual, path: [ArcId], cycle: [ArcId], most: Fraction) {
  lost_per_unit = Fraction(1).sub(residual.gain_along(cycle))
  circled_per_unit = residual.gain_along(path).div(lost_per_unit)
  circled = most.mul(circled_per_unit).min(residual.room_along(cycle))

  if not path.is_empty() { residual.send(path, circled.div(circled_per_unit)) }
  residual.send(cycle, circled)
}
