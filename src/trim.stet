// Takes the pointless parts out of a best flow. That changes neither what's delivered nor any
// value, but nobody wants to pay for moving goods in a circle, or for a surplus that can't go
// anywhere.

import ./fraction { Fraction }
import ./residual { ArcId, Residual }
import ./upstream { Walk }

// The flow has to be a best one, and no arc with room may gain by the prices.
pub fn remove_pointless_flow(edit residual: Residual, destination: Size, prices: [Fraction]) {
  stop_loops_that_break_even(edit residual, prices)

  var walk = Walk(residual, _ => true)
  for node in 0..residual.node_count() {
    if node != destination { take_back_surplus(edit residual, edit walk, node) }
  }
}

// No loop that loses carries flow, since taking that back would gain. So after this, all of them
// gain. A loop breaks even just when each of its arcs does, by the prices.
fn stop_loops_that_break_even(edit residual: Residual, prices: [Fraction]) {
  _ = upstream.unwind_loops(edit residual, arc => prices[arc.to].mul(arc.gain) == prices[arc.from])
}

// Takes back what reaches a node, until it has nothing left over or nothing reaches it.
fn take_back_surplus(edit residual: Residual, edit walk: Walk, node: Size) {
  while residual.balances[node].is_positive() {
    walk.restart(residual, node)
    source_loop = walk.advance(residual)
    path = walk.path

    var amount = residual.balances[node]
    if not path.is_empty() { amount = amount.min(residual.room_along(path)) }

    if source_loop is some(cycle) {
      slow_loop(edit residual, path, cycle, amount)
    } else if path.is_empty() {
      return
    } else {
      residual.send(path, amount)
    }
  }
}

// Sends up to `most` back along a path to the loop that made it, and has the loop make that much
// less.
fn slow_loop(edit residual: Residual, path: [ArcId], cycle: [ArcId], most: Fraction) {
  lost_per_unit = Fraction(1).sub(residual.gain_along(cycle))
  circled_per_unit = residual.gain_along(path).div(lost_per_unit)
  circled = most.mul(circled_per_unit).min(residual.room_along(cycle))

  if not path.is_empty() { residual.send(path, circled.div(circled_per_unit)) }
  residual.send(cycle, circled)
}
