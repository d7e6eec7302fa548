// Takes the pointless parts out of a best flow. That changes neither what's delivered nor any
// value, but nobody wants to pay for moving goods in a circle, or for a surplus that can't go
// anywhere.

import ./fraction { Fraction }
import ./residual { ArcId, Residual }
import ./upstream { Walk }

// The flow has to be a best one, and no arc with room may gain by the prices.
pub fn remove_pointless_flow(edit residual: Residual, destination: Size, prices: [Fraction]) {
  stop_loops_that_break_even(edit residual, prices)

  var walk = Walk(residual, _ => true)
  var senders = residual.nodes().filter(node => node != destination)
  while not senders.is_empty() { senders = take_back_round(edit residual, edit walk, senders) }
}

// No loop that loses carries flow, since taking that back would gain. So after this, all of them
// gain. A loop breaks even just when each of its arcs does, by the prices.
fn stop_loops_that_break_even(edit residual: Residual, prices: [Fraction]) {
  var walk = Walk(residual, arc => prices[arc.to].mul(arc.gain) == prices[arc.from])
  while walk.next_loop(residual) is some(cycle) { residual.fill(cycle) }
}

// A way back from a surplus. It ends at a node that nothing reaches, at another trail, or by going
// once round the loop that made the surplus.
data Trail { arcs: List<ArcId>, source_loop: List<ArcId> }

// Takes each surplus back along its trail as far as there's flow to take back, and returns the
// nodes that it may be stuck at. A trail goes before any that it joins, so surpluses travel on
// together. One only gets stuck if an edge on its trail is emptied, so the rounds come to an end.
fn take_back_round(edit residual: Residual, edit walk: Walk, senders: [Size]) -> List<Size> {
  var passed = List<Size>()
  for trail in reverse trails_from(residual, edit walk, senders) {
    for arc in trail.arcs {
      residual.send([arc], residual.surplus_that_fits(arc))
      passed.push(arc.from)
    }

    if not trail.source_loop.is_empty() { slow_loop(edit residual, trail.source_loop) }
  }

  passed
}

// No two of the trails leave the same node.
fn trails_from(residual: Residual, edit walk: Walk, senders: [Size]) -> List<Trail> {
  var trails = List<Trail>(), passed = Set<Size>()
  for sender in senders {
    if not residual.balances[sender].is_positive() { continue }

    walk.restart(residual, sender)
    source_loop = walk.advance(residual, node => passed.has(node)) else []
    var arcs = copy walk.path
    arcs.extend(source_loop)
    for arc in arcs { passed.add(arc.from) }
    trails.push(Trail { arcs, source_loop })
  }

  trails
}

// Has a loop make less, until the node where it starts has no surplus or one of its edges is empty.
fn slow_loop(edit residual: Residual, cycle: [ArcId]) {
  lost_per_unit = Fraction(1).sub(residual.gain_along(cycle))
  surplus = residual.balances[cycle[0].from]
  residual.send(cycle, surplus.div(lost_per_unit).fitted(residual.room_along(cycle)))
}
