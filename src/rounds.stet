// Sends surpluses along their best routes, in rounds, and finds new routes after each. Where rounds
// would be slow, hubs.stet and lines.stet send some of them another way.

import ./fraction { Fraction }
import ./hubs { Hubs }
import ./lines { Lines }
import ./residual { Residual }
import ./routes { Routes }

// Sends surpluses to the nodes that are in debt, until no more can get there. If debts are left,
// this returns a weight for each node: how much of them a unit there could pay.
pub fn pay_debts(edit residual: Residual) -> List<Fraction>? {
  var routes = Routes(residual, node => {
    if residual.balances[node].is_negative() { Fraction(1) } else { none }
  })

  send_surpluses(edit residual, edit routes, residual.nodes())
  if not residual.has_debts() { return none }
  routes.all_yields(residual)
}

// Sends what the senders have left toward the targets, until no more can get there.
pub fn send_surpluses(edit residual: Residual, edit routes: Routes, take senders: List<Size>) {
  var hubs = Hubs(), lines = Lines()
  while not senders.is_empty() {
    var unsettled = send_round(edit residual, edit routes, edit hubs, senders)
    unsettled.add_all(hubs.end_round(edit residual, edit routes))
    routes.reroute(residual, unsettled)
    senders = unsettled.keys()
    lines.end_round(edit residual, edit routes, senders)
  }
}

data Sender { node: Size, hops: Size }

fn is_farther(a: Sender, b: Sender) -> Bool { a.hops > b.hops }

// Moves each surplus along its route as far as there's room, or until a hub holds it. Returns the
// nodes that are cut off: those whose first arc is now full, and the targets whose debt is now
// paid.
//
// The farthest go first, so surpluses that meet travel on together. Each arc takes all that it can,
// even if it won't fit further on. Sending only what a whole path can take may need a number of
// rounds that's exponential in the size of the network.
fn send_round(
  edit residual: Residual,
  edit routes: Routes,
  edit hubs: Hubs,
  senders: [Size],
) -> Set<Size> {
  with_surplus = senders.filter(node => residual.balances[node].is_positive())
  with_route = with_surplus.filter_map(node => Sender { node, hops: try routes.hops_from(node) })

  var waiting = Heap.of(with_route, is_farther), cut_off = Set<Size>()
  while waiting.pop(is_farther) is some(sender) {
    arc = routes.first_arc(sender.node) else continue
    if hubs.hold(residual, sender.node) { continue }

    // If the next node has a surplus, it's waiting already.
    next = residual.arcs[arc].to
    if residual.balances[next].is_zero() {
      waiting.push(Sender { node: next, hops: sender.hops - 1 }, is_farther)
    }

    _ = routes.send(edit residual, [arc], residual.surplus_that_fits(arc), edit cut_off)
  }

  cut_off
}
