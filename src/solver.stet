// Finds a best flow, and the node values that prove it.

import ./fraction { Fraction }
import ./network { Network }
import ./residual { Residual }
import ./routes { Routes }

pub data Proposal { entering: List<Fraction>, values: List<Fraction> }

// No loop in the network may gain.
pub fn solve(network: Network, destination: Size) -> Proposal {
  var residual = Residual(network)
  var routes = Routes(residual, [destination])
  send_surpluses(edit residual, edit routes)

  // An extra unit would take the best route that's still open.
  values = List.filled_by(residual.node_count(), node => copy routes.yield_from(node))
  Proposal { entering: residual.entering, values }
}

// A node with a surplus, and its yield when it joined the queue. That may have fallen since.
data Sender { node: Size, yield: Fraction }

fn yields_more(a: Sender, b: Sender) -> Bool { a.yield.exceeds(b.yield) }

// Sends what nodes have left to the targets, best yield first, until no more can get there.
fn send_surpluses(edit residual: Residual, edit routes: Routes) {
  var queue = Heap<Sender>()
  for node, balance in residual.balances {
    if balance.is_positive() {
      queue.push(Sender { node, yield: routes.yield_from(node) }, yields_more)
    }
  }

  while queue.pop(yields_more) is some(Sender { node, yield }) {
    if not residual.balances[node].is_positive() or not routes.has_path(node) { continue }
    if yield == routes.yield_from(node) { send_once(edit residual, edit routes, node) }
    queue.push(Sender { node, yield: routes.yield_from(node) }, yields_more)
  }
}

// Sends as much of a node's surplus as its best route can take.
fn send_once(edit residual: Residual, edit routes: Routes, sender: Size) {
  path = routes.path_from(residual, sender)
  residual.send(path, residual.balances[sender].min(residual.room_along(path)))

  full_arcs = path.filter(arc => not residual.has_room(arc))
  routes.reroute(residual, full_arcs.map(arc => arc.from))
}
