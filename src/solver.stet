// Finds a best flow, and the node values that prove it. It first runs every gaining loop until it's
// full, and then sends the surplus and the supplies to the destination, best yield first. Last, it
// returns what couldn't get through.

import graph
import ./fraction { Fraction }
import ./network { Network }
import ./residual { ArcId, Residual }
import ./routes { Routes }
import ./trim

// The values are evidence that the flow is best, and the prices that all of its loops gain.
pub data Proposal { entering: List<Fraction>, values: List<Fraction>, prices: List<Fraction> }

pub fn solve(network: Network, destination: Size) -> Proposal {
  var residual = Residual(network)
  component = components_of(network)
  residual.open(edge => component[Int(edge.from)] == component[Int(edge.to)])
  run_gaining_loops(edit residual)

  residual.open(edge => component[Int(edge.from)] != component[Int(edge.to)])
  worth = worth_if_left_over(residual)
  residual.add_supplies(network.supplies)

  values = deliver(edit residual, destination)
  prices = return_leftovers(edit residual, destination, worth)
  trim.remove_pointless_flow(edit residual, destination, prices)
  Proposal { entering: residual.entering, values, prices }
}

// Numbers the nodes so that an edge is on a loop just when its two ends have the same number.
fn components_of(network: Network) -> List<u32> {
  var successors = List.filled(network.supplies.size, List<Int>())
  for edge in network.edges { successors[Int(edge.from)].push(Int(edge.to)) }
  graph.Graph.of_lists(successors).strongly_connected_components().labels
}

// Leaves no gaining loop with room, and its surplus in the nodes' balances.
//
// Filling one loop at a time can make room in another, over and over. So this fills every edge that
// gains, which blocks all the loops at once, and lets the nodes that feed those edges go into debt.
// The debts are then paid from surpluses, along best routes, which unblocks no loop. A payment
// either goes on round a loop and completes it, or takes back what its edge couldn't be fed. Taking
// back everything would clear every debt, so none is ever left unpaid.
fn run_gaining_loops(edit residual: Residual) {
  for arc in residual.forward_arcs() {
    if arc.gain.exceeds(Fraction(1)) { residual.send([arc], residual.room_along([arc])) }
  }

  var routes = Routes(residual, node => {
    if residual.balances[node].is_negative() { Fraction(1) } else { none }
  })

  send_surpluses(edit residual, edit routes, residual.nodes())
}

// Rates a unit at each node by the most that it could become, so that no edge with room adds worth,
// and a leftover is worth at least as much where it came from. No supply may have been sent yet,
// since an edge that it filled would be left out.
fn worth_if_left_over(residual: Residual) -> List<Fraction> {
  var routes = Routes(residual, _ => Fraction(1))
  routes.all_yields(residual)
}

// Returns the nodes' values, since an extra unit would take the best route that's still open.
fn deliver(edit residual: Residual, destination: Size) -> List<Fraction> {
  var routes = Routes(residual, node => if node == destination { Fraction(1) } else { none })
  send_surpluses(edit residual, edit routes, residual.nodes())
  routes.all_yields(residual)
}

// Moves what couldn't be delivered to where it's worth the most, which empties the paths with the
// worst yield first. This returns a price for each node, by which no arc with room gains.
fn return_leftovers(
  edit residual: Residual,
  destination: Size,
  worth: [Fraction],
) -> List<Fraction> {
  var routes = Routes(residual, node => worth[node])
  send_surpluses(edit residual, edit routes, residual.nodes().filter(node => node != destination))
  routes.all_yields(residual)
}

// Sends what the senders have left to the targets, until no more can get there.
//
// A route stays the best for as long as it's open, so each round uses every open one before it
// looks for more. Any order of senders gives a best flow, but the best yields go first so that less
// has to be taken back.
fn send_surpluses(edit residual: Residual, edit routes: Routes, take senders: List<Size>) {
  while not senders.is_empty() {
    senders = ranked_senders(residual, routes, senders)
    var cut_off = Set<Size>()
    for sender in senders {
      path = routes.path_from(residual, sender)
      if path.any(arc => cut_off.has(arc.from) or cut_off.has(arc.to)) { continue }
      cut_off.extend(send_once(edit residual, edit routes, path))
    }

    routes.reroute(residual, cut_off.keys())
  }
}

// The nodes that have a surplus and a path for it, best yield first.
fn ranked_senders(residual: Residual, routes: Routes, nodes: [Size]) -> List<Size> {
  with_surplus = nodes.filter(node => residual.balances[node].is_positive())
  scored = with_surplus.filter_map(node => routes.score_from(node).map(score => (-score, node)))
  scored.sorted().map(((_, node)) => node)
}

// Sends as much of a surplus as a path can take, and returns the nodes whose routes that ends. A
// target that's in debt takes only what it owes, and then stops being a target.
fn send_once(edit residual: Residual, edit routes: Routes, path: [ArcId]) -> List<Size> {
  (sender, target) = (path[0].from, path[path.size - 1].to)
  debt = residual.balances[target].neg()

  var amount = residual.balances[sender].min(residual.room_along(path))
  if debt.is_positive() { amount = amount.min(debt.div(residual.gain_along(path))) }
  residual.send(path, amount)

  var cut_off = path.filter(arc => not residual.has_room(arc)).map(arc => arc.from)
  if residual.balances[target].is_zero() {
    routes.drop_target(target)
    cut_off.push(target)
  }

  cut_off
}
