// The stages of a solve, which finds a best flow and the node values that prove it.
//
// 1. Each well, which is a gaining loop with no limit, gets capacities that hold nothing back.
// 2. Every gaining loop runs until it's full.
// 3. The surplus and the supplies go to the commitments. If those can't all be kept, the solve ends
//    with the share that can.
// 4. What's left goes to the destination, best yield first.
// 5. What couldn't get through is returned, and pointless flow is taken back.
// 6. If a well feeds the destination, the flow only shows that the commitments can be kept, and the
//    solve ends with that well's endless gain.

import graph
import ./fraction { Fraction }
import ./network { Edge, EdgeId, Network }
import ./residual { Residual }
import ./rounds { pay_debts, send_surpluses }
import ./routes { Routes, prices_without_gain }
import ./shares { Short }
import ./trim
import ./wells

// The values are evidence that the flow is best, and the prices that all of its loops gain.
pub data Proposal { entering: List<Fraction>, values: List<Fraction>, prices: List<Fraction> }

// This loop could bring the destination any amount. The flow is evidence that the commitments can
// be kept, and `more` that any flow can be beaten.
pub data Endless { cycle: List<EdgeId>, entering: List<Fraction>, more: List<Fraction> }

pub fn solve(network: Network, destination: Size) -> Proposal fails Short | Endless {
  found = wells.find(network)
  if found.is_empty() { return solve_without_wells(network, destination) }

  proposal = solve_without_wells(wells.capped(network, found), destination)
  well = found.first_where(each => each.nodes_fed(network).has(destination)) else return proposal
  wanted = List.filled_by(network.supplies.size, node => Fraction(Int(node == destination)))
  more = wells.flow_that_gives(network, [well], wanted)
  fail Endless { cycle: well.cycle, entering: proposal.entering, more }
}

fn solve_without_wells(network: Network, destination: Size) -> Proposal fails Short {
  var residual = Residual(network)
  component = components_of(network)
  run_gaining_loops(edit residual, edge => component[Int(edge.from)] == component[Int(edge.to)])

  residual.open(edge => component[Int(edge.from)] != component[Int(edge.to)])

  // By these prices, a leftover is worth at least as much where it came from. That's only so before
  // any supply is sent, since an edge that one had filled would be left out.
  worth_if_left_over = prices_without_gain(residual)
  residual.add_supplies(network)
  pass_debts_to_supplies(edit residual)
  if pay_debts(edit residual) is some(weights) {
    fail shares.stretch_until_paid(edit residual, network, weights)
  }

  values = deliver(edit residual, destination)
  prices = return_leftovers(edit residual, destination, worth_if_left_over)
  trim.remove_pointless_flow(edit residual, destination, prices)
  Proposal { entering: residual.whole_flow(), values, prices }
}

// Numbers the nodes so that an edge is on a loop just when its two ends have the same number.
fn components_of(network: Network) -> List<u32> {
  var successors = List.filled(network.supplies.size, List<Int>())
  for edge in network.edges { successors[Int(edge.from)].push(Int(edge.to)) }
  graph.Graph.of_lists(successors).strongly_connected_components().labels
}

// Opens the edges that are on loops. Leaves no gaining loop with room, and its surplus in the
// nodes' balances.
//
// Filling one loop at a time can make room in another, over and over. So this fills every edge that
// gains, which blocks all the loops at once, and lets the nodes that feed those edges go into debt.
// The debts are then paid from surpluses, along best routes, which unblocks no loop. A payment
// either goes on round a loop and completes it, or takes back what its edge couldn't be fed. Taking
// back everything would clear every debt, so none is ever left unpaid.
//
// An edge with no limit can't be filled, so gains are measured by prices at which none of those has
// any. Prices cancel round a loop, so a gaining loop still has an edge that gains.
fn run_gaining_loops(edit residual: Residual, is_on_loop: fn(Edge) -> Bool) {
  residual.open(edge => is_on_loop(edge) and edge.capacity is none)
  prices = prices_without_gain(residual)
  residual.open(edge => is_on_loop(edge) and edge.capacity is not none)
  for arc in residual.forward_arcs() {
    if prices[arc.to].mul(arc.gain).exceeds(prices[arc.from]) { residual.fill([arc]) }
  }

  _ = pay_debts(edit residual)
}

// A surplus pays one debt in a round, so a few supplies would need a round for each demand. This
// first passes every debt back toward the surplus that reaches it with the best yield, as far as
// there's room. Debts that meet go on together, which leaves far fewer of them.
fn pass_debts_to_supplies(edit residual: Residual) {
  if not residual.has_debts() { return }

  routes = residual.with_arcs_turned(turned => {
    Routes(turned, node => if turned.balances[node].is_positive() { Fraction(1) } else { none })
  })

  for arc in routes.first_arcs_from_farthest() { residual.pass_debt_back(arc) }
}

// Returns the nodes' values, since an extra unit would take the best route that's still open.
fn deliver(edit residual: Residual, destination: Size) -> List<Fraction> {
  var routes = Routes(residual, node => if node == destination { Fraction(1) } else { none })
  send_surpluses(edit residual, edit routes, residual.nodes())
  routes.all_yields(residual)
}

// Moves what couldn't be delivered to where it's worth the most, which empties the paths with the
// worst yield first. This returns a price for each node, by which no arc with room gains.
fn return_leftovers(
  edit residual: Residual,
  destination: Size,
  worth: [Fraction],
) -> List<Fraction> {
  var routes = Routes(residual, node => worth[node])
  send_surpluses(edit residual, edit routes, residual.nodes().filter(node => node != destination))
  routes.all_yields(residual)
}
