// Finds a best flow, and the node values that prove it. It first runs every gaining loop until it's
// full, and then sends the surplus and the supplies to the commitments, and what's left to the
// destination, best yield first. Last, it returns what couldn't get through.

import big { Integer }
import graph
import ./amount { Amount }
import ./fraction { Fraction }
import ./hubs { Hubs }
import ./lines { Lines }
import ./network { Edge, EdgeId, Network }
import ./residual { Residual }
import ./routes { Routes }
import ./shortfall
import ./stretched { Stretched }
import ./trim
import ./wells

// The values are evidence that the flow is best, and the prices that all of its loops gain.
pub data Proposal { entering: List<Fraction>, values: List<Fraction>, prices: List<Fraction> }

// The commitments can't all be kept. The weights are evidence that no greater share of them can be,
// and the flow, once it's multiplied by their share, that this one can.
pub data Short { weights: List<Fraction>, entering: Stretched }

// This loop could bring the destination any amount. The flow is evidence that the commitments can
// be kept, and `more` that any flow can be beaten.
pub data Endless { cycle: List<EdgeId>, entering: List<Fraction>, more: List<Fraction> }

pub fn solve(network: Network, destination: Size) -> Proposal fails Short | Endless {
  found = wells.find(network)
  if found.is_empty() { return solve_without_wells(network, destination) }

  proposal = solve_without_wells(wells.capped(network, found), destination)
  well = found.first_where(each => each.nodes_fed(network).has(destination)) else return proposal
  wanted = List.filled_by(network.supplies.size, node => Fraction(Int(node == destination)))
  more = wells.flow_that_gives(network, [well], wanted)
  fail Endless { cycle: well.cycle, entering: proposal.entering, more }
}

fn solve_without_wells(network: Network, destination: Size) -> Proposal fails Short {
  var residual = Residual(network)
  component = components_of(network)
  run_gaining_loops(edit residual, edge => component[Int(edge.from)] == component[Int(edge.to)])

  residual.open(edge => component[Int(edge.from)] != component[Int(edge.to)])
  worth = worth_if_left_over(residual)
  residual.add_supplies(network)
  pass_debts_to_supplies(edit residual)
  if pay_debts(edit residual) is some(weights) {
    fail stretch_until_paid(edit residual, network, weights)
  }

  values = deliver(edit residual, destination)
  prices = return_leftovers(edit residual, destination, worth)
  trim.remove_pointless_flow(edit residual, destination, prices)
  Proposal { entering: residual.whole_flow(), values, prices }
}

// Numbers the nodes so that an edge is on a loop just when its two ends have the same number.
fn components_of(network: Network) -> List<u32> {
  var successors = List.filled(network.supplies.size, List<Int>())
  for edge in network.edges { successors[Int(edge.from)].push(Int(edge.to)) }
  graph.Graph.of_lists(successors).strongly_connected_components().labels
}

// Opens the edges that are on loops. Leaves no gaining loop with room, and its surplus in the
// nodes' balances.
//
// Filling one loop at a time can make room in another, over and over. So this fills every edge that
// gains, which blocks all the loops at once, and lets the nodes that feed those edges go into debt.
// The debts are then paid from surpluses, along best routes, which unblocks no loop. A payment
// either goes on round a loop and completes it, or takes back what its edge couldn't be fed. Taking
// back everything would clear every debt, so none is ever left unpaid.
//
// An edge with no limit can't be filled, so gains are measured by prices at which none of those has
// any. Prices cancel round a loop, so a gaining loop still has an edge that gains.
fn run_gaining_loops(edit residual: Residual, is_on_loop: fn(Edge) -> Bool) {
  residual.open(edge => is_on_loop(edge) and edge.capacity is none)
  prices = worth_if_left_over(residual)
  residual.open(edge => is_on_loop(edge) and edge.capacity is not none)
  for arc in residual.forward_arcs() {
    if prices[arc.to].mul(arc.gain).exceeds(prices[arc.from]) { residual.fill([arc]) }
  }

  _ = pay_debts(edit residual)
}

// A surplus pays one debt in a round, so a few supplies would need a round for each demand. This
// first passes every debt back toward the surplus that reaches it with the best yield, as far as
// there's room. Debts that meet go on together, which leaves far fewer of them.
fn pass_debts_to_supplies(edit residual: Residual) {
  if not residual.has_debts() { return }

  residual.turn_arcs_around()
  routes =
    Routes(residual, node => if residual.balances[node].is_positive() { Fraction(1) } else { none })
  residual.turn_arcs_around()
  for arc in routes.first_arcs_from_farthest() { residual.pass_debt_back(arc) }
}

// Sends surpluses to the nodes that are in debt, until no more can get there. If debts are left,
// this returns a weight for each node: how much of them a unit there could pay.
fn pay_debts(edit residual: Residual) -> List<Fraction>? {
  var routes = Routes(residual, node => {
    if residual.balances[node].is_negative() { Fraction(1) } else { none }
  })

  send_surpluses(edit residual, edit routes, residual.nodes())
  if not residual.has_debts() { return none }
  routes.all_yields(residual)
}

// Finds the greatest share of the commitments that can be kept, by Newton's method. Keeping half of
// them is like keeping them all with twice the supplies and capacities, and stretching those lets
// each try go on from the flow that the last one left.
//
// The weights of unpaid debts show the least stretch that could be enough, which is tried next. So
// the same weights can't keep coming up, and the first stretch that's enough is the least.
fn stretch_until_paid(
  edit residual: Residual,
  network: Network,
  take weights: List<Fraction>,
) -> Short {
  var stretch = Fraction(1)
  loop {
    share = shortfall.share_left_by(network, weights) else panic("the weights show a debt")
    if share.is_zero() { break }

    // What's needed can have thousands of digits, and the flow would keep those of every try. So
    // it's rounded down, until that gets no further.
    needed = Fraction(1).div(share)
    rounded = rounded_down(needed)
    if rounded.exceeds(stretch) {
      weights = stretch_and_pay(edit residual, network, Amount(rounded.sub(stretch))) else break
      stretch = rounded
    } else {
      // Slivers of two sizes can't be mixed, so each is tried on a copy.
      var tried = copy residual
      weights = stretch_and_pay(edit tried, network, Amount.one_sliver(needed.sub(stretch)))
        else return Short { weights, entering: in_parts(tried, stretch) }
    }
  }

  Short { weights, entering: in_parts(residual, stretch) }
}

// Returns the weights of any debts that are still unpaid.
fn stretch_and_pay(edit residual: Residual, network: Network, more: Amount) -> List<Fraction>? {
  in_debt = residual.balances.map(balance => balance.is_negative())
  residual.stretch(network, more, worth_if_left_over(residual))
  gather_at(edit residual, in_debt)
  pay_debts(edit residual)
}

// What enters each edge, given that a sliver is the whole stretch less `rounded`.
fn in_parts(residual: Residual, rounded: Fraction) -> Stretched {
  (bases, growing) = (residual.whole_flow(), residual.entering.map(each => each.sliver_count()))
  Stretched {
    fixed: List.filled_by(bases.size, at => bases[at].sub(growing[at].mul(rounded))),
    growing,
  }
}

// A stretch leaves a small surplus or debt wherever there's a supply or a full edge. Paying each of
// those from the nearest would take many rounds, so this first moves them all to the targets, as
// far as the best routes there allow.
fn gather_at(edit residual: Residual, is_target: [Bool]) {
  routes = Routes(residual, node => if is_target[node] { Fraction(1) } else { none })
  residual.move_balances(routes.first_arcs_from_farthest())
}

fn rounded_down(stretch: Fraction) -> Fraction {
  steps = stretch.numerator.shl(32).div_rem_floor(stretch.denominator)
    else panic("a denominator is never 0")
  Fraction.from_big(steps.quotient, Integer.from_int(1 << 32))
}

// Rates a unit at each node by the most that it could become, so that no edge with room adds worth.
// If no supply has been sent yet, a leftover is also worth at least as much where it came from. Any
// later, an edge that a supply filled would be left out.
fn worth_if_left_over(residual: Residual) -> List<Fraction> {
  if residual.arcs.is_empty() { return List.filled(residual.node_count(), Fraction(1)) }

  var routes = Routes(residual, _ => Fraction(1))
  routes.all_yields(residual)
}

// Returns the nodes' values, since an extra unit would take the best route that's still open.
fn deliver(edit residual: Residual, destination: Size) -> List<Fraction> {
  var routes = Routes(residual, node => if node == destination { Fraction(1) } else { none })
  send_surpluses(edit residual, edit routes, residual.nodes())
  routes.all_yields(residual)
}

// Moves what couldn't be delivered to where it's worth the most, which empties the paths with the
// worst yield first. This returns a price for each node, by which no arc with room gains.
fn return_leftovers(
  edit residual: Residual,
  destination: Size,
  worth: [Fraction],
) -> List<Fraction> {
  var routes = Routes(residual, node => worth[node])
  send_surpluses(edit residual, edit routes, residual.nodes().filter(node => node != destination))
  routes.all_yields(residual)
}

// Sends what the senders have left toward the targets, until no more can get there.
fn send_surpluses(edit residual: Residual, edit routes: Routes, take senders: List<Size>) {
  var hubs = Hubs(), lines = Lines()
  while not senders.is_empty() {
    var unsettled = send_round(edit residual, edit routes, edit hubs, senders)
    unsettled.add_all(hubs.end_round(edit residual, edit routes))
    routes.reroute(residual, unsettled)
    senders = unsettled.keys()
    lines.end_round(edit residual, edit routes, senders)
  }
}

data Sender { node: Size, hops: Size }

fn is_farther(a: Sender, b: Sender) -> Bool { a.hops > b.hops }

// Moves each surplus along its route as far as there's room, or until a hub holds it. Returns the
// nodes that are cut off: those whose first arc is now full, and the targets whose debt is now
// paid.
//
// The farthest go first, so surpluses that meet travel on together. Each arc takes all that it can,
// even if it won't fit further on. Sending only what a whole path can take may need a number of
// rounds that's exponential in the size of the network.
fn send_round(
  edit residual: Residual,
  edit routes: Routes,
  edit hubs: Hubs,
  senders: [Size],
) -> Set<Size> {
  with_surplus = senders.filter(node => residual.balances[node].is_positive())
  with_route = with_surplus.filter_map(node => Sender { node, hops: try routes.hops_from(node) })

  var waiting = Heap.of(with_route, is_farther), cut_off = Set<Size>()
  while waiting.pop(is_farther) is some(sender) {
    arc = routes.first_arc(sender.node) else continue
    if hubs.hold(residual, sender.node) { continue }

    next = residual.arcs[arc].to
    was_in_debt = residual.balances[next].is_negative()

    // If the next node has a surplus, it's waiting already.
    if residual.balances[next].is_zero() {
      waiting.push(Sender { node: next, hops: sender.hops - 1 }, is_farther)
    }

    residual.send_surplus(arc)
    if not residual.has_room(arc) { cut_off.add(sender.node) }
    if was_in_debt and not residual.balances[next].is_negative() {
      routes.drop_target(next)
      cut_off.add(next)
    }
  }

  cut_off
}
