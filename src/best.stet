// The result, and the check that's the only way to make one. The solver just proposes a flow and
// node values, and nothing here relies on how it found them.

import graph
import ./fraction { Fraction }
import ./network { Edge, EdgeId, Network, NodeId }

pub data Flow { entering: Fraction, leaving: Fraction }

// A flow that delivers the most that any can, with the node values that prove it.
pub type Best {
  pub readonly network: Network,
  pub readonly destination: NodeId,
  // These are in the order that the edges and the nodes were added.
  pub readonly flows: List<Flow>,
  pub readonly values: List<Fraction>,
  pub readonly balances: List<Fraction>,
}

// What the destination ends up with, counting any supply of its own.
pub fn Best.delivered(self) -> Fraction { @balance(@destination) }

// What enters and leaves an edge.
pub fn Best.flow(self, edge: EdgeId) -> Flow {
  require Int(edge) < @flows.size

  @flows[Int(edge)]
}

// How much more could be delivered, per unit, if this node had a little more supply.
pub fn Best.value(self, node: NodeId) -> Fraction {
  require Int(node) < @values.size

  @values[Int(node)]
}

// What a node ends up with: its supply, plus what reaches it, minus what it sends.
pub fn Best.balance(self, node: NodeId) -> Fraction {
  require Int(node) < @balances.size

  @balances[Int(node)]
}

// Why a proposal can't be called best.
pub type Flaw =
  | wrong_size
  | outside_capacity(EdgeId)
  | should_carry_more(EdgeId)
  | should_carry_less(EdgeId)
  | overdrawn(NodeId)
  | wastes_value(NodeId)
  | wrong_value(NodeId)

// Checks a proposal of what enters each edge, and what a unit is worth at each node.
pub fn certify(
  network: Network,
  destination: NodeId,
  entering: [Fraction],
  values: [Fraction],
) -> Best fails Flaw {
  require network.has_node(destination)

  if entering.size != network.edges.size or values.size != network.supplies.size {
    fail :wrong_size
  }

  flows = flows_from(network.edges, entering)
  check_edges(network, flows, values)
  balances = balances_after(network, flows)
  check_nodes(destination, balances, values)
  check_values_are_earned(network, destination, flows, values)
  Best { network, destination, flows, values, balances }
}

fn flows_from(edges: [Edge], entering: [Fraction]) -> List<Flow> {
  var flows = List<Flow>()
  for at, edge in edges {
    flows.push(Flow { entering: entering[at], leaving: entering[at].mul(edge.multiplier) })
  }

  flows
}

fn balances_after(network: Network, flows: [Flow]) -> List<Fraction> {
  var balances = network.supplies
  for at, edge in network.edges {
    (from, to) = (Int(edge.from), Int(edge.to))
    balances[from] = balances[from].sub(flows[at].entering)
    balances[to] = balances[to].add(flows[at].leaving)
  }

  balances
}

// Returns 1 if a unit is worth more after it crosses the edge, -1 if it's worth less, or else 0.
fn profit_sign(edge: Edge, values: [Fraction]) -> Int {
  edge.multiplier.mul(values[Int(edge.to)]).compare(values[Int(edge.from)])
}

// An edge that adds value has to be full, and one that loses value has to be empty.
fn check_edges(network: Network, flows: [Flow], values: [Fraction]) fails Flaw {
  for at, edge in network.edges {
    entering = flows[at].entering
    if entering.is_negative() or entering.exceeds(edge.capacity) {
      fail :outside_capacity(EdgeId(at))
    }

    profit = profit_sign(edge, values)
    if profit > 0 and edge.capacity.exceeds(entering) { fail :should_carry_more(EdgeId(at)) }
    if profit < 0 and entering.is_positive() { fail :should_carry_less(EdgeId(at)) }
  }
}

// A unit at the destination is worth 1, and nothing that's worth anything may be left elsewhere.
fn check_nodes(destination: NodeId, balances: [Fraction], values: [Fraction]) fails Flaw {
  for at, value in values {
    node = NodeId(at)
    if balances[at].is_negative() { fail :overdrawn(node) }
    if value.is_negative() { fail :wrong_value(node) }
    if node == destination {
      if value.compare(Fraction(1)) != 0 { fail :wrong_value(node) }
    } else if value.is_positive() and balances[at].is_positive() {
      fail :wastes_value(node)
    }
  }
}

// Values that are too high can still prove a flow best, as when a supply exactly fills its only
// edge. So each node that's worth anything also needs a route that earns just that much: one that
// reaches the destination without losing value, by adding to edges or taking back from them.
fn check_values_are_earned(network: Network, destination: NodeId, flows: [Flow], values: [Fraction])
    fails Flaw {
  var feeders = List.filled(values.size, List<Int>())
  for at, edge in network.edges {
    // Nothing can be taken back from an edge that loses everything.
    if edge.multiplier.is_zero() or profit_sign(edge, values) != 0 { continue }
    (from, to) = (Int(edge.from), Int(edge.to))
    if edge.capacity.exceeds(flows[at].entering) { feeders[to].push(from) }
    if flows[at].entering.is_positive() { feeders[from].push(to) }
  }

  // allow(slow-guard): it checks just the one start.
  has_route = graph.Graph.of_lists(feeders).reached([Int(destination)])
  for at, value in values {
    if value.is_positive() and not has_route[at] { fail :wrong_value(NodeId(at)) }
  }
}
