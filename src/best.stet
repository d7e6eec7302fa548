// The result, and the check that's the only way to make one. The solver just proposes a flow and
// node values, and nothing here relies on how it found them.

import ./exits { Exit }
import ./fraction { Fraction }
import ./network { Edge, EdgeId, Network, NodeId }
import ./rational { one, zero }
import ./rules { exact }
import ./sums { Flow, amounts_entering, balances_after, flows_from, multiply_exactly }

// A flow that keeps every commitment and delivers the most that any such flow can, with the node
// values that prove it.
pub type Best {
  pub readonly network: Network,
  pub readonly destination: NodeId,
  // These are in the order that the edges and the nodes were added.
  pub readonly flows: List<Flow>,
  pub readonly values: List<Fraction>,
  pub readonly balances: List<Fraction>,
  // Only proofs read this, but a Best would have no `==` if it were ProofOnly.
  internal readonly exits: List<Exit>,
}
  claim @flows.size == @network.edges.size and Int(@destination) < @network.supplies.size
  claim @values.size == @network.supplies.size and @balances.size == @network.supplies.size
  // What leaves an edge is exactly what entered it times its multiplier.
  claim multiply_exactly(@network.edges, @flows)
  // Capacities hold, and no node sends more than it has.
  claim rules.is_allowed(@network.edges, exact(@network.supplies), amounts_entering(@flows))
  // Every demand and least amount is kept.
  claim rules.keeps_commitments(
    @network.edges,
    exact(@network.supplies),
    exact(@network.demands),
    amounts_entering(@flows),
  )
  // The balances are what the flow really leaves at the nodes.
  claim exact(@balances)
    == rules.balances(@network.edges, exact(@network.supplies), amounts_entering(@flows))
  // The values agree with the flow, at every edge and every node.
  claim every at, edge in @network.edges {
    rules.edge_agrees(edge, @flows[at].entering.value(), exact(@values))
  }
  claim every at, value in @values {
    rules.node_agrees(
      at == Int(@destination),
      @balances[at].value(),
      @network.demands[at].value(),
      value.value(),
    )
  }
  // Each node that's worth anything has a way to the destination that earns just that much.
  claim values_are_earned(@network, @destination, @flows, @values, @exits)

Best is Equal

spec fn values_are_earned(
  network: Network,
  destination: NodeId,
  flows: [Flow],
  values: [Fraction],
  ways_out: [Exit],
) -> Bool {
  ways_out.size == values.size and every at, value in values {
    at == Int(destination)
      or value.value() == zero()
      or rules.exit_is_open(network.edges, amounts_entering(flows), exact(values), ways_out, at)
  }
}

// Whether an edge carries more than its least amount.
internal fn Best.is_above_least(self, at: Int) -> Bool {
  require 0 <= at < @flows.size
  claim result == rules.is_above_least(@network.edges[at], @flows[at].entering.value())

  @flows[at].entering.exceeds(@network.edges[at].least)
}

// What the destination ends up with, counting any supply or demand of its own.
pub fn Best.delivered(self) -> Fraction {
  claim result == @balances[Int(@destination)]

  @balance(@destination)
}

// What enters and leaves an edge.
pub fn Best.flow(self, edge: EdgeId) -> Flow {
  require Int(edge) < @flows.size
  claim result == @flows[Int(edge)]
  claim rules.fits(@network.edges[Int(edge)], result.entering.value())
  claim result.leaving.value()
    == result.entering.value().times(@network.edges[Int(edge)].multiplier.value())

  @flows[Int(edge)]
}

// How much more could be delivered, per unit, if this node had a little more supply.
pub fn Best.value(self, node: NodeId) -> Fraction {
  require Int(node) < @values.size
  claim result == @values[Int(node)]
  claim zero().at_most(result.value())
  claim if node == @destination { result.value() == one() }

  @values[Int(node)]
}

// What a node ends up with: its supply, plus what reaches it, minus what it sends. That
// includes its demand.
pub fn Best.balance(self, node: NodeId) -> Fraction {
  spec left = rules.balances(@network.edges, exact(@network.supplies), amounts_entering(@flows))

  require Int(node) < @balances.size
  claim result == @balances[Int(node)]
  claim result.value() == left[Int(node)] and zero().at_most(result.value())

  @balances[Int(node)]
}

// Why a proposal can't be called best.
pub type Flaw =
  | wrong_size
  | outside_capacity(EdgeId)
  | below_least(EdgeId)
  | should_carry_more(EdgeId)
  | should_carry_less(EdgeId)
  | overdrawn(NodeId)
  | below_demand(NodeId)
  | wastes_value(NodeId)
  | wrong_value(NodeId)

// Checks a proposal of what enters each edge, and what a unit is worth at each node.
pub fn certify(
  network: Network,
  destination: NodeId,
  entering: [Fraction],
  values: [Fraction],
) -> Best fails Flaw {
  require network.has_node(destination)
  claim if succeeds {
    result.network == network and result.destination == destination
  }

  if entering.size != network.edges.size or values.size != network.supplies.size {
    fail :wrong_size
  }

  flows = flows_from(network.edges, entering)
  check_edges(network, flows, values)
  balances = balances_after(network.edges, network.supplies, flows)
  check_nodes(destination, balances, network.demands, values)
  ways_out = exits.find(network, Int(destination), entering, values)
  check_values_are_earned(network, destination, flows, values, ways_out)
  Best { network, destination, flows, values, balances, exits: ways_out }
}

// Returns 1 if a unit is worth more after it crosses the edge, -1 if it's worth less, or else 0.
fn profit_sign(edge: Edge, values: [Fraction]) -> Int {
  spec before = values[Int(edge.from)].value()
  spec after = edge.multiplier.value().times(values[Int(edge.to)].value())

  require Int(edge.from) < values.size, Int(edge.to) < values.size
  claim (result <= 0) == after.at_most(before) and (result >= 0) == before.at_most(after)
  claim (result == 0) == (before == after)

  edge.multiplier.mul(values[Int(edge.to)]).compare(values[Int(edge.from)])
}

// An edge that adds value has to be full, and one that loses value may only carry its least amount.
fn check_edges(network: Network, flows: [Flow], values: [Fraction]) fails Flaw {
  require flows.size == network.edges.size
  claim if succeeds {
    every at, edge in network.edges {
      rules.fits(edge, flows[at].entering.value())
        and edge.least.value().at_most(flows[at].entering.value())
        and rules.edge_agrees(edge, flows[at].entering.value(), exact(values))
    }
  }

  for at, edge in network.edges {
    entering = flows[at].entering
    if entering.is_negative() or not edge.can_take(entering) { fail :outside_capacity(EdgeId(at)) }

    above_least = entering.compare(edge.least)
    if above_least < 0 { fail :below_least(EdgeId(at)) }

    profit = profit_sign(edge, values)
    if profit > 0 and not edge.is_filled_by(entering) { fail :should_carry_more(EdgeId(at)) }
    if profit < 0 and above_least > 0 { fail :should_carry_less(EdgeId(at)) }
  }
}

// A unit at the destination is worth 1, and nothing that's worth anything may be left elsewhere,
// beyond a node's demand.
fn check_nodes(destination: NodeId, balances: [Fraction], demands: [Fraction], values: [Fraction])
    fails Flaw {
  require balances.size == values.size, demands.size == values.size
  claim if succeeds {
    every at, balance in balances {
      zero().at_most(balance.value())
        and demands[at].value().at_most(balance.value())
        and rules.node_agrees(
          at == Int(destination),
          balance.value(),
          demands[at].value(),
          values[at].value(),
        )
    }
  }

  proof rational.is_a_ratio(one())
  for at, value in values {
    node = NodeId(at)
    if balances[at].is_negative() { fail :overdrawn(node) }

    above_demand = balances[at].compare(demands[at])
    if above_demand < 0 { fail :below_demand(node) }
    if value.is_negative() { fail :wrong_value(node) }
    if node == destination {
      if value.compare(Fraction(1)) != 0 { fail :wrong_value(node) }
    } else if value.is_positive() and above_demand > 0 {
      fail :wastes_value(node)
    }
  }
}

// Values that are too high can still prove a flow best, as when a supply exactly fills its only
// edge. So each node that's worth anything also needs a route that earns just that much: one that
// reaches the destination without losing value, by adding to edges or taking back from them.
fn check_values_are_earned(
  network: Network,
  destination: NodeId,
  flows: [Flow],
  values: [Fraction],
  ways_out: [Exit],
) fails Flaw {
  require flows.size == network.edges.size, ways_out.size == values.size
  claim if succeeds {
    values_are_earned(network, destination, flows, values, ways_out)
  }

  for at, value in values {
    invariant every node in 0..at {
      node == Int(destination)
        or values[node].value() == zero()
        or rules.exit_is_open(network.edges, amounts_entering(flows), exact(values), ways_out, node)
    }

    if at == Int(destination) or value.is_zero() { continue }
    if not is_open(network.edges, flows, values, ways_out, at) { fail :wrong_value(NodeId(at)) }
  }
}

fn is_open(edges: [Edge], flows: [Flow], values: [Fraction], ways_out: [Exit], node: Size) -> Bool {
  claim result == rules.exit_is_open(edges, amounts_entering(flows), exact(values), ways_out, node)

  exit = ways_out[node]
  edge = edges.get(exit.edge) else return false
  entering = flows[exit.edge].entering
  (from, to) = (Int(edge.from), Int(edge.to))

  // Nothing can be taken back from an edge that loses everything.
  if not edge.multiplier.is_positive() or profit_sign(edge, values) != 0 { return false }
  if from == node {
    ways_out[to].hops < exit.hops and not edge.is_filled_by(entering)
  } else {
    ways_out[from].hops < exit.hops and to == node and entering.exceeds(edge.least)
  }
}
