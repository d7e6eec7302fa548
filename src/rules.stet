// SPEC.md's rules, in the terms that the claims use. Nothing here is compiled.

import ./exits { Exit }
import ./fraction { Fraction }
import ./network { Edge, EdgeId, Network }
import ./rational { Rational, one, zero }

pub spec fn exact(fractions: [Fraction]) -> List<Rational> { fractions.map(each => each.value()) }

// What each node has, once `change` is added to one of them.
pub spec fn credited(amounts: [Rational], node: Int, change: Rational) -> List<Rational> {
  claim result.size == amounts.size

  if 0 <= node < amounts.size {
    amounts.with_item_at(node, amounts[node].plus(change))
  } else {
    amounts
  }
}

// What each node ends up with, if these amounts enter the first `entering.size` edges.
pub spec fn balances(edges: [Edge], supplies: [Rational], entering: [Rational]) -> List<Rational> {
  claim result.size == supplies.size

  last = entering.size - 1
  edge = edges.get(last) else return supplies
  before = balances(edges, supplies, entering[..last])
  sent = credited(before, Int(edge.from), entering[last].negated())
  credited(sent, Int(edge.to), entering[last].times(edge.multiplier.value()))
}

pub spec fn fits(edge: Edge, entering: Rational) -> Bool {
  zero().at_most(entering)
    and if edge.capacity is some(capacity) { entering.at_most(capacity.value()) } else { true }
}

// An edge with no limit is never full.
pub spec fn is_full(edge: Edge, entering: Rational) -> Bool {
  edge.capacity is some(capacity) and capacity.value().at_most(entering)
}

// Every edge keeps to its capacity, and no node sends more than it has.
pub spec fn is_allowed(edges: [Edge], supplies: [Rational], entering: [Rational]) -> Bool {
  entering.size == edges.size
    and (every at in 0..edges.size { fits(edges[at], entering[at]) })
    and every balance in balances(edges, supplies, entering) { zero().at_most(balance) }
}

// Every edge takes in at least its least amount, and every node ends up with at least its demand.
pub spec fn keeps_commitments(
  edges: [Edge],
  supplies: [Rational],
  demands: [Rational],
  entering: [Rational],
) -> Bool {
  left = balances(edges, supplies, entering)
  entering.size == edges.size
    and demands.size == supplies.size
    and (every at in 0..edges.size { edges[at].least.value().at_most(entering[at]) })
    and every at in 0..demands.size { demands[at].at_most(left[at]) }
}

pub spec fn is_above_least(edge: Edge, entering: Rational) -> Bool {
  not entering.at_most(edge.least.value())
}

// An edge that adds value is full, and one that loses value carries just its least amount.
pub spec fn edge_agrees(edge: Edge, entering: Rational, values: [Rational]) -> Bool {
  before = values.get(Int(edge.from)) else return false
  at_end = values.get(Int(edge.to)) else return false
  after = edge.multiplier.value().times(at_end)
  (after.at_most(before) or is_full(edge, entering))
    and (before.at_most(after) or entering == edge.least.value())
}

// A unit at the destination is worth 1, and nothing that's worth anything is left elsewhere,
// beyond a node's demand.
pub spec fn node_agrees(
  is_destination: Bool,
  balance: Rational,
  demand: Rational,
  value: Rational,
) -> Bool {
  zero().at_most(value)
    and if is_destination { value == one() } else { value == zero() or balance == demand }
}

// The sum of each node's amount times its value.
pub spec fn worth(amounts: [Rational], values: [Rational]) -> Rational {
  last = amounts.size - 1
  value = values.get(last) else return zero()
  worth(amounts[..last], values).plus(amounts[last].times(value))
}

// How much weight a unit gains by crossing an edge.
pub spec fn margin(edge: Edge, weights: [Rational]) -> Rational {
  before = weights.get(Int(edge.from)) else return zero()
  at_end = weights.get(Int(edge.to)) else return zero()
  edge.multiplier.value().times(at_end).minus(before)
}

// No edge with no limit has a positive margin, which would make any amount available.
pub spec fn gains_are_limited(edges: [Edge], weights: [Rational]) -> Bool {
  every edge in edges {
    edge.capacity is not none or margin(edge, weights).at_most(zero())
  }
}

// Each supply times its node's weight, and each positive margin times its edge's capacity. This
// means nothing unless the gains are limited.
pub spec fn available(edges: [Edge], supplies: [Rational], weights: [Rational]) -> Rational {
  edge = edges.last() else return worth(supplies, weights)
  (earlier, gained) = (available(edges[..edges.size - 1], supplies, weights), margin(edge, weights))
  capacity = edge.capacity else return earlier
  if gained.at_most(zero()) { earlier } else { earlier.plus(gained.times(capacity.value())) }
}

// Each demand times its node's weight, and the size of each negative margin times its edge's least
// amount.
pub spec fn needed(edges: [Edge], demands: [Rational], weights: [Rational]) -> Rational {
  edge = edges.last() else return worth(demands, weights)
  (earlier, gained) = (needed(edges[..edges.size - 1], demands, weights), margin(edge, weights))
  if gained.at_most(zero()) {
    earlier.plus(gained.negated().times(edge.least.value()))
  } else {
    earlier
  }
}

// The flow is allowed, and keeps every demand and least amount once it's multiplied by the share.
pub spec fn keeps_share(network: Network, share: Rational, entering: [Rational]) -> Bool {
  (edges, supplies) = (network.edges, exact(network.supplies))
  left = balances(edges, supplies, entering)
  is_allowed(edges, supplies, entering)
    and (every at in 0..edges.size { edges[at].least.value().times(share).at_most(entering[at]) })
    and every at in 0..left.size { network.demands[at].value().times(share).at_most(left[at]) }
}

pub spec fn can_keep(network: Network, share: Rational) -> Bool {
  any entering: List<Rational> { keeps_share(network, share, entering) }
}

// This much more could be added to any flow. It only takes edges with no limit, needs no supply,
// and brings the destination at least 1.
pub spec fn is_free_gain(network: Network, destination: Int, more: [Rational]) -> Bool {
  made = balances(network.edges, network.supplies.map(_ => zero()), more)
  more.size == network.edges.size
    and (every at, edge in network.edges {
      zero().at_most(more[at]) and (edge.capacity is none or more[at] == zero())
    })
    and (every amount in made { zero().at_most(amount) })
    and 0 <= destination < made.size
    and one().at_most(made[destination])
}

pub spec fn gains_endlessly(network: Network, destination: Int) -> Bool {
  can_keep(network, one()) and any more: List<Rational> { is_free_gain(network, destination, more) }
}

pub spec fn other_end(edge: Edge, node: Int) -> Int {
  if Int(edge.from) == node { Int(edge.to) } else { Int(edge.from) }
}

// A little more at a node can cross its exit, and is then nearer the destination and worth just as
// much. Either the edge leaves the node and has room, or it feeds the node and can carry less.
pub spec fn exit_is_open(
  edges: [Edge],
  entering: [Rational],
  values: [Rational],
  exits: [Exit],
  node: Int,
) -> Bool {
  opaque

  exit = exits.get(node) else return false
  edge = edges.get(exit.edge) else return false
  amount = entering.get(exit.edge) else return false
  onward = exits.get(other_end(edge, node)) else return false
  before = values.get(Int(edge.from)) else return false
  at_end = values.get(Int(edge.to)) else return false
  onward.hops < exit.hops
    and not edge.multiplier.value().at_most(zero())
    and before == edge.multiplier.value().times(at_end)
    and if Int(edge.from) == node {
      not is_full(edge, amount)
    } else {
      Int(edge.to) == node and is_above_least(edge, amount)
    }
}

// Each edge carries more than its least amount, and starts where the one before it ends.
pub spec fn is_running_path(edges: [Edge], entering: [Rational], path: [EdgeId]) -> Bool {
  (every id in path {
    Int(id) < edges.size
      and Int(id) < entering.size
      and is_above_least(edges[Int(id)], entering[Int(id)])
  }) and every at in 1..path.size { edges[Int(path[at - 1])].to == edges[Int(path[at])].from }
}

pub spec fn is_running_loop(edges: [Edge], entering: [Rational], path: [EdgeId]) -> Bool {
  path.size > 0
    and is_running_path(edges, entering, path)
    and edges[Int(path[path.size - 1])].to == edges[Int(path[0])].from
}

// The product of a path's multipliers.
pub spec fn gain_along(edges: [Edge], path: [EdgeId]) -> Rational {
  last = path.last() else return one()
  edge = edges.get(Int(last)) else return zero()
  gain_along(edges, path[..path.size - 1]).times(edge.multiplier.value())
}
