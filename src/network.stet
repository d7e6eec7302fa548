// The network that a user describes: its nodes with their supplies and demands, and its edges.

import ./fraction { Fraction }
import ./rational { zero }

// Nodes and edges are numbered from 0, in the order that they were added.
pub type NodeId = index of Network.supplies
pub type EdgeId = index of Network.edges

// From `least` to `capacity` enters at `from`, and `multiplier` times what entered leaves at `to`.
// An edge whose capacity is none has no limit.
pub data Edge {
  from: NodeId,
  to: NodeId,
  capacity: Fraction?,
  multiplier: Fraction,
  least: Fraction = Fraction(0),
}

internal fn Edge.can_take(self, amount: Fraction) -> Bool {
  if @capacity is some(capacity) { not amount.exceeds(capacity) } else { true }
}

internal fn Edge.is_filled_by(self, amount: Fraction) -> Bool {
  @capacity is some(capacity) and not capacity.exceeds(amount)
}

pub type Network {
  pub readonly supplies: List<Fraction>,
  pub readonly demands: List<Fraction>,
  pub readonly edges: List<Edge>,
}
  claim @demands.size == @supplies.size
  claim every supply in @supplies { zero().at_most(supply.value()) }
  claim every demand in @demands { zero().at_most(demand.value()) }
  claim every edge in @edges { is_accepted(edge, @supplies.size) }
  // An edge has no limit only if its caller asked for that by name.
  claim every pub method except [add_unlimited_edge] {
    every at, edge in @edges {
      edge.capacity is not none or (at < old @edges.size and edge == (old @edges)[at])
    }
  }

spec fn is_accepted(edge: Edge, node_count: Int) -> Bool {
  Int(edge.from) < node_count
    and Int(edge.to) < node_count
    and (if edge.capacity is some(capacity) { zero().at_most(capacity.value()) } else { true })
    and zero().at_most(edge.least.value())
}

pub type InputError =
  | unknown_node(NodeId)
  | negative_supply
  | negative_capacity
  | negative_multiplier
  | negative_demand
  | negative_least
  | least_above_capacity
  // These edges make a gaining loop, and nothing limits what it could bring the destination.
  | endless_gain(List<EdgeId>)

pub InputError is Shown {
  fn text(self) -> Text {
    match self {
      :unknown_node(node) => "the network has no node {Int(node)}"
      :negative_supply => "a supply can't be negative"
      :negative_capacity => "a capacity can't be negative"
      :negative_multiplier => "a multiplier can't be negative"
      :negative_demand => "a demand can't be negative"
      :negative_least => "a least amount can't be negative"
      :least_above_capacity => "a least amount can't be more than the capacity"
      :endless_gain(edges) => {
        listed = edges.map(edge => "edge {Int(edge)}").join(", ")
        "there's no most to deliver, since nothing limits the gaining loop of {listed}"
      }
    }
  }
}

pub fn Network.new() -> Network {
  claim result.supplies.is_empty() and result.edges.is_empty()

  Network { supplies: [], demands: [], edges: [] }
}

// Adds a node that has `supply` to start with. It doesn't have to use it all, but it has to end up
// with at least `demand`.
pub fn Network.add_node(
  edit self,
  supply: Fraction = Fraction(0),
  demand: Fraction = Fraction(0),
) -> NodeId fails InputError {
  claim fails == (supply.is_negative() or demand.is_negative())
  claim @supplies == if succeeds { old @supplies + [supply] } else { old @supplies }
  claim @demands == if succeeds { old @demands + [demand] } else { old @demands }
  claim @edges == old @edges
  claim if succeeds { Int(result) == old @supplies.size }

  if supply.is_negative() { fail :negative_supply }
  if demand.is_negative() { fail :negative_demand }

  node = NodeId(@supplies.size)
  @supplies.push(supply)
  @demands.push(demand)
  node
}

// Adds a one-way edge. Two nodes may have several between them, and a node may have one to itself.
// At least `least` has to enter it, even if it loses everything.
pub fn Network.add_edge(
  edit self,
  from: NodeId,
  to: NodeId,
  capacity: Fraction,
  multiplier: Fraction,
  least: Fraction = Fraction(0),
) -> EdgeId fails InputError {
  spec added = Edge { from, to, capacity, multiplier, least }

  claim succeeds
    == (@has_node(from)
      and @has_node(to)
      and not (capacity.is_negative() or multiplier.is_negative() or least.is_negative())
      and not least.exceeds(capacity))
  claim @edges == if succeeds { old @edges + [added] } else { old @edges }
  claim @supplies == old @supplies and @demands == old @demands
  claim if succeeds { Int(result) == old @edges.size }

  // An unknown end is what's reported, and the node that's named is the unknown one.
  claim if not @has_node(from) or not @has_node(to) { fails :unknown_node(_) }
  claim if fails :unknown_node(named) { (named == from or named == to) and not @has_node(named) }

  @accept(Edge { from, to, capacity, multiplier, least })
}

// The same as `add_edge`, for an edge that has no limit.
pub fn Network.add_unlimited_edge(
  edit self,
  from: NodeId,
  to: NodeId,
  multiplier: Fraction,
  least: Fraction = Fraction(0),
) -> EdgeId fails InputError {
  spec added = Edge { from, to, capacity: none, multiplier, least }

  claim succeeds
    == (@has_node(from)
      and @has_node(to)
      and not multiplier.is_negative()
      and not least.is_negative())
  claim @edges == if succeeds { old @edges + [added] } else { old @edges }
  claim @supplies == old @supplies and @demands == old @demands
  claim if succeeds { Int(result) == old @edges.size }

  // An unknown end is what's reported, and the node that's named is the unknown one.
  claim if not @has_node(from) or not @has_node(to) { fails :unknown_node(_) }
  claim if fails :unknown_node(named) { (named == from or named == to) and not @has_node(named) }

  @accept(Edge { from, to, capacity: none, multiplier, least })
}

fn Network.accept(edit self, take edge: Edge) -> EdgeId fails InputError {
  if not @has_node(edge.from) { fail :unknown_node(edge.from) }
  if not @has_node(edge.to) { fail :unknown_node(edge.to) }
  if edge.capacity is some(most) and most.is_negative() { fail :negative_capacity }
  if edge.multiplier.is_negative() { fail :negative_multiplier }
  if edge.least.is_negative() { fail :negative_least }
  if not edge.can_take(edge.least) { fail :least_above_capacity }

  id = EdgeId(@edges.size)
  @edges.push(edge)
  id
}

pub fn Network.has_node(self, node: NodeId) -> Bool {
  claim result == (0 <= Int(node) < @supplies.size)

  Int(node) < @supplies.size
}
