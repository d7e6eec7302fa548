// Short ways for tests to write networks, and to get at a shortfall.

import ./best { Best }
import ./fraction { Fraction }
import ./network { Edge, InputError, Network, NodeId }
import ./shortfall { Shortfall }

// Reads fractions that are separated by spaces.
pub fn fractions(text: Str) -> List<Fraction> {
  text.words().map(word => Fraction.read(word) else panic("a test has a bad number"))
}

// Adds an edge that has no limit if its capacity is none.
pub fn add_edge(
  edit network: Network,
  from: NodeId,
  to: NodeId,
  capacity: Fraction?,
  multiplier: Fraction,
  least: Fraction = Fraction(0),
) {
  _ = if capacity is some(most) {
    network.add_edge(from, to, most, multiplier, least)
  } else {
    network.add_unlimited_edge(from, to, multiplier, least)
  }
}

// Builds a network from lists like its own, which a test may have changed.
pub fn network_from(supplies: [Fraction], demands: [Fraction], edges: [Edge]) -> Network {
  var network = Network()
  for node, supply in supplies { _ = network.add_node(supply, demands[node]) }
  for edge in edges {
    add_edge(edit network, edge.from, edge.to, edge.capacity, edge.multiplier, edge.least)
  }

  network
}

// Each edge is where it starts, where it ends, and then its capacity and its multiplier, and
// perhaps its least amount. A capacity of "none" is no limit. The nodes have no demands if those
// are left out.
pub fn network_of(supplies: Str, edges: [(Int, Int, Str)], demands: Str = "") -> Network {
  var network = Network()
  for at, supply in fractions(supplies) {
    _ = network.add_node(
      supply,
      if demands.is_empty() { Fraction(0) } else { fractions(demands)[at] },
    )
  }

  for (from, to, numbers) in edges {
    (first, rest) = numbers.cut(' ')
    capacity = if first == "none" { none } else { fractions(first).first() }
    [multiplier, least, ..] = fractions("{rest else ""} 0") else panic("an edge has two numbers")
    add_edge(edit network, NodeId(from), NodeId(to), capacity, multiplier, least)
  }

  network
}

// Returns none if every commitment was kept.
pub fn shortfall_if_any(solve: fn() -> Best fails InputError | Shortfall) -> Shortfall? {
  _ = solve() catch Shortfall(found) { return found }
  none
}

pub fn shortfall_from(solve: fn() -> Best fails InputError | Shortfall) -> Shortfall {
  shortfall_if_any(solve) else panic("every commitment was kept")
}
