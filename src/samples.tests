// Short ways for tests to write networks.

import ./fraction { Fraction }
import ./network { Network, NodeId }

// Reads fractions that are separated by spaces.
pub fn fractions(text: Str) -> List<Fraction> {
  text.words().map(word => Fraction.read(word) else panic("a test has a bad number"))
}

// Each edge is where it starts, where it ends, and then its capacity and its multiplier.
pub fn network_of(supplies: Str, edges: [(Int, Int, Str)]) -> Network {
  var network = Network()
  for supply in fractions(supplies) { _ = network.add_node(supply) }
  for (from, to, numbers) in edges {
    [capacity, multiplier] = fractions(numbers) else panic("an edge has two numbers")
    _ = network.add_edge(NodeId(from), NodeId(to), capacity, multiplier)
  }

  network
}
