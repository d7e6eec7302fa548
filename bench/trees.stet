// Times the package on a binary tree of 10,000 nodes, the shape of a power company's local lines.

import gainflow { Fraction, Network, NodeId }
import ./common { distinct }

fn main() -> u8 {
  [amount] = Env.args() else return usage()
  supply = amount.to_int() else return usage()
  if supply < 0 { return usage() }

  common.report("tree", tree(supply))
  0
}

fn usage() -> u8 {
  Log.line("usage: trees SUPPLY")
  2
}

// The root is the destination, and has the supply. Each other node has a demand, a little supply of
// its own, and an edge each way to its parent.
fn tree(supply: Int) -> Network {
  var network = Network()
  _ = network.add_node(Fraction(supply))
  for number in 1..10_000 {
    node = network.add_node(Fraction(number % 5), demand: Fraction(3))
    parent = NodeId((number - 1) / 2)
    _ = network.add_unlimited_edge(parent, node, distinct(number))
    _ = network.add_unlimited_edge(node, parent, distinct(number))
  }

  network
}
