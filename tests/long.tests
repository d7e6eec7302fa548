// Long, thin networks. Yields there have thousands of digits, so work that's repeated along the
// whole length for each node takes minutes. What these tests add is that they end in time.

import gainflow { Fraction, Network, NodeId }

test "a long line with a supply at every node delivers them all" {
  var network = Network(), expected = Fraction(0)
  nodes = List.filled_by(1001, _ => network.add_node(Fraction(1)))
  for at in 0..1000 {
    _ = network.add_edge(nodes[at], nodes[at + 1], Fraction(1000), Fraction(997, 1000))
    expected = expected.add(Fraction(1)).mul(Fraction(997, 1000))
  }

  expect gainflow.maximize(network, nodes[1000]).delivered() == expected.add(Fraction(1))
}

test "a long gaining loop that can't reach the destination stays idle" {
  var network = Network()
  nodes = List.filled_by(600, _ => network.add_node())
  for at, node in nodes {
    _ = network.add_edge(node, nodes[(at + 1) % nodes.size], Fraction(100), Fraction(1003, 1000))
  }

  destination = network.add_node()
  expect gainflow.maximize(network, destination).flows.all(flow => flow.entering.is_zero())
}
