test "nodes and edges are numbered in the order that they were added" {
  var network = Network()
  plant = network.add_node(supply: Fraction(100))
  city = network.add_node()
  line = network.add_edge(plant, city, capacity: Fraction(80), multiplier: Fraction(9, 10))
  idle = network.add_edge(city, city, capacity: Fraction(0), multiplier: Fraction(0))

  expect (Int(plant), Int(city), Int(line), Int(idle)) == (0, 1, 0, 1)
  expect network.supplies == [Fraction(100), Fraction(0)]
  expect network.edges[line]
    == Edge { from: plant, to: city, capacity: Fraction(80), multiplier: Fraction(9, 10) }
}

test "bad input is refused, and changes nothing" {
  var network = Network()
  (node, stranger) = (network.add_node(), NodeId(1))
  (one, negative) = (Fraction(1), Fraction(-1, 1000))

  expect network.add_node(negative) fails :negative_supply
  expect network.add_edge(node, node, negative, one) fails :negative_capacity
  expect network.add_edge(node, node, one, negative) fails :negative_multiplier
  expect network.add_edge(stranger, node, one, one) fails :unknown_node(_)
  expect network.add_edge(node, stranger, one, one) fails :unknown_node(_)
  expect network.supplies.size == 1 and network.edges.is_empty()
}

fn message(error: InputError) -> Text { "{error}" }

test message {
  :unknown_node(NodeId(7)) => "the network has no node 7"
  :negative_supply         => "a supply can't be negative"
  :negative_capacity       => "a capacity can't be negative"
  :negative_multiplier     => "a multiplier can't be negative"
}
