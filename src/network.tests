test "nodes and edges are numbered in the order that they were added" {
  var network = Network()
  plant = network.add_node(supply: Fraction(100))
  city = network.add_node()
  line = network.add_edge(plant, city, capacity: Fraction(80), multiplier: Fraction(9, 10))
  idle = network.add_edge(city, city, capacity: Fraction(0), multiplier: Fraction(0))

  expect (Int(plant), Int(city), Int(line), Int(idle)) == (0, 1, 0, 1)
  expect network.supplies == [Fraction(100), Fraction(0)]
  expect network.edges[line]
    == Edge { from: plant, to: city, capacity: Fraction(80), multiplier: Fraction(9, 10) }
}

test "bad input is refused, and changes nothing" {
  var network = Network()
  (node, stranger) = (network.add_node(), NodeId(1))
  (one, negative) = (Fraction(1), Fraction(-1, 1000))

  expect network.add_node(negative) fails :negative_supply
  expect network.add_edge(node, node, negative, one) fails :negative_capacity
  expect network.add_edge(node, node, one, negative) fails :negative_multiplier
  expect network.add_edge(stranger, node, one, one) fails :unknown_node(_)
  expect network.add_edge(node, stranger, one, one) fails :unknown_node(_)
  expect network.supplies.size == 1 and network.edges.is_empty()
}

test "a commitment is 0 if it's left out, and a least amount may be the whole capacity" {
  var network = Network()
  (plant, town) = (network.add_node(Fraction(9)), network.add_node(demand: Fraction(1, 3)))
  _ = network.add_edge(plant, town, Fraction(5), Fraction(1))
  _ = network.add_edge(plant, town, Fraction(5), Fraction(0), least: Fraction(5))

  expect network.demands == [Fraction(0), Fraction(1, 3)]
  expect network.edges.map(edge => edge.least) == [Fraction(0), Fraction(5)]
}

test "a bad commitment is refused, and changes nothing" {
  var network = Network()
  node = network.add_node()
  (before, five) = (copy network, Fraction(5))

  expect network.add_node(five, demand: Fraction(-1)) fails :negative_demand
  expect network.add_edge(node, node, five, five, least: Fraction(-1)) fails :negative_least
  expect network.add_edge(node, node, five, five, least: Fraction(6)) fails :least_above_capacity
  expect network == before
}

test "of several bad numbers, the first is refused" {
  var network = Network()
  (node, negative) = (network.add_node(), Fraction(-1))

  expect network.add_node(negative, negative) fails :negative_supply
  expect network.add_edge(node, node, negative, negative, negative) fails :negative_capacity
  expect network.add_edge(node, node, Fraction(1), negative, negative) fails :negative_multiplier
}

test "an edge with no limit is read back with no capacity, and no least amount is too large" {
  var network = Network()
  (node, huge) = (network.add_node(), Fraction(Int.max_value()).mul(Fraction(Int.max_value())))
  edge = network.add_unlimited_edge(node, node, multiplier: Fraction(2), least: huge)
  expect network.edges[edge].capacity is none and network.edges[edge].least == huge
}

test "an edge with no limit is refused for a bad number, and that changes nothing" {
  var network = Network()
  node = network.add_node()
  (before, negative) = (copy network, Fraction(-1))

  expect network.add_unlimited_edge(node, node, negative) fails :negative_multiplier
  expect network.add_unlimited_edge(node, node, Fraction(1), least: negative) fails :negative_least
  expect network == before
}

fn unknown_end_of(edit network: Network, from: Int, to: Int, multiplier: Fraction) -> Int? {
  _ = network.add_unlimited_edge(NodeId(from), NodeId(to), multiplier) catch :unknown_node(named) {
    return Int(named)
  }

  none
}

test "an edge with no limit is refused for the first of its faults, and that changes nothing" {
  var network = Network()
  (from, to) = (network.add_node(), network.add_node())
  (before, negative) = (copy network, Fraction(-1))

  expect network.add_unlimited_edge(from, to, negative, negative) fails :negative_multiplier
  expect unknown_end_of(edit network, 0, 5, Fraction(each(1, -1))) == 5
  expect unknown_end_of(edit network, 6, 5, Fraction(1)) == 6
  expect network == before
}

fn message(error: InputError) -> Text { "{error}" }

expect message(:endless_gain([EdgeId(0), EdgeId(4)]))
  == "there's no most to deliver, since nothing limits the gaining loop of edge 0, edge 4"

test message {
  :unknown_node(NodeId(7)) => "the network has no node 7"
  :negative_supply         => "a supply can't be negative"
  :negative_capacity       => "a capacity can't be negative"
  :negative_multiplier     => "a multiplier can't be negative"
  :negative_demand         => "a demand can't be negative"
  :negative_least          => "a least amount can't be negative"
  :least_above_capacity    => "a least amount can't be more than the capacity"
}
