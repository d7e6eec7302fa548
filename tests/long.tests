// Long, thin networks. Yields there have thousands of digits, so work that's repeated along the
// whole length for each node takes minutes. What these tests add is that they end in time.

import big { Integer }
import gainflow { Fraction, Network, NodeId }
import random
import /src/samples { shortfall_from }
import ./helpers { has_better_detour, loosened, solved_with_commitments }

test "a long line with a supply at every node delivers them all" {
  var network = Network(), expected = Fraction(0)
  nodes = List.filled_by(1001, _ => network.add_node(Fraction(1)))
  for at in 0..1000 {
    _ = network.add_edge(nodes[at], nodes[at + 1], Fraction(1000), Fraction(997, 1000))
    expected = expected.add(Fraction(1)).mul(Fraction(997, 1000))
  }

  expect gainflow.maximize(network, nodes[1000]).delivered() == expected.add(Fraction(1))
}

test "a long gaining loop that can't reach the destination stays idle" {
  var network = Network()
  nodes = List.filled_by(600, _ => network.add_node())
  for at, node in nodes {
    _ = network.add_edge(node, nodes[(at + 1) % nodes.size], Fraction(100), Fraction(1003, 1000))
  }

  destination = network.add_node()
  expect gainflow.maximize(network, destination).flows.all(flow => flow.entering.is_zero())
}

test "a long loop whose gain no float could hold delivers exactly that gain" {
  set_time_limit(120s)
  var network = Network()
  nodes = List.filled_by(1100, _ => network.add_node())
  plenty = Fraction.from_big(Integer.from_int(2).pow(1100), Integer.from_int(1))
  for at, node in nodes {
    capacity = if at == 0 { Fraction(1) } else { plenty }
    _ = network.add_edge(node, nodes[(at + 1) % nodes.size], capacity, Fraction(2))
  }

  expect gainflow.maximize(network, nodes[0]).delivered() == plenty.sub(Fraction(1))
}

type Layout = line | ring | two_way
type Widths = wide | narrowing | widening

const length = 600

fn long_network(
  layout: Layout,
  widths: Widths,
  multiplier: Fraction,
  is_supplied_all_along: Bool,
) -> Network {
  var network = Network()
  nodes = List.filled_by(length, at => {
    network.add_node(
      Fraction(if is_supplied_all_along { 1 } else if at == 0 { 1 << 40 } else { 0 })
    )
  })

  for at in 0..if layout == :ring { length } else { length - 1 } {
    (from, to) = (nodes[at], nodes[(at + 1) % length])
    capacity = Fraction(match widths {
      :wide => 100 * length
      :narrowing => 100 * (length - at)
      :widening => 100 * (at + 1)
    })

    _ = network.add_edge(from, to, capacity, multiplier)
    if layout == :two_way { _ = network.add_edge(to, from, capacity, multiplier) }
  }

  network
}

// `maximize` checks each answer itself.
test "a long network gets an answer in time, wherever its surplus arises or gets stuck" {
  multiplier = Fraction(each(997, 1003), 1000)
  var network = long_network(each(Layout.all), each(Widths.all), multiplier, each(false, true))
  destination = network.add_node()
  _ = network.add_edge(NodeId(length - 1), destination, Fraction(each(1, 1 << 40)), Fraction(1))
  expect gainflow.maximize(network, destination).delivered().is_positive()
}

test "a long line in which each pair of neighbors makes a loop that barely gains" {
  var network = long_network(:two_way, :wide, Fraction(100_003, 100_000), false)
  destination = network.add_node()
  _ = network.add_edge(NodeId(length - 1), destination, Fraction(1 << 40), Fraction(1))

  // The last edge is filled, and nothing needs to go back along it.
  expect gainflow.maximize(network, destination).delivered() == Fraction(600_018, 10)
}

test "a long line with a demand at every node gets just the share that its supply can meet" {
  var network = Network(), needed = Fraction(0)
  var last = network.add_node(Fraction(500))
  for _ in 0..length {
    town = network.add_node(demand: Fraction(1))
    _ = network.add_edge(last, town, Fraction(1 << 40), Fraction(997, 1000))
    needed = needed.add(Fraction(1)).div(Fraction(997, 1000))
    last = town
  }

  expect shortfall_from(() => gainflow.maximize(network, last)).share == Fraction(500).div(needed)
}

test "a long loop with no limit fills a narrow line, whether it gains or loses" {
  var network = Network()
  nodes = List.filled_by(length, at => network.add_node(Fraction(if at == 0 { 1000 } else { 0 })))
  multiplier = Fraction(each(997, 1003), 1000)
  for at, node in nodes {
    _ = network.add_unlimited_edge(node, nodes[(at + 1) % length], multiplier)
  }

  destination = network.add_node()
  _ = network.add_edge(nodes[length - 1], destination, Fraction(100), Fraction(1))
  expect gainflow.maximize(network, destination).delivered() == Fraction(100)
}

test "stock that spoils fills every outlet, however the price changes" {
  var network = Network()
  destination = network.add_node()
  periods = List.filled_by(1000, at => network.add_node(Fraction(if at == 0 { 20_000 } else { 0 })))
  for at in 1..1000 {
    _ = network.add_unlimited_edge(periods[at - 1], periods[at], Fraction(9999, 10_000))
  }

  outlets = List.filled_by(1000, at => {
    network.add_edge(periods[at], destination, Fraction(5), Fraction(90 + 7 * at % 10, 100))
  })

  best = gainflow.maximize(network, destination)
  expect best.delivered() == Fraction(4725)
  expect outlets.all(outlet => best.flow(outlet).entering == Fraction(5))
  expect periods.all(period => best.value(period).is_zero())
}

// A line of up to 40 nodes, with outlets to node 0 and a few edges back or ahead. Its multipliers
// have 18 digits, so amounts soon get long. If they lose next to nothing, a whole supply or
// capacity is often within a hair of what's wanted.
fn short_line_of_long_amounts(edit rng: random.Rng) -> Network {
  var network = Network()
  (count, most_lost) = (rng.between(20, 40), 10.pow(rng.choice([1, 9, 16]) else 1))
  _ = network.add_node()
  _ = network.add_node(Fraction(rng.between(30, 150)))
  for _ in 1..count {
    _ = network.add_node(Fraction(if rng.below(8) == 0 { rng.below(9) } else { 0 }))
  }

  for from in 1..=count {
    for to in [from + 1, if rng.below(4) == 0 { rng.between(1, count) } else { count + 1 }] {
      if to > count { continue }
      capacity = rng.between(1, 9) + if to == from + 1 { 3 * (count - from) } else { 0 }
      kept = Fraction(10.pow(18) - rng.between(1, most_lost), 10.pow(18))
      _ = network.add_edge(NodeId(from), NodeId(to), Fraction(capacity), kept)
    }

    price = Fraction(rng.between(5, 10), 10)
    _ = network.add_edge(NodeId(from), NodeId(0), Fraction(rng.between(1, 5)), price)
  }

  network
}

test "a surplus that's sent to many outlets overfills nothing, and takes the best paths" (
  seed: u64,
) {
  set_time_limit(120s)
  var rng = random.new(seed)
  network = short_line_of_long_amounts(edit rng)
  expect not has_better_detour(gainflow.maximize(network, NodeId(0)))
  _ = solved_with_commitments(edit rng, loosened(edit rng, network))
}
