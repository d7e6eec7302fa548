// Networks in which one node has thousands of edges. A solver that looks at all of them again for
// each one that fills takes minutes, and so misses these tests' time limit.

import gainflow { Best, Fraction, Network, NodeId }
import /src/samples { shortfall_from }

const destination = NodeId(0)

fn equal(_number: Int) -> Fraction { Fraction(97, 100) }

fn mixed(number: Int) -> Fraction { Fraction(900 + number % 100, 1000) }

fn total_entering(best: Best, is_counted: fn(Int) -> Bool) -> Fraction {
  var total = Fraction(0)
  for at, flow in best.flows {
    if is_counted(at) { total = total.add(flow.entering) }
  }

  total
}

// Edge i is that of supply i.
fn gathered(multiplier: fn(Int) -> Fraction, has_feeders: Bool) -> Best {
  var network = Network()
  (_, hub) = (network.add_node(), network.add_node())
  feeders = List.filled_by(if has_feeders { 100 } else { 0 }, _ => network.add_node())
  for number in 0..20_000 {
    to = if has_feeders { feeders[number / 200] } else { hub }
    _ = network.add_edge(network.add_node(Fraction(5)), to, Fraction(4), multiplier(number))
  }

  for feeder in feeders {
    _ = network.add_edge(feeder, hub, Fraction(900), Fraction(99, 100))
  }

  line = Fraction(if has_feeders { 39_600 } else { 40_000 })
  _ = network.add_edge(hub, destination, line, Fraction(1))
  gainflow.maximize(network, destination)
}

test "20,000 equal supplies behind a narrow line send just what it takes" {
  best = gathered(equal, has_feeders: false)
  expect best.delivered() == Fraction(40_000)
  expect total_entering(best, at => at < 20_000) == Fraction(4_000_000, 97)
  expect best.values[1..].all(value => value.is_zero())
}

test "of 20,000 supplies behind a narrow line, those with the best yields are used" {
  has_feeders = each(false, true)
  best = gathered(mixed, has_feeders)
  expect best.delivered() == Fraction(if has_feeders { 39_600 } else { 40_000 })
  expect total_entering(best, at => at < 20_000 and at % 100 == 48) == Fraction(65_200, 237)
  for at, flow in best.flows[..20_000] {
    if at % 100 != 48 {
      expect flow.entering == Fraction(if at % 100 > 48 { 4 } else { 0 })
    }
  }
}

// Edge 2i leads to customer i.
fn served(multiplier: fn(Int) -> Fraction) -> Best {
  var network = Network()
  (_, depot) = (network.add_node(), network.add_node(Fraction(1_000_000)))
  for number in 0..10_000 {
    customer = network.add_node()
    _ = network.add_edge(depot, customer, Fraction(4), multiplier(number))
    _ = network.add_edge(customer, destination, Fraction(3), Fraction(1))
  }

  gainflow.maximize(network, destination)
}

test "each of 10,000 equal customers gets just what it can pass on" {
  best = served(equal)
  expect best.delivered() == Fraction(30_000)
  for number in 0..10_000 { expect best.flows[2 * number].entering == Fraction(300, 97) }
}

test "each of 10,000 different customers gets just what it can pass on" {
  best = served(mixed)
  expect best.delivered() == Fraction(30_000)
  expect best.flows[0].entering == Fraction(10, 3)
  expect best.flows[2 * 99].entering == Fraction(1000, 333)
  for number in 0..10_000 {
    expect best.flows[2 * number].entering == Fraction(3).div(mixed(number))
  }
}

fn side_by_side(supply: Int, count: Int, multiplier: fn(Int) -> Fraction) -> Best {
  var network = Network()
  (_, source) = (network.add_node(), network.add_node(Fraction(supply)))
  for number in 0..count {
    _ = network.add_edge(source, destination, Fraction(4), multiplier(number))
  }

  gainflow.maximize(network, destination)
}

test "20,000 equal edges side by side carry the whole supply" {
  best = side_by_side(50_000, 20_000, equal)
  expect best.delivered() == Fraction(48_500)
  expect best.value(NodeId(1)) == Fraction(97, 100)
}

test "the best of 40,000 edges is found, when each is better than the one before" {
  best = side_by_side(1, 40_000, number => Fraction(900_001 + number, 1_000_000))
  expect best.delivered() == Fraction(94, 100)
}

fn depot(supply: Int, capacity: Fraction?) -> Best {
  var network = Network()
  _ = network.add_node(Fraction(supply))
  for _ in 0..10_000 {
    customer = network.add_node(demand: Fraction(3))
    samples.add_edge(edit network, destination, customer, capacity, Fraction(97, 100))
  }

  gainflow.maximize(network, destination)
}

test "a depot keeps what's left once 10,000 demands are met" {
  best = depot(1_000_000, each(some(Fraction(4)), none))
  expect best.delivered() == Fraction(94_000_000, 97)
  expect best.values[1..].all(value => value == Fraction(100, 97))
}

test "a depot that can't meet 10,000 demands gets its share of them" {
  capacity = each(some(Fraction(4)), none)
  expect shortfall_from(() => depot(20_000, capacity)).share == Fraction(97, 150)
}

test "a gaining loop with no limit meets 10,000 demands, and makes no more than they take" {
  var network = Network(), needed = Fraction(0)
  (_, mint) = (network.add_node(), network.add_node())
  doubling = network.add_unlimited_edge(mint, mint, Fraction(2))
  for number in 0..10_000 {
    _ = network.add_unlimited_edge(mint, network.add_node(demand: Fraction(3)), mixed(number))
    needed = needed.add(Fraction(3).div(mixed(number)))
  }

  expect gainflow.maximize(network, destination).flow(doubling).entering == needed
}

test "10,000 separate gaining loops with no limit each fill their own line" {
  var network = Network()
  _ = network.add_node()
  for number in 0..10_000 {
    mint = network.add_node()
    _ = network.add_unlimited_edge(mint, mint, Fraction(1).div(mixed(number)))
    _ = network.add_edge(mint, destination, Fraction(3), Fraction(1))
  }

  expect gainflow.maximize(network, destination).delivered() == Fraction(30_000)
}
