// Networks in which thousands of loops overlap, and all of them run. `gaining_loops` checks each
// list itself, so what these add is that it comes in time.

import gainflow { Best, Fraction, Network }
import random

// Every trade gains a little, and each node has as much capacity in as out, so all of them fill.
fn solved_market(edit rng: random.Rng, node_count: Int, trades_from_each: Int) -> Best {
  var network = Network()
  destination = network.add_node()
  nodes = List.filled_by(node_count, _ => network.add_node())
  for node in nodes {
    _ = network.add_edge(node, destination, Fraction(1 << 40), Fraction(1))
  }

  for _ in 0..trades_from_each {
    var partners = copy nodes
    rng.shuffle(edit partners)
    capacity = Fraction(rng.between(1, 100))
    for at, node in nodes {
      multiplier = Fraction(rng.between(100_001, 101_000), 100_000)
      _ = network.add_edge(node, partners[at], capacity, multiplier)
    }
  }

  gainflow.maximize(network, destination)
}

test "the loops among two thousand trades are listed" {
  var rng = random.new(1)
  expect gainflow.gaining_loops(solved_market(edit rng, 100, 20)).size > 1000
}

type NodeCount = Int where 1 <= it <= 200

test "loops are listed in time, whether they're short or long" (seed: u64, node_count: NodeCount) {
  var rng = random.new(seed)
  best = solved_market(edit rng, node_count, 1600 / node_count)
  expect 0 < gainflow.gaining_loops(best).size <= best.flows.size
}
