// Networks that are too large or too finely tuned for the model. `maximize` checks each answer
// itself, so what these add is that it finds one.

import big { Integer }
import gainflow { Fraction, Network, NodeId }
import random
import ./helpers { with_edges }

// Each multiplier is a conversion between units, which is off by a few parts in 10^digits.
fn near_break_even(seed: u64, node_count: Int, digits: Size) -> Network {
  var rng = random.new(seed), network = Network()
  for _ in 0..node_count {
    _ = network.add_node(Fraction(rng.below(2) * rng.below(50), 7))
  }

  units = List.filled_by(node_count, _ => 1 + rng.below(30))
  whole = Integer.from_int(10).pow(digits)
  for _ in 0..4 * node_count {
    (from, to) = (rng.below(node_count), rng.below(node_count))
    error = Fraction.from_big(whole.add_int(rng.below(7) - 3), whole)
    multiplier = Fraction(units[from], units[to]).mul(error)
    _ = network.add_edge(NodeId(from), NodeId(to), Fraction(rng.below(99), 3), multiplier)
  }

  network
}

// At 10 digits, yields differ by about as much as their scores are rounded.
test "near ties give the same answer whichever order the edges come in" (seed: u64) {
  for digits in [1, 10, 30] {
    network = near_break_even(seed, 10, digits)
    best = gainflow.maximize(network, NodeId(0))
    again = gainflow.maximize(with_edges(network, network.edges.reversed()), NodeId(0))
    expect best.delivered() == again.delivered() and best.values == again.values
  }
}

test "the same network always gets the same result" (seed: u64) {
  (network, twin) = (near_break_even(seed, 10, 1), near_break_even(seed, 10, 1))
  expect gainflow.maximize(network, NodeId(0)) == gainflow.maximize(twin, NodeId(0))
}

test "a thousand edges that are full of loops get an answer" {
  best = gainflow.maximize(near_break_even(1, 250, 2), NodeId(0))
  expect best.delivered().is_positive()
}

test "a long loop whose gain no float could hold delivers exactly that gain" {
  set_time_limit(120s)
  var network = Network()
  nodes = List.filled_by(1100, _ => network.add_node())
  plenty = Fraction.from_big(Integer.from_int(2).pow(1100), Integer.from_int(1))
  for at, node in nodes {
    capacity = if at == 0 { Fraction(1) } else { plenty }
    _ = network.add_edge(node, nodes[(at + 1) % nodes.size], capacity, Fraction(2))
  }

  expect gainflow.maximize(network, nodes[0]).delivered() == plenty.sub(Fraction(1))
}
