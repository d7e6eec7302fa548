// Small networks in which the best path changes 2^levels times as the supply grows, after Zadeh's
// bad cases for minimum-cost flow. A solver that fills one path at a time takes days on them.

import gainflow { Fraction, Network, NodeId, Shortfall }
import random

// Each level wraps the one inside it, and doubles what it can carry. Its two lossless edges run the
// inner level forward, and then its two leaky ones run it backward. Returns the outer entry and
// exit.
fn add_levels(edit network: Network, levels: Int, supply: Int) -> (NodeId, NodeId) {
  var entry = network.add_node(), exit = network.add_node()
  _ = network.add_edge(entry, exit, Fraction(1), Fraction(1))
  for level in 1..=levels {
    outer_entry = network.add_node(Fraction(if level == levels { supply } else { 0 }))
    outer_exit = network.add_node()
    capacity = Fraction(1 << (level - 1))
    leaky = Fraction(1).sub(Fraction((1 << level) - 1, 800 << levels))
    _ = network.add_edge(outer_entry, entry, capacity, Fraction(1))
    _ = network.add_edge(exit, outer_exit, capacity, Fraction(1))
    _ = network.add_edge(outer_entry, exit, capacity, leaky)
    _ = network.add_edge(entry, outer_exit, capacity, leaky)
    (entry, exit) = (outer_entry, outer_exit)
  }

  (entry, exit)
}

test "thirty nested levels, of four edges each, get an answer" {
  var network = Network()
  (_, exit) = add_levels(edit network, 30, supply: 1 << 30)

  // The outer level's leaky edges could carry it all, and lose just under a part in 800.
  delivered = gainflow.maximize(network, exit).delivered()
  expect delivered.exceeds(Fraction(799 << 30, 800)) and Fraction(1 << 30).exceeds(delivered)
}

type Source = supply | gaining_loop | both

// Each stage of the solver sends flow: to complete a loop, to deliver, and to return leftovers.
// `maximize` checks each answer itself.
test "nested levels get an answer in time, whatever feeds or limits them" (
  seed: u64,
  source: Source,
) {
  var rng = random.new(seed), network = Network()
  levels = rng.between(24, 32)
  supply = if source == :gaining_loop { 0 } else { rng.between(1, 2 << levels) }
  (entry, exit) = add_levels(edit network, levels, supply)
  if source != :supply {
    _ = network.add_edge(exit, entry, Fraction(rng.between(1, 2 << levels)), Fraction(2))
  }

  destination = network.add_node()
  _ = network.add_edge(exit, destination, Fraction(rng.between(1, 2 << levels)), Fraction(1))
  expect gainflow.maximize(network, destination).delivered().is_positive()
}

test "a demand behind thirty nested levels gets its share in time" {
  var network = Network()
  (_, exit) = add_levels(edit network, 30, supply: each(1 << 29, 1 << 31))
  town = network.add_node(demand: Fraction(1 << 31))
  _ = network.add_edge(exit, town, Fraction(1 << 40), Fraction(1))
  expect gainflow.maximize(network, exit) fails Shortfall { .. }
}
