// Networks in which many routes and loops tie, or nearly do. `maximize` and `gaining_loops`
// panic unless their answers pass the proved checks, so what these add is that they find answers.

import big { Integer }
import gainflow { Best, Edge, Fraction, Network, NodeId }
import random
import ./helpers { loosened, solved_with_commitments, with_edges }

type Layout = tangle | grid | ring | layers | dense

// Multipliers are conversions between units, so every loop would break even and all routes would
// tie, but for errors of a few parts in 10^digits. Capacities and supplies nearly tie too.
fn nearly_tied(edit rng: random.Rng, layout: Layout, node_count: Int, digits: [Size]) -> Network {
  (unit_kinds, supply_odds) = (rng.choice([1, 3, 30]) else 1, rng.choice([1, 2, 10]) else 1)
  units = List.filled_by(node_count, _ => 1 + rng.below(unit_kinds))
  errors = Errors { digits, lowest: -rng.below(4), highest: rng.below(4) }

  var network = Network()
  for unit in units {
    amount = if rng.below(supply_odds) == 0 { rng.below(4) } else { 0 }
    _ = network.add_node(Fraction(amount, 3 * unit).mul(errors.draw(edit rng)))
  }

  for from in 0..node_count {
    for to in neighbors(edit rng, layout, from, node_count) {
      amount = rng.choice([0, 1, 1, 2, 3, 7, 1_000_000]) else 0
      capacity = Fraction(amount, units[from]).mul(errors.draw(edit rng))
      multiplier = Fraction(units[from], units[to]).mul(errors.draw(edit rng))
      _ = network.add_edge(NodeId(from), NodeId(to), capacity, multiplier)
    }
  }

  network
}

data Errors { digits: [Size], lowest: Int, highest: Int }

// A factor that's close to 1, and often just 1.
fn Errors.draw(self, edit rng: random.Rng) -> Fraction {
  whole = Integer.from_int(10).pow(@digits[rng.below(@digits.size)])
  Fraction.from_big(whole.add_int(rng.below(2) * rng.between(@lowest, @highest)), whole)
}

fn neighbors(edit rng: random.Rng, layout: Layout, node: Int, node_count: Int) -> List<Int> {
  side = node_count.isqrt()
  offsets: List<Int> = match layout {
    :tangle => List.filled_by(4, _ => rng.below(node_count))
    :grid => [-1, 1, -side, side]
    :ring => [1, 1, -1]
    :layers => List.filled_by(3, _ => side - node % side + rng.below(side))
    :dense => List.filled_by(side + 2, _ => rng.below(node_count))
  }

  offsets.map(offset => (node + offset).floor_mod(node_count))
}

// A rougher tangle than those of `nearly_tied`. Nearly every multiplier is off, in either
// direction, and the amounts have nothing to do with the units.
fn near_break_even(seed: u64, node_count: Int, digits: Size) -> Network {
  var rng = random.new(seed), network = Network()
  for _ in 0..node_count {
    _ = network.add_node(Fraction(rng.below(2) * rng.below(50), 7))
  }

  units = List.filled_by(node_count, _ => 1 + rng.below(30))
  whole = Integer.from_int(10).pow(digits)
  for _ in 0..4 * node_count {
    (from, to) = (rng.below(node_count), rng.below(node_count))
    error = Fraction.from_big(whole.add_int(rng.below(7) - 3), whole)
    multiplier = Fraction(units[from], units[to]).mul(error)
    _ = network.add_edge(NodeId(from), NodeId(to), Fraction(rng.below(99), 3), multiplier)
  }

  network
}

// Scores are rounded at about the tenth digit, so these errors are above, around and below what
// they can see. The last list mixes them in one network.
const error_sizes: List<List<Size>> = [[2], [8], [9], [10], [11], [25], [2, 9, 10, 25]]

fn up_to_40_nodes(edit rng: random.Rng, layout: Layout) -> Network {
  digits = error_sizes[rng.below(error_sizes.size)]
  nearly_tied(edit rng, layout, rng.between(2, 40), digits)
}

// The same edges in another order take the solver down other routes, and have to get the same
// delivery and values.
fn expect_alike(network: Network, reordered: [Edge], destination: NodeId) {
  best = gainflow.maximize(network, destination)
  again = gainflow.maximize(with_edges(network, reordered), destination)
  expect best.delivered() == again.delivered() and best.values == again.values
  expect has_a_source(best) and has_a_source(again)
}

// If no loop runs, nothing is made, so what's delivered has to have been supplied.
fn has_a_source(found: Best) -> Bool {
  is_supplied = found.network.supplies.any(supply => supply.is_positive())
  has_loops = not gainflow.gaining_loops(found).is_empty()
  is_supplied or has_loops or found.delivered().is_zero()
}

fn expect_answers(edit rng: random.Rng, network: Network) {
  var shuffled = copy network.edges
  rng.shuffle(edit shuffled)
  expect_alike(network, shuffled, NodeId(rng.below(network.supplies.size)))
}

// At 10 digits, yields differ by about as much as their scores are rounded.
test "near ties give the same answer whichever order the edges come in" (seed: u64) {
  for digits in [1, 10, 30] {
    network = near_break_even(seed, 10, digits)
    expect_alike(network, network.edges.reversed(), NodeId(0))
  }
}

test "the same network always gets the same result" (seed: u64) {
  (network, twin) = (near_break_even(seed, 10, 1), near_break_even(seed, 10, 1))
  expect gainflow.maximize(network, NodeId(0)) == gainflow.maximize(twin, NodeId(0))
}

test "a thousand edges that are full of loops get an answer" {
  best = gainflow.maximize(near_break_even(1, 250, 2), NodeId(0))
  expect best.delivered().is_positive()
}

test "near ties on up to 40 nodes get an answer" (seed: u64, layout: Layout) {
  set_time_limit(120s)
  var rng = random.new(seed)
  network = up_to_40_nodes(edit rng, layout)
  expect_answers(edit rng, network)
}

test "near ties on 120 nodes get an answer, in every layout and at every size of error" {
  set_time_limit(120s)
  (layout, kind) = (each(Layout.all), each(0..error_sizes.size))
  var rng = random.new(u64(Int(layout) * error_sizes.size + kind))

  // A dense network has as many edges with half the nodes.
  node_count = if layout == :dense { 60 } else { 120 }
  network = nearly_tied(edit rng, layout, node_count, error_sizes[kind])
  expect_answers(edit rng, network)
}

test "near ties with commitments get an answer, and their share can be kept" (
  seed: u64,
  layout: Layout,
) {
  set_time_limit(120s)
  var rng = random.new(seed)
  network = up_to_40_nodes(edit rng, layout)
  _ = gainflow.gaining_loops(solved_with_commitments(edit rng, network))
}

// `maximize` checks a refusal for endless gain too, and panics unless it's right.
test "near ties with no limits get an answer, unless they gain endlessly" (
  seed: u64,
  layout: Layout,
) {
  set_time_limit(120s)
  var rng = random.new(seed)
  network = loosened(edit rng, up_to_40_nodes(edit rng, layout))
  expect_answers(edit rng, network) catch :endless_gain(_) {}
  _ = gainflow.gaining_loops(solved_with_commitments(edit rng, network)) catch :endless_gain(_) {
    return
  }
}
