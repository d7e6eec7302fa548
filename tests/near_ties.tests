// Larger networks in which many routes and loops tie, or nearly do. `maximize` and `gaining_loops`
// panic unless their answers pass the proved checks, so what these add is that they find answers.

import big { Integer }
import gainflow { Fraction, Network, NodeId }
import random
import ./helpers { loosened, solved_with_commitments, with_edges }

type Layout = tangle | grid | ring | layers | dense

// Multipliers are conversions between units, so every loop would break even and all routes would
// tie, but for errors of a few parts in 10^digits. Capacities and supplies nearly tie too.
fn nearly_tied(edit rng: random.Rng, layout: Layout, node_count: Int, digits: [Size]) -> Network {
  (unit_kinds, supply_odds) = (rng.choice([1, 3, 30]) else 1, rng.choice([1, 2, 10]) else 1)
  units = List.filled_by(node_count, _ => 1 + rng.below(unit_kinds))
  errors = Errors { digits, lowest: -rng.below(4), highest: rng.below(4) }

  var network = Network()
  for unit in units {
    amount = if rng.below(supply_odds) == 0 { rng.below(4) } else { 0 }
    _ = network.add_node(Fraction(amount, 3 * unit).mul(errors.draw(edit rng)))
  }

  for from in 0..node_count {
    for to in neighbors(edit rng, layout, from, node_count) {
      amount = rng.choice([0, 1, 1, 2, 3, 7, 1_000_000]) else 0
      capacity = Fraction(amount, units[from]).mul(errors.draw(edit rng))
      multiplier = Fraction(units[from], units[to]).mul(errors.draw(edit rng))
      _ = network.add_edge(NodeId(from), NodeId(to), capacity, multiplier)
    }
  }

  network
}

data Errors { digits: [Size], lowest: Int, highest: Int }

// A factor that's close to 1, and often just 1.
fn Errors.draw(self, edit rng: random.Rng) -> Fraction {
  whole = Integer.from_int(10).pow(@digits[rng.below(@digits.size)])
  Fraction.from_big(whole.add_int(rng.below(2) * rng.between(@lowest, @highest)), whole)
}

fn neighbors(edit rng: random.Rng, layout: Layout, node: Int, node_count: Int) -> List<Int> {
  side = node_count.isqrt()
  offsets: List<Int> = match layout {
    :tangle => List.filled_by(4, _ => rng.below(node_count))
    :grid => [-1, 1, -side, side]
    :ring => [1, 1, -1]
    :layers => List.filled_by(3, _ => side - node % side + rng.below(side))
    :dense => List.filled_by(side + 2, _ => rng.below(node_count))
  }

  offsets.map(offset => (node + offset).floor_mod(node_count))
}

// Scores are rounded at about the tenth digit, so these errors are above, around and below what
// they can see. The last list mixes them in one network.
const error_sizes: List<List<Size>> = [[2], [8], [9], [10], [11], [25], [2, 9, 10, 25]]

// The same network with its edges shuffled takes the solver down other routes, and has to get the
// same delivery and values.
fn expect_answers(edit rng: random.Rng, network: Network) {
  var edges = copy network.edges
  rng.shuffle(edit edges)
  shuffled = with_edges(network, edges)

  destination = NodeId(rng.below(network.supplies.size))
  (best, again) =
    (gainflow.maximize(network, destination), gainflow.maximize(shuffled, destination))
  expect best.delivered() == again.delivered() and best.values == again.values

  // If no loop runs, nothing is made, so something has to have been supplied.
  for found in [best, again] {
    is_supplied = network.supplies.any(supply => supply.is_positive())
    has_loops = not gainflow.gaining_loops(found).is_empty()
    expect is_supplied or has_loops or found.delivered().is_zero()
  }
}

test "near ties on up to 40 nodes get an answer" (seed: u64, layout: Layout) {
  set_time_limit(120s)
  var rng = random.new(seed)
  digits = error_sizes[rng.below(error_sizes.size)]
  network = nearly_tied(edit rng, layout, rng.between(2, 40), digits)
  expect_answers(edit rng, network)
}

test "near ties on 120 nodes get an answer, in every layout and at every size of error" {
  set_time_limit(120s)
  (layout, kind) = (each(Layout.all), each(0..error_sizes.size))
  var rng = random.new(u64(Int(layout) * error_sizes.size + kind))

  // A dense network has as many edges with half the nodes.
  node_count = if layout == :dense { 60 } else { 120 }
  network = nearly_tied(edit rng, layout, node_count, error_sizes[kind])
  expect_answers(edit rng, network)
}

test "near ties with commitments get an answer, and their share can be kept" (
  seed: u64,
  layout: Layout,
) {
  set_time_limit(120s)
  var rng = random.new(seed)
  digits = error_sizes[rng.below(error_sizes.size)]
  network = nearly_tied(edit rng, layout, rng.between(2, 40), digits)
  _ = gainflow.gaining_loops(solved_with_commitments(edit rng, network))
}

// `maximize` checks a refusal for endless gain too, and panics unless it's right.
test "near ties with no limits get an answer, unless they gain endlessly" (
  seed: u64,
  layout: Layout,
) {
  set_time_limit(120s)
  var rng = random.new(seed)
  digits = error_sizes[rng.below(error_sizes.size)]
  network = loosened(edit rng, nearly_tied(edit rng, layout, rng.between(2, 40), digits))
  expect_answers(edit rng, network) catch :endless_gain(_) {}
  _ = gainflow.gaining_loops(solved_with_commitments(edit rng, network)) catch :endless_gain(_) {
    return
  }
}
