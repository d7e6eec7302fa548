// What several of these tests share: ways to vary a network, and a search for a better path.

import gainflow { Best, Edge, Fraction, Network, NodeId, Shortfall }
import random
import /src/samples { network_from }

// The same nodes, with their supplies and demands, but these edges.
pub fn with_edges(network: Network, edges: [Edge]) -> Network {
  network_from(network.supplies, network.demands, edges)
}

// Takes the limits off a few of the edges, or most, or all.
pub fn loosened(edit rng: random.Rng, network: Network) -> Network {
  quarters = rng.between(1, 4)
  edges = network.edges.map(edge => {
    Edge { ..edge, capacity: if rng.below(4) < quarters { none } else { edge.capacity } }
  })

  with_edges(network, edges)
}

// Gives some nodes a demand and some edges a least amount, and cuts them to what can be kept, or to
// half of that.
pub fn solved_with_commitments(edit rng: random.Rng, network: Network) -> Best {
  committed = with_drawn_commitments(edit rng, network)
  gainflow.maximize(committed, NodeId(0)) catch Shortfall(found) {
    share = found.share.div(Fraction(rng.between(1, 2)))
    gainflow.maximize(with_share_of_commitments(committed, share), NodeId(0))
  }
}

// Each edge's least amount is a part of its capacity, or of 9 if it has none.
fn with_drawn_commitments(edit rng: random.Rng, network: Network) -> Network {
  demands = network.supplies.map(_ => Fraction(rng.below(2) * rng.below(2) * rng.below(9)))
  edges = network.edges.map(edge => {
    part = Fraction(if rng.below(8) == 0 { rng.below(4) } else { 0 }, 3)
    Edge { ..edge, least: (edge.capacity else Fraction(9)).mul(part) }
  })

  network_from(network.supplies, demands, edges)
}

fn with_share_of_commitments(network: Network, share: Fraction) -> Network {
  edges = network.edges.map(edge => Edge { ..edge, least: edge.least.mul(share) })
  network_from(network.supplies, network.demands.map(demand => demand.mul(share)), edges)
}

// Whether moving some flow from one path to another could leave more over. Such a move is a round
// trip that gains, forward along edges with room and backward along edges that carry more than
// their least amounts.
pub fn has_better_detour(best: Best) -> Bool {
  var steps = List<(Int, Int, Fraction)>()
  for at, edge in best.network.edges {
    (from, to, entering) = (Int(edge.from), Int(edge.to), best.flows[at].entering)
    if edge.capacity != entering { steps.push((from, to, edge.multiplier)) }
    if entering.exceeds(edge.least) { steps.push((to, from, Fraction(1).div(edge.multiplier))) }
  }

  // Without such a trip, the most that a unit can become settles within one pass for each node.
  var most = List.filled(best.values.size, Fraction(1))
  for _ in 0..most.size {
    for (from, to, gain) in steps {
      if most[from].mul(gain).exceeds(most[to]) { most[to] = most[from].mul(gain) }
    }
  }

  steps.any(((from, to, gain)) => most[from].mul(gain).exceeds(most[to]))
}

test "a network that's varied keeps its commitments" (seed: u64) {
  var rng = random.new(seed)
  network = samples.network_of("9 0", [(0, 1, "5 1 2"), (1, 0, "none 1 3")], demands: "1 4")
  expect with_edges(network, network.edges) == network

  loose = loosened(edit rng, network)
  expect loose.demands == network.demands
  expect loose.edges.map(edge => edge.least) == samples.fractions("2 3")
}
