// Several flows may deliver the most, and the one that's returned should take the best paths.

import gainflow { Fraction, Network, NodeId }
import random
import /src/samples
import ./helpers { has_better_detour, loosened, solved_with_commitments }

// Conversions between units, less a loss, so that edges may gain but no loop does. There's often
// more supply than can get through.
fn without_gaining_loops(edit rng: random.Rng) -> Network {
  (node_count, unit_kinds) = (rng.between(2, 9), rng.choice([1, 2, 12]) else 1)
  units = List.filled_by(node_count, _ => rng.between(1, unit_kinds))

  var network = Network()
  for _ in 0..node_count { _ = network.add_node(Fraction(rng.below(2) * rng.below(40))) }
  for _ in 0..rng.between(node_count, 4 * node_count) {
    (from, to) = (rng.below(node_count), rng.below(node_count))
    multiplier = Fraction(units[from] * min(rng.between(1, 12), 10), units[to] * 10)
    _ = network.add_edge(NodeId(from), NodeId(to), Fraction(rng.below(9)), multiplier)
  }

  network
}

test "where no loop gains, nothing takes a path while a better one has room" (seed: u64) {
  var rng = random.new(seed)
  for _ in 0..20 {
    expect not has_better_detour(gainflow.maximize(without_gaining_loops(edit rng), NodeId(0)))
  }
}

test "nothing takes a path while a better one has no limit" (seed: u64) {
  var rng = random.new(seed)
  for _ in 0..20 {
    network = loosened(edit rng, without_gaining_loops(edit rng))
    expect not has_better_detour(gainflow.maximize(network, NodeId(0)))
    expect not has_better_detour(solved_with_commitments(edit rng, network))
  }
}

test "above the least amounts, nothing takes a path while a better one has room" (seed: u64) {
  var rng = random.new(seed)
  for _ in 0..20 {
    network = without_gaining_loops(edit rng)
    expect not has_better_detour(solved_with_commitments(edit rng, network))
  }
}

// The first `loop_size` edges make a loop with no limit, which gains a twentieth. The others are
// conversions less a loss. Any that leads to the loop loses a tenth or more, so no other loop
// gains. Only edges with a capacity lead to node 0.
fn with_one_gaining_loop(edit rng: random.Rng, loop_size: Int) -> Network {
  (node_count, unit_kinds) = (loop_size + rng.between(2, 6), rng.choice([1, 2, 12]) else 1)
  units = List.filled_by(node_count, _ => rng.between(1, unit_kinds))

  var network = Network()
  for _ in 0..node_count { _ = network.add_node(Fraction(rng.below(2) * rng.below(5))) }

  gaining = rng.between(1, loop_size)
  for from in 1..=loop_size {
    to = from % loop_size + 1
    multiplier = Fraction(units[from] * if from == gaining { 21 } else { 20 }, units[to] * 20)
    _ = network.add_unlimited_edge(NodeId(from), NodeId(to), multiplier)
  }

  for _ in 0..rng.between(node_count, 5 * node_count) {
    (from, to) = (rng.below(node_count), rng.below(node_count))
    tenths = min(rng.between(1, 12), if 1 <= to <= loop_size { 9 } else { 10 })
    capacity: Fraction? = if to == 0 or rng.below(4) == 0 { Fraction(rng.below(9)) } else { none }
    multiplier = Fraction(units[from] * tenths, units[to] * 10)
    samples.add_edge(edit network, NodeId(from), NodeId(to), capacity, multiplier)
  }

  network
}

// The yields of all the paths of chosen edges, by the nodes where they start and end.
fn yields_of_paths(
  network: Network,
  is_chosen: fn(Int) -> Bool,
) -> Map<(Int, Int), List<Fraction>> {
  var paths: List<(List<Int>, Fraction)> = [], yields = Map<(Int, Int), List<Fraction>>()
  for node in 0..network.supplies.size { paths.push(([node], Fraction(1))) }
  while paths.pop() is some((nodes, yield)) {
    end = nodes[nodes.size - 1]
    yields.get_or_insert((nodes[0], end), []).push(yield)
    for at, edge in network.edges {
      if Int(edge.from) == end and not nodes.has(Int(edge.to)) and is_chosen(at) {
        paths.push((nodes + [Int(edge.to)], yield.mul(edge.multiplier)))
      }
    }
  }

  yields
}

test "off the one gaining loop, nothing takes a path while a better one has no limit" (seed: u64) {
  set_time_limit(120s)
  var rng = random.new(seed)
  for loop_size in 1..=4 {
    network = with_one_gaining_loop(edit rng, loop_size)
    unlimited =
      yields_of_paths(network, at => at >= loop_size and network.edges[at].capacity is none)
    for best in [
      gainflow.maximize(network, NodeId(0)),
      solved_with_commitments(edit rng, network),
    ] {
      taken = yields_of_paths(network, at => {
        at >= loop_size and best.flows[at].entering.exceeds(best.network.edges[at].least)
      })

      for ends, yields in taken {
        others = unlimited.get(ends) else continue
        expect not yields.any(yield => others.any(other => other.exceeds(yield)))
      }
    }
  }
}
