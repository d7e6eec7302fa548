// Compares the package with the plain model, and with plain searches for its other rules.

import big { Integer }
import gainflow { Best, Fraction, Network, NodeId }
import random
import ./simplex { Link, Problem }

// Whole amounts and multipliers in sixths, which make ties and loops that break even common.
fn in_sixths(edit rng: random.Rng) -> Problem {
  node_count = 1 + rng.below(7)
  palettes: List<List<Int>> = [[0, 1, 2, 3, 4, 5, 6, 7, 9, 12, 18], [3, 6, 12], [5, 6, 6, 7], [6]]
  palette = palettes[rng.below(palettes.size)]

  Problem {
    whole: Integer.from_int(6),
    supplies: List.filled_by(node_count, _ => Integer.from_int(6 * rng.below(2) * rng.below(9))),
    links: List.filled_by(rng.below(16), _ => Link {
      from: rng.below(node_count),
      to: rng.below(node_count),
      capacity: Integer.from_int(6 * rng.below(7)),
      multiplier: Integer.from_int(palette[rng.below(palette.size)]),
    }),
    destination: rng.below(node_count),
  }
}

// Amounts in sixtieths and conversions between units, each of which may be off by a few parts. At
// 8 and 9 digits, a part is about as much as the solver's scores are rounded.
fn nearly_tied(edit rng: random.Rng, most_nodes: Int) -> Problem {
  node_count = rng.between(2, most_nodes)
  sixtieth = Integer.from_int(10).pow(rng.choice([1, 8, 9, 20]) else 1)
  units = List.filled_by(node_count, _ => rng.between(1, 6))

  Problem {
    whole: sixtieth.mul_int(60),
    supplies: List.filled_by(node_count, _ => about(edit rng, sixtieth, 35 * rng.below(2))),
    links: List.filled_by(rng.between(2 * node_count, 3 * node_count), _ => {
      (from, to) = (rng.below(node_count), rng.below(node_count))
      capacity = about(edit rng, sixtieth, 35 * rng.below(5))
      multiplier = about(edit rng, sixtieth, 60 * units[from] / units[to])
      Link { from, to, capacity, multiplier }
    }),
    destination: rng.below(node_count),
  }
}

fn about(edit rng: random.Rng, sixtieth: Integer, count: Int) -> Integer {
  sixtieth.mul_int(count).add_int(if count == 0 { 0 } else { rng.below(2) * rng.between(-2, 3) })
}

// `count` problems in sixths, and then `tied` near ties.
fn samples(seed: u64, count: Size, tied: Size, most_nodes: Int) -> List<Problem> {
  var rng = random.new(seed)
  plain = List.filled_by(count, _ => in_sixths(edit rng))
  plain + List.filled_by(tied, _ => nearly_tied(edit rng, most_nodes))
}

fn fraction(problem: Problem, parts: Integer) -> Fraction {
  Fraction.from_big(parts, problem.whole)
}

fn solved(problem: Problem) -> Best {
  var network = Network()
  for supply in problem.supplies { _ = network.add_node(fraction(problem, supply)) }
  for link in problem.links {
    (capacity, multiplier) = (fraction(problem, link.capacity), fraction(problem, link.multiplier))
    _ = network.add_edge(NodeId(link.from), NodeId(link.to), capacity, multiplier)
  }

  gainflow.maximize(network, NodeId(problem.destination))
}

fn modeled(problem: Problem) -> Fraction {
  (numerator, denominator) = simplex.most_delivered(problem)
  Fraction.from_big(numerator, denominator)
}

test "it delivers what the model says is the most" (seed: u64) {
  set_time_limit(120s)
  for sample in samples(seed, 20, tied: 1, most_nodes: 12) {
    expect solved(sample).delivered() == modeled(sample)
  }
}

test "a node's value is what a little more supply there brings in the model" (seed: u64) {
  set_time_limit(120s)
  for sample in samples(seed, 4, tied: 1, most_nodes: 5) {
    // Once all else is this many times larger, one more unit is too little to fill any edge.
    scale = sample.whole.pow(2 * sample.supplies.size).mul_int(1_000_000_000_000_000)
    scaled = Problem {
      ..sample,
      supplies: sample.supplies.map(supply => supply.mul(scale)),
      links: sample.links.map(link => Link { ..link, capacity: link.capacity.mul(scale) }),
    }

    before = modeled(scaled)
    for node, value in solved(sample).values {
      var richer = copy scaled
      richer.supplies[node] = richer.supplies[node].add(sample.whole)
      expect value == modeled(richer).sub(before)
    }
  }
}

test "every edge multiplies exactly and keeps to its capacity, and no node overdraws" (seed: u64) {
  for sample in samples(seed, 10, tied: 1, most_nodes: 25) {
    best = solved(sample)
    var balances = sample.supplies.map(supply => fraction(sample, supply))
    for at, link in sample.links {
      flow = best.flows[at]
      expect flow.leaving == flow.entering.mul(fraction(sample, link.multiplier))
      expect not flow.entering.is_negative()
      expect not flow.entering.exceeds(fraction(sample, link.capacity))
      balances[link.from] = balances[link.from].sub(flow.entering)
      balances[link.to] = balances[link.to].add(flow.leaving)
    }

    expect best.balances == balances
    expect not balances.any(balance => balance.is_negative())
  }
}

test "nothing is sent to a node that leaves something unused" (seed: u64) {
  for sample in samples(seed, 20, tied: 3, most_nodes: 25) {
    best = solved(sample)
    for at, link in sample.links {
      has_unused = link.to != sample.destination and best.balances[link.to].is_positive()
      expect not has_unused or best.flows[at].entering.is_zero()
    }
  }
}

// Every loop that carries flow, as its links in order from the lowest, found by trying all paths.
fn running_loops(links: [Link], best: Best) -> List<List<Int>> {
  used =
    List.filled_by(links.size, at => Int(at)).filter(at => best.flows[at].entering.is_positive())
  var paths: List<List<Int>> = used.map(at => [at]), loops = List<List<Int>>()
  while paths.pop() is some(path) {
    end = links[path[path.size - 1]].to
    if end == links[path[0]].from {
      loops.push(path)
    } else if not path.any(at => links[at].from == end) {
      for next in used {
        if next > path[0] and links[next].from == end { paths.push(path + [next]) }
      }
    }
  }

  loops
}

fn gain_along(problem: Problem, path: [Int]) -> Fraction {
  var product = Integer.from_int(1)
  for at in path { product = product.mul(problem.links[at].multiplier) }
  Fraction.from_big(product, problem.whole.pow(path.size))
}

test "every loop that carries flow gains" (seed: u64) {
  for sample in samples(seed, 20, tied: 3, most_nodes: 25) {
    loops = running_loops(sample.links, solved(sample))
    expect loops.all(path => gain_along(sample, path).exceeds(Fraction(1)))
  }
}

test "the listed loops are running, and share an edge with each that isn't listed" (seed: u64) {
  for sample in samples(seed, 10, tied: 3, most_nodes: 25) {
    best = solved(sample)
    running = running_loops(sample.links, best)
    var covered = Set<Int>()
    for listed in gainflow.gaining_loops(best) {
      path = listed.edges.map(edge => Int(edge))
      expect running.has(path) and listed.gain == gain_along(sample, path)
      covered.extend(path)
    }

    expect running.all(path => path.any(at => covered.has(at)))
  }
}
