// Compares the package with the plain model, and with plain searches for its other rules.

import big { Integer }
import gainflow { Best, Fraction, Network, NodeId, Shortfall }
import random
import /src/samples { add_edge, shortfall_if_any }
import ./simplex { Link, Problem }

// Whole amounts and multipliers in sixths, which make ties and loops that break even common.
fn in_sixths(edit rng: random.Rng) -> Problem {
  node_count = 1 + rng.below(7)
  palettes: List<List<Int>> = [[0, 1, 2, 3, 4, 5, 6, 7, 9, 12, 18], [3, 6, 12], [5, 6, 6, 7], [6]]
  palette = palettes[rng.below(palettes.size)]

  Problem {
    whole: Integer.from_int(6),
    supplies: List.filled_by(node_count, _ => Integer.from_int(6 * rng.below(2) * rng.below(9))),
    demands: List.filled(node_count, Integer.from_int(0)),
    links: List.filled_by(rng.below(16), _ => Link {
      from: rng.below(node_count),
      to: rng.below(node_count),
      capacity: Integer.from_int(6 * rng.below(7)),
      multiplier: Integer.from_int(palette[rng.below(palette.size)]),
    }),
    destination: rng.below(node_count),
  }
}

// Amounts in sixtieths and conversions between units, each of which may be off by a few parts. At
// 8 and 9 digits, a part is about as much as the solver's scores are rounded.
fn in_sixtieths(edit rng: random.Rng, most_nodes: Int) -> Problem {
  node_count = rng.between(2, most_nodes)
  sixtieth = Integer.from_int(10).pow(rng.choice([1, 8, 9, 20]) else 1)
  units = List.filled_by(node_count, _ => rng.between(1, 6))

  Problem {
    whole: sixtieth.mul_int(60),
    supplies: List.filled_by(node_count, _ => about(edit rng, sixtieth, 35 * rng.below(2))),
    demands: List.filled(node_count, Integer.from_int(0)),
    links: List.filled_by(rng.between(2 * node_count, 3 * node_count), _ => {
      (from, to) = (rng.below(node_count), rng.below(node_count))
      capacity = about(edit rng, sixtieth, 35 * rng.below(5))
      multiplier = about(edit rng, sixtieth, 60 * units[from] / units[to])
      Link { from, to, capacity, multiplier }
    }),
    destination: rng.below(node_count),
  }
}

fn about(edit rng: random.Rng, sixtieth: Integer, count: Int) -> Integer {
  sixtieth.mul_int(count).add_int(if count == 0 { 0 } else { rng.below(2) * rng.between(-2, 3) })
}

// Takes the limits off a few of the links, or most, or all.
fn with_fewer_limits(edit rng: random.Rng, take problem: Problem) -> Problem {
  quarters = rng.between(1, 4)
  for edit link in problem.links {
    if rng.below(4) < quarters { link.capacity = none }
  }

  problem
}

// `count` problems in sixths, and then `tied` near ties. Each comes again with fewer limits.
fn uncommitted_problems(seed: u64, count: Size, tied: Size, most_nodes: Int) -> List<Problem> {
  var rng = random.new(seed)
  plain = List.filled_by(count, _ => in_sixths(edit rng))
  limited = plain + List.filled_by(tied, _ => in_sixtieths(edit rng, most_nodes))
  limited + limited.map(problem => with_fewer_limits(edit rng, problem))
}

// The same problems with commitments, which may be few or many, and may be too much.
fn committed_problems(seed: u64, count: Size, tied: Size, most_nodes: Int) -> List<Problem> {
  var rng = random.new(~seed), problems = uncommitted_problems(seed, count, tied, most_nodes)
  for edit problem in problems {
    (demand_odds, least_odds) = (rng.between(1, 6), rng.between(2, 12))
    for edit demand in problem.demands {
      if rng.below(demand_odds) == 0 { demand = problem.whole.mul_int(rng.below(5)) }
    }

    for edit link in problem.links {
      if rng.below(least_odds) == 0 {
        link.least = (link.capacity else problem.whole).shr(rng.below(4))
      }
    }
  }

  problems
}

// Multiplies the commitments by a share. To keep to integers, each part is cut into smaller ones.
fn scaled_by(problem: Problem, share: Fraction) -> Problem {
  (top, bottom) = (share.numerator, share.denominator)
  Problem {
    ..problem,
    whole: problem.whole.mul(bottom),
    supplies: problem.supplies.map(supply => supply.mul(bottom)),
    demands: problem.demands.map(demand => demand.mul(top)),
    links: problem.links.map(link => Link {
      ..link,
      capacity: link.capacity.map(capacity => capacity.mul(bottom)),
      multiplier: link.multiplier.mul(bottom),
      least: link.least.mul(top),
    }),
  }
}

// Each problem with no commitments, and again with some. Where those fall short they're scaled by
// their share, after which they have to be kept, with nothing to spare. Those that are refused
// for endless gain are left out, and have a test of their own.
fn samples(seed: u64, count: Size, tied: Size, most_nodes: Int) -> List<Problem> {
  kept = committed_problems(seed, count, tied, most_nodes).map(problem => {
    scaled_by(problem, shortfall_of(problem)?.share else Fraction(1))
  })

  (uncommitted_problems(seed, count, tied, most_nodes) + kept).filter(
    problem => endless_loop_of(problem) is none
  )
}

fn fraction(problem: Problem, parts: Integer) -> Fraction {
  Fraction.from_big(parts, problem.whole)
}

fn solved(problem: Problem) -> Best {
  var network = Network()
  for node, supply in problem.supplies {
    _ = network.add_node(fraction(problem, supply), fraction(problem, problem.demands[node]))
  }

  for link in problem.links {
    capacity = link.capacity.map(parts => fraction(problem, parts))
    (multiplier, least) = (fraction(problem, link.multiplier), fraction(problem, link.least))
    add_edge(edit network, NodeId(link.from), NodeId(link.to), capacity, multiplier, least)
  }

  gainflow.maximize(network, NodeId(problem.destination))
}

fn shortfall_of(problem: Problem) -> Shortfall? {
  shortfall_if_any(() => solved(problem)) catch :endless_gain(_) { none }
}

// The links of the loop that the problem is refused for.
fn endless_loop_of(problem: Problem) -> List<Int>? {
  _ = solved(problem) catch :endless_gain(edges) { return edges.map(edge => Int(edge)) }
  none
}

fn modeled(problem: Problem) -> Fraction {
  answer = simplex.solve(problem)
  if answer.share.0 != answer.share.1 { panic("the model can't keep the commitments") }
  (top, bottom) = answer.delivered else panic("the model finds no most to deliver")
  Fraction.from_big(top, bottom)
}

test "a refusal for endless gain comes just when the model finds no most, and names a cause" (
  seed: u64,
) {
  set_time_limit(120s)
  for sample in uncommitted_problems(seed, 10, tied: 1, most_nodes: 8)
      + committed_problems(seed, 10, tied: 1, most_nodes: 8) {
    answer = simplex.solve(sample)
    if answer.share.0 != answer.share.1 { continue }

    refused = endless_loop_of(sample)
    expect (refused is none) == (answer.delivered is not none)
    path = refused else continue
    expect path.min() == path[0] and gain_along(sample, path).exceeds(Fraction(1))
    for at, link in path.map(each => sample.links[each]) {
      expect link.capacity is none and link.to == sample.links[path[(at + 1) % path.size]].from
    }

    expect reaches_with_no_limit(sample, sample.links[path[0]].from)
  }
}

fn reaches_with_no_limit(problem: Problem, start: Int) -> Bool {
  var reached = Set.of([start])
  for _ in problem.supplies {
    for link in problem.links {
      is_open = link.capacity is none and not link.multiplier.is_zero()
      if is_open and reached.has(link.from) { reached.add(link.to) }
    }
  }

  reached.has(problem.destination)
}

test "there's a shortfall just when the model finds one, and it has the model's share" (seed: u64) {
  set_time_limit(120s)
  for sample in committed_problems(seed, 20, tied: 1, most_nodes: 10) {
    (top, bottom) = simplex.solve(sample).share
    expect shortfall_of(sample)?.share
      == if top == bottom { none } else { Fraction.from_big(top, bottom) }
  }
}

test "by a shortfall's weights, what's available is its share of what's needed" (seed: u64) {
  for sample in committed_problems(seed, 20, tied: 1, most_nodes: 25) {
    found = shortfall_of(sample) else continue
    var available = Fraction(0), needed = Fraction(0)
    for node, weight in found.weights {
      expect not weight.is_negative()
      available = available.add(weight.mul(fraction(sample, sample.supplies[node])))
      needed = needed.add(weight.mul(fraction(sample, sample.demands[node])))
    }

    for link in sample.links {
      at_end = found.weights[link.to].mul(fraction(sample, link.multiplier))
      margin = at_end.sub(found.weights[link.from])
      if margin.is_negative() {
        needed = needed.sub(margin.mul(fraction(sample, link.least)))
      } else if link.capacity is some(capacity) {
        available = available.add(margin.mul(fraction(sample, capacity)))
      } else {
        expect margin.is_zero()
      }
    }

    expect needed.is_positive() and available.div(needed) == found.share
  }
}

test "it delivers what the model says is the most" (seed: u64) {
  set_time_limit(120s)
  for sample in samples(seed, 20, tied: 1, most_nodes: 12) {
    expect solved(sample).delivered() == modeled(sample)
  }
}

test "a node's value is what a little more supply there brings in the model" (seed: u64) {
  set_time_limit(120s)
  for sample in samples(seed, 4, tied: 1, most_nodes: 5) {
    // Once all else is this many times larger, one more unit is too little to fill any edge.
    scale = sample.whole.pow(2 * sample.supplies.size).mul_int(1_000_000_000_000_000)
    scaled = Problem {
      ..sample,
      supplies: sample.supplies.map(supply => supply.mul(scale)),
      demands: sample.demands.map(demand => demand.mul(scale)),
      links: sample.links.map(link => {
        Link {
          ..link,
          capacity: link.capacity.map(most => most.mul(scale)),
          least: link.least.mul(scale),
        }
      }),
    }

    before = modeled(scaled)
    for node, value in solved(sample).values {
      var richer = copy scaled
      richer.supplies[node] = richer.supplies[node].add(sample.whole)
      expect value == modeled(richer).sub(before)
    }
  }
}

test "every edge multiplies exactly and keeps to its limits, and no node is left short" (
  seed: u64,
) {
  for sample in samples(seed, 10, tied: 1, most_nodes: 25) {
    best = solved(sample)
    var balances = sample.supplies.map(supply => fraction(sample, supply))
    for at, link in sample.links {
      flow = best.flows[at]
      expect flow.leaving == flow.entering.mul(fraction(sample, link.multiplier))
      expect not flow.entering.is_negative()
      expect not fraction(sample, link.least).exceeds(flow.entering)
      if link.capacity is some(capacity) {
        expect not flow.entering.exceeds(fraction(sample, capacity))
      }

      balances[link.from] = balances[link.from].sub(flow.entering)
      balances[link.to] = balances[link.to].add(flow.leaving)
    }

    expect best.balances == balances
    expect not balances.any(balance => balance.is_negative())
    for node, demand in sample.demands {
      expect not fraction(sample, demand).exceeds(balances[node])
    }
  }
}

test "nothing is sent to a node that leaves something unused" (seed: u64) {
  for sample in samples(seed, 20, tied: 3, most_nodes: 25) {
    best = solved(sample)
    for at, link in sample.links {
      demand = fraction(sample, sample.demands[link.to])
      has_unused = link.to != sample.destination and best.balances[link.to].exceeds(demand)
      expect not has_unused or best.flows[at].entering == fraction(sample, link.least)
    }
  }
}

// Every loop that carries flow above its least amounts, as its links in order from the lowest,
// found by trying all paths.
fn running_loops(problem: Problem, best: Best) -> List<List<Int>> {
  links = problem.links
  used = List.filled_by(links.size, at => Int(at)).filter(at => {
    best.flows[at].entering.exceeds(fraction(problem, links[at].least))
  })

  var paths: List<List<Int>> = used.map(at => [at]), loops = List<List<Int>>()
  while paths.pop() is some(path) {
    end = links[path[path.size - 1]].to
    if end == links[path[0]].from {
      loops.push(path)
    } else if not path.any(at => links[at].from == end) {
      for next in used {
        if next > path[0] and links[next].from == end { paths.push(path + [next]) }
      }
    }
  }

  loops
}

fn gain_along(problem: Problem, path: [Int]) -> Fraction {
  var product = Integer.from_int(1)
  for at in path { product = product.mul(problem.links[at].multiplier) }
  Fraction.from_big(product, problem.whole.pow(path.size))
}

test "every loop that carries flow gains" (seed: u64) {
  for sample in samples(seed, 20, tied: 3, most_nodes: 25) {
    loops = running_loops(sample, solved(sample))
    expect loops.all(path => gain_along(sample, path).exceeds(Fraction(1)))
  }
}

test "the listed loops are running, and share an edge with each that isn't listed" (seed: u64) {
  for sample in samples(seed, 10, tied: 3, most_nodes: 25) {
    best = solved(sample)
    running = running_loops(sample, best)
    var covered = Set<Int>()
    for listed in gainflow.gaining_loops(best) {
      path = listed.edges.map(edge => Int(edge))
      expect running.has(path) and listed.gain == gain_along(sample, path)
      covered.extend(path)
    }

    expect running.all(path => path.any(at => covered.has(at)))
  }
}
