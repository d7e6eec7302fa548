// Compares the package with the plain model, on small networks of every shape.

import gainflow { Best, Fraction, Network, NodeId }
import random
import ./simplex { Link }

data Sample { supplies: List<Int>, links: List<Link>, destination: Int }

fn random_sample(edit rng: random.Rng) -> Sample {
  node_count = 1 + rng.below(7)
  palettes: List<List<Int>> = [[0, 1, 2, 3, 4, 5, 6, 7, 9, 12, 18], [3, 6, 12], [5, 6, 6, 7], [6]]
  palette = palettes[rng.below(palettes.size)]

  Sample {
    supplies: List.filled_by(node_count, _ => rng.below(2) * rng.below(9)),
    links: List.filled_by(rng.below(16), _ => Link {
      from: rng.below(node_count),
      to: rng.below(node_count),
      capacity: rng.below(7),
      sixths: palette[rng.below(palette.size)],
    }),
    destination: rng.below(node_count),
  }
}

fn Sample.solved(self) -> Best {
  var network = Network()
  for supply in @supplies { _ = network.add_node(Fraction(supply)) }
  for Link { from, to, capacity, sixths } in @links {
    _ = network.add_edge(NodeId(from), NodeId(to), Fraction(capacity), Fraction(sixths, 6))
  }

  gainflow.maximize(network, NodeId(@destination))
}

fn Sample.modeled(self) -> Fraction {
  (numerator, denominator) = simplex.most_delivered(@supplies, @links, @destination)
  Fraction.from_big(numerator, denominator)
}

fn samples(seed: u64, count: Size) -> List<Sample> {
  var rng = random.new(seed)
  List.filled_by(count, _ => random_sample(edit rng))
}

test "it delivers what the model says is the most" (seed: u64) {
  for sample in samples(seed, 20) { expect sample.solved().delivered() == sample.modeled() }
}

test "a node's value is what a little more supply there brings in the model" (seed: u64) {
  // Once all else is this many times larger, one more unit is too little to fill any edge.
  scale = 1_000_000_000_000_000

  for sample in samples(seed, 4) {
    scaled = Sample {
      supplies: sample.supplies.map(supply => supply * scale),
      links: sample.links.map(link => Link { ..link, capacity: link.capacity * scale }),
      destination: sample.destination,
    }

    before = scaled.modeled()
    for node, value in sample.solved().values {
      var richer = copy scaled
      richer.supplies[node] += 1
      expect value == richer.modeled().sub(before)
    }
  }
}

test "every edge multiplies exactly and keeps to its capacity, and no node overdraws" (seed: u64) {
  for sample in samples(seed, 10) {
    best = sample.solved()
    var balances = sample.supplies.map(supply => Fraction(supply))
    for at, link in sample.links {
      flow = best.flows[at]
      expect flow.leaving.mul(Fraction(6)) == flow.entering.mul(Fraction(link.sixths))
      expect not flow.entering.is_negative() and not flow.entering.exceeds(Fraction(link.capacity))
      balances[link.from] = balances[link.from].sub(flow.entering)
      balances[link.to] = balances[link.to].add(flow.leaving)
    }

    expect best.balances == balances
    expect not balances.any(balance => balance.is_negative())
  }
}

test "nothing is sent to a node that leaves something unused" (seed: u64) {
  for sample in samples(seed, 20) {
    best = sample.solved()
    for at, link in sample.links {
      has_unused = link.to != sample.destination and best.balances[link.to].is_positive()
      expect not has_unused or best.flows[at].entering.is_zero()
    }
  }
}

// Every loop that carries flow, as its links in order from the lowest, found by trying all paths.
fn Sample.running_loops(self, best: Best) -> List<List<Int>> {
  used =
    List.filled_by(@links.size, at => Int(at)).filter(at => best.flows[at].entering.is_positive())
  var paths: List<List<Int>> = used.map(at => [at]), loops = List<List<Int>>()
  while paths.pop() is some(path) {
    end = @links[path[path.size - 1]].to
    if end == @links[path[0]].from {
      loops.push(path)
    } else if not path.any(at => @links[at].from == end) {
      for next in used {
        if next > path[0] and @links[next].from == end { paths.push(path + [next]) }
      }
    }
  }

  loops
}

fn Sample.gain_along(self, path: [Int]) -> Fraction {
  var product = 1
  for at in path { product *= @links[at].sixths }
  Fraction(product, 6.pow(path.size))
}

test "every loop that carries flow gains" (seed: u64) {
  for sample in samples(seed, 20) {
    loops = sample.running_loops(sample.solved())
    expect loops.all(path => sample.gain_along(path).exceeds(Fraction(1)))
  }
}

test "the listed loops are running, and share an edge with each that isn't listed" (seed: u64) {
  for sample in samples(seed, 10) {
    best = sample.solved()
    running = sample.running_loops(best)
    var covered = Set<Int>()
    for listed in gainflow.gaining_loops(best) {
      path = listed.edges.map(edge => Int(edge))
      expect running.has(path) and listed.gain == sample.gain_along(path)
      covered.extend(path)
    }

    expect running.all(path => path.any(at => covered.has(at)))
  }
}
