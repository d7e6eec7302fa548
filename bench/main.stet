// Times the package on a made-up network of a given shape and size.

import gainflow { Fraction, Network, NodeId }
import random
import ./common

type Shape = power | market | factory | tangle | lossless | chain | ties

fn main() -> u8 {
  [shape_name, size] = Env.args() else return usage()
  shape = Shape.from_name("{shape_name}") else return usage()
  node_count = size.to_int() else return usage()
  if node_count < 1 { return usage() }

  network = made_up(shape, node_count)
  common.timed("{shape}", network, () => {
    best = gainflow.maximize(network, NodeId(node_count))
    loops = gainflow.gaining_loops(best)
    "{loops.size} loops, {common.rounded(best.delivered(), 3)} delivered"
  })

  0
}

fn usage() -> u8 {
  Log.line("usage: bench power|market|factory|tangle|lossless|chain|ties NODES")
  2
}

// A tenth of the nodes have a supply, and every twentieth has an edge to one more, the destination.
fn made_up(shape: Shape, node_count: Int) -> Network {
  var rng = random.new(1), network = Network()
  for node in 0..node_count {
    _ = network.add_node(Fraction(if node % 10 == 0 { 1 + rng.below(200) } else { 0 }))
  }

  prices = List.filled_by(node_count, _ => 100 + rng.below(900))
  for from in 0..node_count {
    for to in neighbors(shape, from, node_count, edit rng) {
      if not 0 <= to < node_count { continue }
      rate = Fraction(prices[from], prices[to])
      multiplier = match shape {
        :power | :chain => Fraction(950 + rng.below(50), 1000)
        :market | :factory => rate.mul(Fraction(970 + rng.below(40), 1000))
        :tangle => Fraction(500 + rng.below(1000), 1000)
        :lossless => Fraction(1)
        :ties => rate.mul(Fraction(10.pow(15) + rng.between(-3, 3), 10.pow(15)))
      }

      _ = network.add_edge(NodeId(from), NodeId(to), Fraction(1 + rng.below(100)), multiplier)
    }
  }

  destination = network.add_node()
  for node in 19..node_count by 20 {
    _ = network.add_edge(NodeId(node), destination, Fraction(1 + rng.below(400)), Fraction(1))
  }

  network
}

fn neighbors(shape: Shape, node: Int, node_count: Int, edit rng: random.Rng) -> List<Int> {
  match shape {
    :power | :lossless => [node - 1, node + 1, node - node_count.isqrt(), node + node_count.isqrt()]
    :market | :tangle | :ties => List.filled_by(4, _ => rng.below(node_count))
    :factory => List.filled_by(4, _ => node + 1 + rng.below(100))
    :chain => [node + 1]
  }
}
