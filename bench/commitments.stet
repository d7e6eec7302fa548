// Times the package on a network with many demands, which may or may not all be met.

import gainflow { Fraction, Network }
import random
import ./common { Limits, add_line, destination }

// The lines of a grid are narrow enough to fill, or too wide to. The last has just one supply.
type Shape = depot | narrow_grid | wide_grid | one_plant

// How many different multipliers there are: one, a hundred, or about one for each edge.
type Yields = equal | mixed | distinct

fn main() -> u8 {
  [shape_name, yields_name, amount, ..] = Env.args() else return usage()
  shape = Shape.from_name("{shape_name}") else return usage()
  yields = Yields.from_name("{yields_name}") else return usage()
  supply = amount.to_int() else return usage()
  limits = Limits.from_argument(3) else return usage()
  if supply < 0 { return usage() }

  network = match shape {
    :depot => depot(yields, limits, supply)
    :narrow_grid => grid(yields, limits, supply, spacing: 10, widest: 100)
    :wide_grid => grid(yields, limits, supply, spacing: 10, widest: 1 << 30)
    :one_plant => grid(yields, limits, supply, spacing: 1 << 30, widest: 1 << 30)
  }

  common.report("{shape} {yields}", network, places: 5)
  0
}

fn usage() -> u8 {
  Log.line("usage: commitments depot|narrow_grid|wide_grid|one_plant equal|mixed|distinct SUPPLY")
  Log.line("Add no_limit to take the capacities off the lines.")
  2
}

fn multiplier(yields: Yields, edit rng: random.Rng) -> Fraction {
  match yields {
    :equal => Fraction(97, 100)
    :mixed => Fraction(900 + rng.below(100), 1000)
    :distinct => Fraction(90_000 + rng.below(10_000), 100_000)
  }
}

// The destination has the supply, and an edge to each of 10,000 customers.
fn depot(yields: Yields, limits: Limits, supply: Int) -> Network {
  var rng = random.new(1), network = Network()
  _ = network.add_node(Fraction(supply))
  for _ in 0..10_000 {
    customer = network.add_node(demand: Fraction(3))
    add_line(edit network, destination, customer, limits, 4, multiplier(yields, edit rng))
  }

  network
}

// One node in each `spacing` has the supply, every seventh a demand, and every twentieth an edge to
// the destination.
fn grid(yields: Yields, limits: Limits, supply: Int, spacing: Int, widest: Int) -> Network {
  var rng = random.new(1), network = Network()
  side = 71
  _ = network.add_node()
  nodes = List.filled_by(side * side, at => {
    demand = Fraction(if at % 7 == 3 { rng.between(10, 40) } else { 0 })
    network.add_node(Fraction(if at % spacing == 0 { supply } else { 0 }), demand)
  })

  for at, from in nodes {
    for to in [at - 1, at + 1, at - side, at + side].filter_map(near => nodes.get(near)) {
      add_line(edit network, from, to, limits, rng.between(1, widest), multiplier(yields, edit rng))
    }

    if at % 20 == 19 {
      _ = network.add_edge(from, destination, Fraction(rng.between(1, 400)), Fraction(1))
    }
  }

  network
}
