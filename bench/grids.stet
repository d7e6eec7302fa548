// Times the package on a grid with many demands, which may or may not all be met.

import gainflow { Fraction, Network }
import random
import ./common { Limits, Yields, add_line, destination }

// The lines of a grid are narrow enough to fill, or too wide to. The last has just one supply.
type Shape = narrow_grid | wide_grid | one_plant

fn main() -> u8 {
  [shape_name, yields_name, amount, ..] = Env.args() else return usage()
  shape = Shape.from_name("{shape_name}") else return usage()
  yields = Yields.from_name("{yields_name}") else return usage()
  supply = amount.to_int() else return usage()
  limits = Limits.from_argument(3) else return usage()
  if supply < 0 { return usage() }

  network = match shape {
    :narrow_grid => grid(yields, limits, supply, spacing: 10, widest: 100)
    :wide_grid => grid(yields, limits, supply, spacing: 10, widest: 1 << 30)
    :one_plant => grid(yields, limits, supply, spacing: 1 << 30, widest: 1 << 30)
  }

  common.report("{shape} {yields}", network)
  0
}

fn usage() -> u8 {
  Log.line("usage: grids narrow_grid|wide_grid|one_plant equal|mixed|distinct SUPPLY")
  Log.line("Add no_limit to take the capacities off the lines.")
  2
}

// One node in each `spacing` has the supply, every seventh a demand, and every twentieth an edge to
// the destination.
fn grid(yields: Yields, limits: Limits, supply: Int, spacing: Int, widest: Int) -> Network {
  var rng = random.new(1), network = Network()
  side = 71
  _ = network.add_node()
  nodes = List.filled_by(side * side, at => {
    demand = Fraction(if at % 7 == 3 { rng.between(10, 40) } else { 0 })
    network.add_node(Fraction(if at % spacing == 0 { supply } else { 0 }), demand)
  })

  for at, from in nodes {
    for to in [at - 1, at + 1, at - side, at + side].filter_map(near => nodes.get(near)) {
      add_line(edit network, from, to, limits, rng.between(1, widest), yields.draw(edit rng))
    }

    if at % 20 == 19 {
      _ = network.add_edge(from, destination, Fraction(rng.between(1, 400)), Fraction(1))
    }
  }

  network
}
