// Times the package on a network in which one node has most of the edges.

import gainflow { Fraction, Network }
import ./common { Limits, Yields, add_line, destination }

type Shape = supplies | feeders | customers | side_by_side

fn main() -> u8 {
  [shape_name, yields_name, size, ..] = Env.args() else return usage()
  shape = Shape.from_name("{shape_name}") else return usage()
  yields = Yields.from_name("{yields_name}") else return usage()
  count = size.to_int() else return usage()
  limits = Limits.from_argument(3) else return usage()
  if count < 1 { return usage() }

  network = made_up(shape, yields, limits, count)
  common.timed("{shape} {yields}", network, () => {
    "{gainflow.maximize(network, destination).delivered()} delivered"
  })

  0
}

fn usage() -> u8 {
  Log.line("usage: hubs supplies|feeders|customers|side_by_side equal|mixed|distinct COUNT")
  Log.line("Add no_limit to take the capacities off the hub's edges.")
  2
}

// The limits are those of the many edges that meet at the hub or its feeders.
fn made_up(shape: Shape, yields: Yields, limits: Limits, count: Int) -> Network {
  var network = Network()
  _ = network.add_node()
  hub = network.add_node(match shape {
    :supplies | :feeders => Fraction(0)
    :customers => Fraction(100 * count)
    :side_by_side => Fraction(5 * count, 2)
  })

  var feeder = hub
  for number in 0..count {
    if shape == :feeders and number % 200 == 0 {
      feeder = network.add_node()
      _ = network.add_edge(feeder, hub, Fraction(900), Fraction(99, 100))
    }

    (from, to) = match shape {
      :supplies | :feeders => (network.add_node(Fraction(5)), feeder)
      :customers => (hub, network.add_node())
      :side_by_side => (hub, destination)
    }

    add_line(edit network, from, to, limits, 4, yields.multiplier(number))
    if shape == :customers {
      _ = network.add_edge(to, destination, Fraction(3), Fraction(1))
    }
  }

  if shape is :supplies | :feeders {
    line = Fraction(count * if shape == :feeders { 198 } else { 200 }, 100)
    _ = network.add_edge(hub, destination, line, Fraction(1))
  }

  network
}
