// Times the package on a network in which one node has most of the edges.

import gainflow { Fraction, Network, NodeId }

type Shape = supplies | feeders | customers | side_by_side
type Yields = equal | mixed

// Whether the many edges that meet at the hub or its feeders have capacities.
type Limits = limited | no_limit

const destination = NodeId(0)

fn main() -> u8 {
  [shape_name, yields_name, size, ..] = Env.args() else return usage()
  shape = Shape.from_name("{shape_name}") else return usage()
  yields = Yields.from_name("{yields_name}") else return usage()
  count = size.to_int() else return usage()
  limits = Limits.from_name("{Env.args().get(3) else "limited"}") else return usage()
  if count < 1 { return usage() }

  network = made_up(shape, yields, limits, count)
  start = Clock.monotonic()
  best = gainflow.maximize(network, destination)
  took = Clock.monotonic() - start

  Console.print("{shape} {yields}: {network.edges.size} edges, {best.delivered()} delivered")
  Console.print("took {took.ms()} ms")
  0
}

fn usage() -> u8 {
  Log.line("usage: hubs supplies|feeders|customers|side_by_side equal|mixed COUNT [no_limit]")
  2
}

fn made_up(shape: Shape, yields: Yields, limits: Limits, count: Int) -> Network {
  var network = Network()
  _ = network.add_node()
  hub = network.add_node(match shape {
    :supplies | :feeders => Fraction(0)
    :customers => Fraction(100 * count)
    :side_by_side => Fraction(5 * count, 2)
  })

  var feeder = hub
  for number in 0..count {
    if shape == :feeders and number % 200 == 0 {
      feeder = network.add_node()
      _ = network.add_edge(feeder, hub, Fraction(900), Fraction(99, 100))
    }

    (from, to) = match shape {
      :supplies | :feeders => (network.add_node(Fraction(5)), feeder)
      :customers => (hub, network.add_node())
      :side_by_side => (hub, destination)
    }

    multiplier = Fraction(if yields == :equal { 970 } else { 900 + number % 100 }, 1000)
    _ = match limits {
      :limited => network.add_edge(from, to, Fraction(4), multiplier)
      :no_limit => network.add_unlimited_edge(from, to, multiplier)
    }

    if shape == :customers {
      _ = network.add_edge(to, destination, Fraction(3), Fraction(1))
    }
  }

  if shape is :supplies | :feeders {
    line = Fraction(count * if shape == :feeders { 198 } else { 200 }, 100)
    _ = network.add_edge(hub, destination, line, Fraction(1))
  }

  network
}
