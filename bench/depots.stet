// Times the package on a depot with 10,000 customers, whose multipliers nearly all differ. Its
// exact totals, and so any share, then have thousands of digits.

import gainflow { Fraction, Network }
import random
import ./common { Limits, add_line, distinct }

type Shape = suppliers | own_supplies | two_ways | selling_back

const customer_count = 10_000

fn main() -> u8 {
  [shape_name, limits_name] = Env.args() else return usage()
  limits = Limits.from_name("{limits_name}") else return usage()
  network = if shape_name.to_u64() is some(seed) {
    drawn(seed, limits)
  } else {
    made_up(Shape.from_name("{shape_name}") else return usage(), limits)
  }

  common.report("{shape_name} {limits}", network)
  0
}

fn usage() -> u8 {
  Log.line("usage: depots suppliers|own_supplies|two_ways|selling_back|SEED limited|no_limit")
  2
}

fn made_up(shape: Shape, limits: Limits) -> Network {
  var network = Network()
  depot = network.add_node(Fraction(match shape {
    :suppliers => 0
    :own_supplies => 5000
    :two_ways | :selling_back => 20_000
  }))

  for number in 0..if shape == :suppliers { customer_count } else { 0 } {
    supplier = network.add_node(Fraction(2))
    add_line(edit network, supplier, depot, limits, 20, distinct(number))
  }

  for number in 0..customer_count {
    supply = Fraction(if shape == :own_supplies { number % 5 } else { 0 })
    customer = network.add_node(supply, demand: Fraction(3))
    if shape == :two_ways {
      _ = network.add_edge(depot, customer, Fraction(1), Fraction(1))
    }

    add_line(edit network, depot, customer, limits, 20, distinct(number))
    match shape {
      :own_supplies => add_line(edit network, customer, depot, limits, 20, distinct(number))
      :selling_back => _ = network.add_edge(customer, depot, Fraction(1), Fraction(11, 10))
      :suppliers | :two_ways => {}
    }
  }

  network
}

// Each customer has a line from the depot, and one more edge as in one of the shapes. A depot may
// mix the shapes, have least amounts, or stand apart from the destination. From seed 100 on, the
// lines are often too narrow for the demands, so the share takes many tries to find.
fn drawn(seed: u64, limits: Limits) -> Network {
  var rng = random.new(seed), network = Network()
  if rng.below(2) == 0 { _ = network.add_node() }
  depot = network.add_node(Fraction(rng.below(3 * customer_count)))
  shapes = List.filled_by(rng.between(1, 4), _ => Shape.all[rng.below(Shape.all.size)])
  (most_supply, most_least) = (3 * rng.below(2), rng.below(2))
  has_tight_lines = seed >= 100

  for _ in 0..customer_count {
    customer = network.add_node(Fraction(rng.between(0, most_supply)), Fraction(rng.between(1, 5)))
    if has_tight_lines {
      capacity = Fraction(rng.between(1, 4000), 1000)
      _ = network.add_edge(depot, customer, capacity, distinct(rng.below(10_000)))
    } else {
      add_line(edit network, depot, customer, limits, 20, distinct(rng.below(10_000)))
    }

    (narrow, loss) = (Fraction(rng.between(1, 2)), distinct(rng.below(10_000)))
    least = Fraction(rng.between(0, most_least))
    match shapes[rng.below(shapes.size)] {
      :suppliers => {
        supplier = network.add_node(narrow)
        add_line(edit network, supplier, depot, limits, 20, loss)
      }
      :own_supplies => add_line(edit network, customer, depot, limits, 20, loss)
      :two_ways => _ = network.add_edge(depot, customer, narrow, loss, least)
      :selling_back => _ = network.add_edge(customer, depot, narrow, Fraction(1).div(loss), least)
    }
  }

  network
}
