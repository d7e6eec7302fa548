// Times the package on a depot with 10,000 customers. Where their multipliers nearly all differ,
// its exact totals, and so any share, have thousands of digits.

import gainflow { Fraction, Network }
import random
import ./common { Limits, Yields, add_line, destination, distinct }

// What each customer has, besides its line from the depot.
type Shape = suppliers | own_supplies | two_ways | selling_back

// Tight lines are often too narrow for the demands, so the share takes many tries to find.
type Widths = ample | tight

const customer_count = 10_000

fn main() -> u8 {
  words = Env.args().map(argument => "{argument}")
  network = described_by(words) else return usage()
  common.report(words.join(" "), network)
  0
}

fn described_by(words: [Text]) -> Network? {
  match words {
    ["plain", yields, supply, ..] => {
      plain(
        try Yields.from_name(yields),
        try Size.of(try supply.to_int()),
        try Limits.from_argument(3),
      )
    }
    ["drawn", widths, seed, ..] => {
      drawn(try Widths.from_name(widths), try seed.to_u64(), try Limits.from_argument(3))
    }
    [shape, ..] => made_up(try Shape.from_name(shape), try Limits.from_argument(1))
    [] => none
  }
}

fn usage() -> u8 {
  Log.line("usage: depots plain equal|mixed|distinct SUPPLY")
  Log.line("       depots suppliers|own_supplies|two_ways|selling_back")
  Log.line("       depots drawn ample|tight SEED")
  Log.line("Add no_limit to take the capacities off the lines.")
  2
}

// The destination has the supply, and an edge to each customer.
fn plain(yields: Yields, supply: Int, limits: Limits) -> Network {
  var rng = random.new(1), network = Network()
  _ = network.add_node(Fraction(supply))
  for _ in 0..customer_count {
    customer = network.add_node(demand: Fraction(3))
    add_line(edit network, destination, customer, limits, 4, yields.draw(edit rng))
  }

  network
}

fn made_up(shape: Shape, limits: Limits) -> Network {
  var network = Network()
  depot = network.add_node(Fraction(match shape {
    :suppliers => 0
    :own_supplies => 5000
    :two_ways | :selling_back => 20_000
  }))

  for number in 0..if shape == :suppliers { customer_count } else { 0 } {
    supplier = network.add_node(Fraction(2))
    add_line(edit network, supplier, depot, limits, 20, distinct(number))
  }

  for number in 0..customer_count {
    supply = Fraction(if shape == :own_supplies { number % 5 } else { 0 })
    customer = network.add_node(supply, demand: Fraction(3))
    if shape == :two_ways {
      _ = network.add_edge(depot, customer, Fraction(1), Fraction(1))
    }

    add_line(edit network, depot, customer, limits, 20, distinct(number))
    match shape {
      :own_supplies => add_line(edit network, customer, depot, limits, 20, distinct(number))
      :selling_back => _ = network.add_edge(customer, depot, Fraction(1), Fraction(11, 10))
      :suppliers | :two_ways => {}
    }
  }

  network
}

// Each customer has a line from the depot, and one more edge as in one of the shapes. A depot may
// mix the shapes, have least amounts, or stand apart from the destination.
fn drawn(widths: Widths, seed: u64, limits: Limits) -> Network {
  var rng = random.new(seed), network = Network()
  if rng.below(2) == 0 { _ = network.add_node() }
  depot = network.add_node(Fraction(rng.below(3 * customer_count)))
  shapes = List.filled_by(rng.between(1, 4), _ => Shape.all[rng.below(Shape.all.size)])
  (most_supply, most_least) = (3 * rng.below(2), rng.below(2))

  for _ in 0..customer_count {
    customer = network.add_node(Fraction(rng.between(0, most_supply)), Fraction(rng.between(1, 5)))
    if widths == :tight {
      capacity = Fraction(rng.between(1, 4000), 1000)
      _ = network.add_edge(depot, customer, capacity, distinct(rng.below(10_000)))
    } else {
      add_line(edit network, depot, customer, limits, 20, distinct(rng.below(10_000)))
    }

    (narrow, loss) = (Fraction(rng.between(1, 2)), distinct(rng.below(10_000)))
    least = Fraction(rng.between(0, most_least))
    match shapes[rng.below(shapes.size)] {
      :suppliers => {
        supplier = network.add_node(narrow)
        add_line(edit network, supplier, depot, limits, 20, loss)
      }
      :own_supplies => add_line(edit network, customer, depot, limits, 20, loss)
      :two_ways => _ = network.add_edge(depot, customer, narrow, loss, least)
      :selling_back => _ = network.add_edge(customer, depot, narrow, Fraction(1).div(loss), least)
    }
  }

  network
}
