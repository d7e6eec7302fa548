// What several of the benchmarks share.

import gainflow { Fraction, Network, NodeId, Shortfall }

pub const destination = NodeId(0)

// Whether the edges from `add_line` have their capacities.
pub type Limits = limited | no_limit

pub fn add_line(
  edit network: Network,
  from: NodeId,
  to: NodeId,
  limits: Limits,
  capacity: Int,
  gain: Fraction,
) {
  _ = match limits {
    :limited => network.add_edge(from, to, Fraction(capacity), gain)
    :no_limit => network.add_unlimited_edge(from, to, gain)
  }
}

// A different multiplier from 0.9 to 1 for each number below 10,000.
pub fn distinct(number: Int) -> Fraction { Fraction(90_000 + 7919 * number % 10_000, 100_000) }

// Prints a network's answer, and how long it took to find.
pub fn report(name: Str, network: Network, places: u8 = 6) {
  start = Clock.monotonic()
  answer = answer_for(network, places)
  took = Clock.monotonic() - start

  Console.print("{name}: {network.edges.size} edges, {answer}")
  Console.print("took {took.ms()} ms")
}

fn answer_for(network: Network, places: u8) -> Text {
  best = gainflow.maximize(network, destination) catch Shortfall(found) {
    return "{rounded(found.share, places)} kept"
  }

  "{rounded(best.delivered(), places)} delivered"
}

fn rounded(number: Fraction, places: u8) -> Text {
  (number.to_float() else panic("the amounts are small")).to_fixed(places)
}
