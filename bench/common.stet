// What the benchmarks share.

import gainflow { Fraction, InputError, Network, NodeId, Shortfall }
import random

pub const destination = NodeId(0)

// Whether the edges from `add_line` have their capacities.
pub type Limits = limited | no_limit

// Reads an argument that may be left out, in which case there are limits.
pub fn Limits.from_argument(at: Size) -> Limits? {
  Limits.from_name("{Env.args().get(at) else "limited"}")
}

pub fn add_line(
  edit network: Network,
  from: NodeId,
  to: NodeId,
  limits: Limits,
  capacity: Int,
  gain: Fraction,
) {
  _ = match limits {
    :limited => network.add_edge(from, to, Fraction(capacity), gain)
    :no_limit => network.add_unlimited_edge(from, to, gain)
  }
}

// How many different multipliers there are: one, a hundred, or about one for each edge.
pub type Yields = equal | mixed | distinct

// The multipliers rise with the number, and then start over.
pub fn Yields.multiplier(self, number: Int) -> Fraction {
  match self {
    :equal => Fraction(97, 100)
    :mixed => Fraction(900 + number % 100, 1000)
    :distinct => Fraction(90_000 + number % 10_000, 100_000)
  }
}

pub fn Yields.draw(self, edit rng: random.Rng) -> Fraction {
  @multiplier(match self {
    :equal => 0
    :mixed => rng.below(100)
    :distinct => rng.below(10_000)
  })
}

// A different multiplier from 0.9 to 1 for each number below 10,000, in a scattered order.
pub fn distinct(number: Int) -> Fraction { Yields.distinct.multiplier(7919 * number) }

// Prints what `solve` says of a network, and how long it took.
pub fn timed(name: Str, network: Network, solve: fn() -> Text fails InputError | Shortfall) {
  start = Clock.monotonic()
  answer = solve()
  took = Clock.monotonic() - start

  Console.print("{name}: {network.edges.size} edges, {answer}")
  Console.print("took {took.ms()} ms")
}

// The same for the usual answer, which is what's delivered or the share that's kept.
pub fn report(name: Str, network: Network) { timed(name, network, () => answer_for(network)) }

fn answer_for(network: Network) -> Text {
  best = gainflow.maximize(network, destination) catch Shortfall(found) {
    return "{rounded(found.share)} kept"
  }

  "{rounded(best.delivered())} delivered"
}

pub fn rounded(number: Fraction, places: u8 = 6) -> Text {
  (number.to_float() else panic("the amounts are small")).to_fixed(places)
}
