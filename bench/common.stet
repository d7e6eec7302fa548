// What the benchmarks share.

import gainflow { Fraction, InputError, Network, NodeId, Shortfall }

pub const destination = NodeId(0)

// Whether the edges from `add_line` have their capacities.
pub type Limits = limited | no_limit

// Reads an argument that may be left out, in which case there are limits.
pub fn Limits.from_argument(at: Size) -> Limits? {
  Limits.from_name("{Env.args().get(at) else "limited"}")
}

pub fn add_line(
  edit network: Network,
  from: NodeId,
  to: NodeId,
  limits: Limits,
  capacity: Int,
  gain: Fraction,
) {
  _ = match limits {
    :limited => network.add_edge(from, to, Fraction(capacity), gain)
    :no_limit => network.add_unlimited_edge(from, to, gain)
  }
}

// A different multiplier from 0.9 to 1 for each number below 10,000.
pub fn distinct(number: Int) -> Fraction { Fraction(90_000 + 7919 * number % 10_000, 100_000) }

// Prints what `solve` says of a network, and how long it took.
pub fn timed(name: Str, network: Network, solve: fn() -> Text fails InputError | Shortfall) {
  start = Clock.monotonic()
  answer = solve()
  took = Clock.monotonic() - start

  Console.print("{name}: {network.edges.size} edges, {answer}")
  Console.print("took {took.ms()} ms")
}

// The same for the usual answer, which is what's delivered or the share that's kept.
pub fn report(name: Str, network: Network, places: u8 = 6) {
  timed(name, network, () => answer_for(network, places))
}

fn answer_for(network: Network, places: u8) -> Text {
  best = gainflow.maximize(network, destination) catch Shortfall(found) {
    return "{rounded(found.share, places)} kept"
  }

  "{rounded(best.delivered(), places)} delivered"
}

pub fn rounded(number: Fraction, places: u8) -> Text {
  (number.to_float() else panic("the amounts are small")).to_fixed(places)
}
