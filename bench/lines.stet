// Times the package on stock that spoils a little in each of 4,000 periods, and is sold in each.

import gainflow { Fraction, Network }
import random
import ./common { Limits, add_line, destination }

const period_count = 4000

fn main() -> u8 {
  [name] = Env.args() else return usage()
  network = if "{name}" == "ten_prices" {
    ten_prices()
  } else {
    drawn(name.to_u64() else return usage())
  }

  common.report("{name}", network)
  0
}

fn usage() -> u8 {
  Log.line("usage: lines ten_prices|SEED")
  2
}

fn ten_prices() -> Network {
  var network = Network()
  _ = network.add_node()
  periods =
    List.filled_by(period_count, at => network.add_node(Fraction(if at == 0 { 80_000 } else { 0 })))
  for at, period in periods {
    if at > 0 {
      _ = network.add_unlimited_edge(periods[at - 1], period, Fraction(9999, 10_000))
    }

    _ = network.add_edge(period, destination, Fraction(5), Fraction(90 + 7 * at % 10, 100))
  }

  network
}

// The prices are drawn. The stock may run out, be topped up, fill its store, or be sold by way of a
// shop.
fn drawn(seed: u64) -> Network {
  var rng = random.new(seed), network = Network()
  _ = network.add_node()
  kept = Fraction(10_000 - rng.between(1, 5), 10_000)
  (limits, has_shops, most_top_up) = (Limits.all[rng.below(2)], rng.below(2) == 0, rng.below(3))

  var period = network.add_node(Fraction(rng.between(5000, 60_000)))
  for _ in 0..period_count {
    next = network.add_node(Fraction(rng.between(0, most_top_up)))
    add_line(edit network, period, next, limits, rng.between(15_000, 60_000), kept)
    period = next

    seller = if has_shops { network.add_node() } else { period }
    if has_shops {
      add_line(edit network, period, seller, limits, 6, Fraction(1))
    }

    price = Fraction(rng.between(800, 1000), 1000)
    _ = network.add_edge(seller, destination, Fraction(rng.between(1, 9)), price)
  }

  network
}
