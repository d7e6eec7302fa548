// Times the package on stock that spoils a little in each of 4,000 periods, and is sold in each.

import gainflow { Fraction, Network }
import ./common { destination }

const period_count = 4000

fn main() -> u8 {
  [name] = Env.args() else return usage()
  if "{name}" != "ten_prices" { return usage() }
  common.report("{name}", ten_prices())
  0
}

fn usage() -> u8 {
  Log.line("usage: lines ten_prices")
  2
}

fn ten_prices() -> Network {
  var network = Network()
  _ = network.add_node()
  periods =
    List.filled_by(period_count, at => network.add_node(Fraction(if at == 0 { 80_000 } else { 0 })))
  for at, period in periods {
    if at > 0 {
      _ = network.add_unlimited_edge(periods[at - 1], period, Fraction(9999, 10_000))
    }

    _ = network.add_edge(period, destination, Fraction(5), Fraction(90 + 7 * at % 10, 100))
  }

  network
}
