// Three programs that use the package: for a grid that leaks, for trades that gain, and for a
// demand that has to be met.

import gainflow { Best, Fraction, Network, Shortfall }

// Two plants supply a city. The dam can reach it directly, or by a better line through a hub.
fn show_power_grid() {
  var grid = Network()
  dam = grid.add_node(supply: Fraction(100))
  wind = grid.add_node(supply: Fraction(40))
  hub = grid.add_node()
  city = grid.add_node()
  _ = grid.add_edge(dam, hub, capacity: Fraction(100), multiplier: Fraction(96, 100))
  _ = grid.add_edge(wind, hub, capacity: Fraction(50), multiplier: Fraction(90, 100))
  _ = grid.add_edge(hub, city, capacity: Fraction(84), multiplier: Fraction(95, 100))
  _ = grid.add_edge(dam, city, capacity: Fraction(70), multiplier: Fraction(80, 100))

  best = gainflow.maximize(grid, city)
  Console.print("Power: the city gets {best.delivered()} MW")
  print_details(best, ["dam", "wind", "hub", "city"])
}

// Nobody supplies any money, but the three rates multiply to more than 1.
fn show_currency_trades() {
  var market = Network()
  dollars = market.add_node()
  euros = market.add_node()
  pounds = market.add_node()
  _ = market.add_edge(dollars, euros, capacity: Fraction(5000), multiplier: Fraction(90, 100))
  _ = market.add_edge(euros, pounds, capacity: Fraction(900), multiplier: Fraction(80, 100))
  _ = market.add_edge(pounds, dollars, capacity: Fraction(5000), multiplier: Fraction(140, 100))

  best = gainflow.maximize(market, dollars)
  Console.print("Trades: the profit is {best.delivered()} dollars")
  print_details(best, ["dollars", "euros", "pounds"])
}

// Cash buys power for a city. Keeping the most cash means meeting its demand the cheapest way.
fn show_cheapest_supply(demand: Int) {
  var market = Network()
  cash = market.add_node(supply: Fraction(10_000))
  (water, gas) = (market.add_node(), market.add_node())
  city = market.add_node(demand: Fraction(demand))
  _ = market.add_edge(cash, water, capacity: Fraction(600), multiplier: Fraction(1, 10))
  _ = market.add_unlimited_edge(cash, gas, multiplier: Fraction(1, 50))
  _ = market.add_unlimited_edge(water, city, multiplier: Fraction(9, 10))
  _ = market.add_unlimited_edge(gas, city, multiplier: Fraction(19, 20))

  best = gainflow.maximize(market, cash) catch Shortfall(short) {
    Console.print("A demand of {demand}: {short}")
    return
  }

  Console.print("A demand of {demand}: {best.delivered()} in cash is left")
  print_details(best, ["cash", "water", "gas", "city"])
}

// The names are in the order that the nodes were added.
fn print_details(best: Best, names: [Str]) {
  edges = best.network.edges
  for at, flow in best.flows {
    (from, to) = (names[Int(edges[at].from)], names[Int(edges[at].to)])
    Console.print("  {from} -> {to}: {flow.entering} in, {flow.leaving} out")
  }

  for found in gainflow.gaining_loops(best) {
    stops = found.edges.map(edge => names[Int(edges[Int(edge)].from)])
    Console.print("  the loop {stops.join(", ")} multiplies by {found.gain}")
  }

  for at, value in best.values {
    Console.print("  an extra unit at {names[at]} is worth {value}")
  }
}

fn main() {
  show_power_grid()
  show_currency_trades()
  show_cheapest_supply(92)
  show_cheapest_supply(300)
}
