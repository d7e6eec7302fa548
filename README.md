# gainflow

This Stet package finds the most that can reach a destination through a network whose edges multiply
what passes along them. Use it for power that leaks, material that loses weight, or one currency
that turns into another. It tells you what to send along each edge, and what a little more supply
would be worth at each node. Every number is an exact fraction.

## Finding the best flow

Add this folder to your project with `stet add PATH local/gainflow`. Then put this in src/main.stet,
and run it with `stet run`. A plant supplies a city by two lines, which lose a tenth and a quarter.

```stet
import local/gainflow { Fraction, Network }

fn main() {
  var network = Network()
  plant = network.add_node(supply: Fraction(100))
  city = network.add_node()
  _ = network.add_edge(plant, city, capacity: Fraction(40), multiplier: Fraction(9, 10))
  old_line = network.add_edge(plant, city, capacity: Fraction(80), multiplier: Fraction(3, 4))

  best = gainflow.maximize(network, city)
  flow = best.flow(old_line)
  Console.print("{best.delivered()} arrives")               // 81 arrives
  Console.print("{flow.entering} in, {flow.leaving} out")   // 60 in, 45 out
  Console.print("one more is worth {best.value(plant)}")    // one more is worth 3/4
}
```

A loop *gains* if the product of its multipliers is more than 1, and its surplus is sent onward too.
In this folder, `stet run demo/main.stet` shows such a loop of currency trades, and a larger grid.

## Writing numbers

Write a number as `Fraction(80)`, `Fraction(9, 10)` or `Fraction.read("0.97")`. `read` also takes
`"3/4"`. It returns none for any other kind of text, such as `"1,000"` or `"50%"`, and a program
that passes on its result without dealing with a none doesn't build. Fractions have `add`, `sub`,
`mul`, `div`, `compare`, `==` and `to_float`. A denominator or a divisor of 0 panics, except in
`read`.

**Take care with cross rates that were worked out as floats.** Their rounding errors make loops
that very nearly break even, and such near ties are slow to settle. With every pair traded and no
spread, 140 currencies took 63 s with rates of 17 digits, and 11 s with 6.

## Meeting commitments

A node may have a *demand* that it must end up with, and an edge a *least amount* that must enter
it. These *commitments* are kept first. To meet a demand the cheapest way, make cash the
destination. Each node's value is then its price.

```stet
import local/gainflow { Fraction, Network }

fn main() {
  var market = Network()
  cash = market.add_node(supply: Fraction(10_000))
  (water, gas) = (market.add_node(), market.add_node())
  city = market.add_node(demand: Fraction(92))
  buy_water = market.add_edge(cash, water, capacity: Fraction(600), multiplier: Fraction(1, 10))
  buy_gas = market.add_unlimited_edge(cash, gas, multiplier: Fraction(1, 50))
  _ = market.add_unlimited_edge(water, city, multiplier: Fraction(9, 10))
  _ = market.add_unlimited_edge(gas, city, multiplier: Fraction(19, 20))

  best = gainflow.maximize(market, cash)
  Console.print("{best.delivered()} is left")                // 7400 is left
  Console.print("{best.flow(buy_water).entering} on water")  // 600 on water
  Console.print("{best.flow(buy_gas).entering} on gas")      // 2000 on gas
  Console.print("the city pays {best.value(city)}")          // the city pays 1000/19
}
```

If the commitments can't all be kept, `maximize` fails with a `Shortfall`. Its `share` is the
greatest fraction by which all of them could be multiplied, and then be kept. To get a flow,
multiply them by that share and solve again. In a large network the share can have thousands of
digits, which makes that slow, so round it down first, as here. Going by way of `to_float` may round
it up.

```stet
import big { Integer }
import local/gainflow { Best, Fraction, Network, Shortfall }

// Keeps six decimal places.
fn rounded_down(share: Fraction) -> Fraction {
  million = Integer.from_int(1_000_000)
  millionths = share.numerator.mul(million).div_rem_floor(share.denominator)
    else panic("a denominator is never 0")
  Fraction.from_big(millionths.quotient, million)
}

fn supply_town(share: Fraction) -> Best {
  var network = Network()
  plant = network.add_node(supply: Fraction(100))
  town = network.add_node(demand: Fraction(108).mul(share))
  _ = network.add_unlimited_edge(plant, town, multiplier: Fraction(9, 10))
  gainflow.maximize(network, town)
}

fn main() {
  best = supply_town(Fraction(1)) catch Shortfall(short) {
    share = rounded_down(short.share)
    Console.print("{short}")         // only 5/6 of the commitments can be kept
    Console.print("trying {share}")  // trying 833333/1000000
    supply_town(share)
  }

  Console.print("{best.delivered()} arrives")  // 90 arrives
}
```

A shortfall also has a *weight* for each node, which shows what holds the share back. More supply
at a node whose weight is 0 wouldn't raise the share, **but that node may be short too.** Say that
two nodes have no edges, and one has 1 of the 2 that it needs, and the other 3 of 5. The share is
1/2, and the second node's weight is 0. Once the first has enough, the share is still only 3/5.

## The calls

| Call | What it does |
|-|-|
| `network.add_node(supply, demand)` | Adds a node and returns its id. Each amount is 0 if it's left out. |
| `network.add_edge(from, to, capacity, multiplier, least)` | Adds a one-way edge and returns its id. The capacity and the least amount limit what *enters* it. The least amount is 0 if it's left out. |
| `network.add_unlimited_edge(from, to, multiplier, least)` | Does the same, for an edge that has no limit. |
| `network.edges[edge]` | Gives the edge as it was added. Its `capacity` is none if it has no limit. |
| `gainflow.maximize(network, destination)` | Returns a `Best`, or fails with a `Shortfall`. |
| `best.delivered()` | Gives what the destination ends up with, counting any supply or demand of its own. |
| `best.flow(edge)` | Gives what's `entering` and `leaving` an edge. |
| `best.value(node)` | Gives how much more could be delivered, per unit, from a little more supply there. A whole unit may bring less, if an edge fills up first. |
| `best.balance(node)` | Gives what a node ends up with: its supply, plus what reaches it, minus what it sends. That includes its demand. |
| `best.flows`, `best.values`, `best.balances` | Give the same as lists, in the order that things were added. |
| `gainflow.gaining_loops(best)` | Lists loops that make a surplus, each with its `edges` and its `gain`. A loop is only listed if all its edges carry more than their least amounts. |
| `short.share`, `short.weight(node)`, `short.weights` | Give a shortfall's share and weights. |

The first three calls and `maximize` fail with an `InputError` if a number is negative, a least
amount is more than its capacity, or a node isn't in the network.

A gaining loop whose edges have no limit can make any amount. If edges with no limit also lead from
it to the destination, there's no most to deliver. `maximize` then fails with the `InputError`
`:endless_gain(edges)`, which lists that loop's edges. Give one of them a capacity. A shortfall is
reported first, so this refusal may only come when you solve again at its share.

## Which best flow you get

Several flows may deliver the most. The same network always gets the same one. Adding its edges in
another order may give another, with the same delivery and values. What follows only counts what an
edge carries above its least amount.

- **Where no loop gains,** nothing takes a path while one with a better yield between the same nodes
  has room.
- **Where just one loop gains, and its edges have no limit,** nothing that has left it takes a path
  while a better one between the same nodes has no limit. That compares paths which use none of the
  loop's edges. A supply may stay unused while the loop runs, and a better path may stay empty if it
  has a capacity, or leaves the loop at another node.
- **Where several loops gain,** nothing is promised about the paths. If they could make more than
  can be delivered, an edge that doubles may be full while one beside it that multiplies by 10 is
  empty.

## What's proved

**Of every result:**
- What leaves an edge is exactly what entered it times its multiplier.
- No node sends more than its supply plus what reaches it, and the balances are what's left.
- What enters each edge is at least 0, and at most its capacity if it has one, on a loop or not.
- Every node ends up with at least its demand, and every edge takes in at least its least amount.
- No flow that keeps those rules delivers more than a `Best` does, however much it sends along edges
  with no limit. The proof goes by its node values.
- A node's value is exact. Extra supply there never brings more than the value for each unit. If you
  add a small enough amount and solve again, it brings just that much.
- No flow is pointless. Here and in the next point, only what an edge carries above its least amount
  counts. Nothing enters an edge that loses everything. Apart from the destination, a node that ends
  up with more than its demand receives nothing. Every loop that carries flow gains, though it may
  not be the loop that gains most, or feed the path with the best yield.
- Each listed loop carries flow, passes no node twice, and has the gain that it states, which is
  more than 1. Every loop that carries flow shares an edge with a listed one.

**Of every shortfall:**
- The share is at least 0 and below 1, and some flow keeps that share of every commitment.
- No flow keeps a greater share, so none keeps them all.
- The weights prove the share. None is negative, and the share is exactly what's available divided
  by what's needed, which is above 0.
  - An edge's *margin* is its multiplier times the weight at its end, minus the weight at its start.
    An edge with no limit never has a positive margin.
  - What's *available* is the sum of each supply times its node's weight, and each positive margin
    times its edge's capacity.
  - What's *needed* is the sum of each demand times its node's weight, and the size of each negative
    margin times its edge's least amount.

**Of every refusal for endless gain:**
- The commitments can be kept, but no flow is best. For any flow that keeps them, another keeps them
  too and delivers at least 1 more.
- The network has an edge with no limit.

All three lists hold because the answer is **checked on every call**. What's proved is that any
answer which passes the checks has those properties, and that `maximize` and `gaining_loops` return
no other. If the solver were ever wrong, they would panic.

**Of the code itself:**
- A `Best` is for the network and the destination that were given, and a `Shortfall` for the
  network.
- Apart from endless gain, input is refused just when a number is negative, a least amount is more
  than its capacity or a node is unknown. A refusal changes nothing, and a node or an edge is stored
  as it was given.
- No method but `add_unlimited_edge` gives a network an edge with no limit.
- An unknown destination or end of an edge is refused as `unknown_node`, which names the node that's
  unknown.
- `flow`, `value`, `balance`, `delivered` and `weight` return the answer's own entry for the edge or
  node that was asked about, so all of the above holds of them.
- Fractions add, subtract, multiply, divide and compare exactly. They're always in lowest terms, so
  two are `==` just when their values are equal. This relies on the claims of Stet's `big`, and on
  checks of the steps that reduce a fraction, which run on every call.

Each proof is about the calls that return. None says that a call ends, or that it doesn't panic.

## What's only tested

- **Every accepted network gets an answer** that passes the checks. Thousands of small networks,
  with near ties, commitments and edges with no limit, are compared with a separate simplex solver.
  That covers deliveries on up to 12 nodes, shares on 10, endless gain on 8 and values on 7. Larger
  ones, of up to 80,000 edges, have to pass the checks within a time limit.
- **The promised times hold** in a built program, on dozens of networks. The depots among them have
  multipliers of up to five digits, and six digits were only timed by hand.
- **Flow takes the paths with the best yield.** Where no loop gains, that's tested on small
  networks, and on hubs of about 150 edges. With one gaining loop, it's tested on up to 10 nodes.
- The same network gets the same flow, and the order of its edges changes neither the delivery nor
  the values.
- Solving again at a shortfall's share gives a best flow, or a refusal for endless gain.
- The edges in such a refusal make a gaining loop with no limit, which reaches the destination.
- Each bad number gets the right `InputError`, and each refusal and shortfall has the right text.
- Arithmetic on fractions always returns, on numbers of up to thousands of digits. Reading them,
  printing them and `to_float` are only tested too.
- The examples on this page print what their comments say.

That the list of loops is sorted, with no loop twice, is checked on every call but not proved.

To run the proofs and the tests, use `stet prove` and `stet test --scripts`.

## Speed

There's no limit on a network's size, or on the length of its numbers, and no bound on the time in
general. NOTES.md promises times for a few shapes. One is 3 s for a depot with 10,000 customers,
which holds for multipliers of up to six digits. The `two_ways` depot took 1.6 s with six digits,
and 9 s with 17.

These times were measured on one core.

| Network, in bench/main.stet or bench/hubs.stet | 4,000 edges | 20,000 edges |
|-|-:|-:|
| `power`: a grid with losses | 0.1 s | 1.7 s |
| `tangle`: random gains and losses | 0.4 s | 4 s |
| `factory`: conversions, with no loops | 0.2 s | 5 s |
| `market`: conversions whose loops nearly break even | 1 s | 19 s |
| `ties`: the same, but within 3 parts in 10^15 | 50 s | not measured |
| `supplies`: many behind one narrow line | 0.05 s | 0.3 s |
| `feeders`: the same, in groups of 200 | 0.05 s | 0.3 s |
| `customers`: many served by one supply | 0.03 s | 0.2 s |
| `side_by_side`: many edges between two nodes | 0.02 s | 0.2 s |

| Network, in bench/depots.stet, bench/grids.stet or bench/trees.stet | Demands met | Shortfall |
|-|-:|-:|
| `plain`: a depot with 10,000 customers | 0.1 to 0.3 s | 0.1 to 0.3 s |
| The same, with a supplier or a second edge for each, as in `two_ways` | 0.1 to 0.4 s | 0.4 to 1.7 s |
| `narrow_grid`, `wide_grid`: 20,000 edges, 720 demands | 0.1 to 1 s | 0.3 to 5 s |
| `one_plant`: the same, with one supply | 0.3 to 4.5 s | 0.3 to 1.2 s |
| A binary tree of 10,000 nodes, like a power company's local lines | 2 s | 2 s |

The slower times are where each edge has its own multiplier. The hubs, the depots and the grids take
about as long when their edges have no limit.

These shapes are slow, and their time grows faster than their size:
- **Near ties,** such as `ties` or cross rates from floats. Yields that differ by less than about a
  part in 10^8 have to be compared as exact fractions.
- **A very long path,** whose yields have thousands of digits. A line of 8,000 edges takes 8 s.
- **A long line with an outlet at each node,** such as stock that spoils. The 4,000 periods in
  bench/lines.stet take 2 s at ten different prices. Others of that length took up to 9 s, or 11 s
  for a shortfall.
- **A branching network with many different multipliers,** whose totals get longer toward its root.
  With 20,000 nodes, the tree above takes 13 s, or 9 s for a shortfall. A tree of 10,000 nodes
  that's about a hundred levels deep takes 2 s, or 7 s for a shortfall.
- **Tens of thousands of different multipliers at one node,** whose exact total has as many digits.
  10,000 customers that all differ take 0.8 s, and 40,000 take 8 s.
- **A hub at the end of a line of over 128 edges.** With 10,000 customers it takes 2 to 4 s if they
  have a hundred different yields, and 7 to 16 s if they all differ.
- **Many hubs in a row.** Twenty stretches, each of 1,000 edges side by side, take 2 to 4 s.
- **Commitments with thousands of digits,** as when you solve again at a share without rounding it
  down. For a depot with 10,000 different multipliers that takes over 100 s, and with a hundred
  0.3 s.

To time a network, build its benchmark and run it. Each prints its usage if given no arguments.

    stet build bench/depots.stet -o tmp/depots && tmp/depots two_ways no_limit

## Where things are

| In src/ | |
|-|-|
| fraction, lehmer, total, network | The input, and reducing and adding up fractions |
| solver | The stages of a solve |
| residual, routes, score, rounds | The flow so far, the best routes that are left, and sending along them |
| shares | The search for the greatest share of the commitments |
| amount, stretched | Keeping a share's thousands of digits out of the flow, and out of its check |
| hubs, outward | Filling many of one node's edges at a time |
| lines, trunk | Serving many outlets along a line without carrying the surplus to each |
| schedule | When to try those two ways instead of rounds |
| wells | Finding gaining loops with no limit, and capacities that are enough for them |
| upstream, trim, loops | Taking back pointless flow, and listing loops |
| best | The result, its claims and the check that it's best |
| shortfall | The shortfall, its claims and its check |
| endless | The check that a network has no most to deliver |
| sums | The balances that those three checks work out from a flow |
| waste, listing | The checks for pointless flow, and of the list of loops |
| exits, ranks | Finding evidence for the checks |
| rules, rational, algebra, divisors | The rules and the numbers that claims speak of |
| earning, ledger | Why a little extra supply earns a node's value, and how balances change |

proved.stet shows why a flow that passes the check is best, why its values are exact, why a
shortfall's weights rule out any greater share, and why a network with endless gain has no best
flow.
