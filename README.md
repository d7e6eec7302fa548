# gainflow

A Stet package that maximizes what arrives through a network whose edges multiply what passes along
them: power that leaks, material that loses weight, or one currency that turns into another. It runs
the loops that gain, feeds their surplus onward, and sends supplies along the paths with the best
yield. It first keeps any commitments, or else says what share of them can be kept. Every number is
an exact fraction.

## Using it

Add this folder to your project with `stet add PATH local/gainflow`. Then:

```stet
import local/gainflow { Fraction, Network }

fn main() {
  var network = Network()
  plant = network.add_node(supply: Fraction(100))
  city = network.add_node()
  _ = network.add_edge(plant, city, capacity: Fraction(40), multiplier: Fraction(9, 10))
  old_line = network.add_edge(plant, city, capacity: Fraction(80), multiplier: Fraction(3, 4))

  best = gainflow.maximize(network, city)
  flow = best.flow(old_line)
  Console.print("{best.delivered()} arrives")               // 81 arrives
  Console.print("{flow.entering} in, {flow.leaving} out")   // 60 in, 45 out
  Console.print("one more is worth {best.value(plant)}")    // one more is worth 3/4
}
```

A node may have a demand that it must end up with, and an edge a least amount that must enter it. An
edge from `add_unlimited_edge` has no limit. To meet demand the cheapest way, make cash the
destination. Each node's value is then its price:

```stet
import local/gainflow { Fraction, Network, Shortfall }

fn main() {
  var market = Network()
  cash = market.add_node(supply: Fraction(10_000))
  (water, gas) = (market.add_node(), market.add_node())
  city = market.add_node(demand: Fraction(92))
  buy_water = market.add_edge(cash, water, capacity: Fraction(600), multiplier: Fraction(1, 10))
  buy_gas = market.add_unlimited_edge(cash, gas, multiplier: Fraction(1, 50))
  _ = market.add_unlimited_edge(water, city, multiplier: Fraction(9, 10))
  _ = market.add_unlimited_edge(gas, city, multiplier: Fraction(19, 20))

  best = gainflow.maximize(market, cash) catch Shortfall(short) {
    // With a demand of 300: only 1163/1500 of the commitments can be kept
    Console.print("{short}")
    return
  }

  Console.print("{best.delivered()} is left")                // 7400 is left
  Console.print("{best.flow(buy_water).entering} on water")  // 600 on water
  Console.print("{best.flow(buy_gas).entering} on gas")      // 2000 on gas
  Console.print("water power costs {best.value(water)}")     // water power costs 900/19
  Console.print("gas power costs {best.value(gas)}")         // gas power costs 50
  Console.print("the city pays {best.value(city)}")          // the city pays 1000/19
}
```

demo/main.stet has that, a larger grid, and a loop of currency trades.

| Call | What it does |
|-|-|
| `network.add_node(supply, demand)` | Adds a node and returns its id. Each is 0 if it's left out. |
| `network.add_edge(from, to, capacity, multiplier, least)` | Adds a one-way edge and returns its id. The capacity and the least amount limit what *enters* it. The least amount is 0 if it's left out. |
| `network.add_unlimited_edge(from, to, multiplier, least)` | The same, for an edge that has no limit. It's the only way to get one. |
| `network.edges[edge]` | The edge as it was added. Its `capacity` is none if it has no limit. |
| `gainflow.maximize(network, destination)` | Returns a `Best`, or fails with a `Shortfall` if the commitments can't all be kept. |
| `best.delivered()` | What the destination ends up with, counting any supply or demand of its own. |
| `best.flow(edge)` | What's `entering` and `leaving` an edge. |
| `best.value(node)` | How much more could be delivered, per unit, from a little more supply there. |
| `best.balance(node)` | What a node ends up with, such as its demand, or supply that couldn't get through. |
| `best.flows`, `best.values`, `best.balances` | The same as lists, in the order that things were added. |
| `gainflow.gaining_loops(best)` | Loops that make a surplus above their least amounts, each with its `edges` and its `gain`. Any that runs and isn't listed shares an edge with one that is. |
| `short.share` | The greatest fraction by which all demands and least amounts could be multiplied, and then be kept. |
| `short.weight(node)`, `short.weights` | Where the trouble lies. More supply wouldn't help at a node whose weight is 0. |

`add_node`, `add_edge`, `add_unlimited_edge` and `maximize` fail with an `InputError` if a number is
negative, a least amount is more than its capacity, or a node isn't in the network.

A gaining loop whose edges have no limit can make any amount. If edges with no limit also lead from
it to the destination, there's no most to deliver. Unless there's a shortfall, `maximize` then fails
with the `InputError` `:endless_gain(edges)`, which lists that loop's edges. Give one of them a
capacity.

Where just one loop gains, and its edges have no limit, nothing that has left it takes a path while
one with no limit between the same nodes has a better yield. That compares paths which use none of
the loop's edges, and only counts what an edge carries above its least amount. It has these limits:
- Nothing is promised about the paths where several loops gain.
- A supply may stay unused while the loop runs.
- A better path may stay empty if it has a capacity, or leaves the loop at another node.

The weights prove the share. An edge's margin is its multiplier times the weight at its end, minus
the weight at its start. What's *available* is the sum of each supply times its node's weight, and
each positive margin times its edge's capacity. What's *needed* is the sum of each demand times its
node's weight, and the size of each negative margin times its edge's least amount. The share is
what's available divided by what's needed. An edge with no limit never has a positive margin.

Write a number as `Fraction(80)`, `Fraction(9, 10)` or `Fraction.read("0.97")`. `read` also takes
`"3/4"`, and returns none for text that isn't a number. Fractions have `add`, `sub`, `mul`, `div`,
`compare`, `==` and `to_float`. A denominator or a divisor of 0 panics, except in `read`. A program
that passes on what `read` returned, without dealing with a none, doesn't build.

## What's proved

**Of every result:**
- What leaves an edge is exactly what entered it times its multiplier.
- No node sends more than its supply plus what reaches it, and the balances are what's left.
- What enters each edge is at least 0, and at most its capacity if it has one, on a loop or not.
- Every node ends up with at least its demand, and every edge takes in at least its least amount.
- No flow that keeps those rules delivers more than a `Best` does, however much it sends along edges
  with no limit. The proof goes by its node values.
- A node's value is exact. Extra supply there never brings more than the value for each unit. If you
  add a small enough amount and solve again, it brings just that much. A whole unit may bring less.
- No flow is pointless. Here and in the next point, only what an edge carries above its least amount
  counts. Nothing enters an edge that loses everything. Apart from the destination, a node that ends
  up with more than its demand receives nothing. Every loop that carries flow gains, though it may
  not be the loop that gains most, or feed the path with the best yield.
- Each listed loop carries flow, passes no node twice, and has the gain that it states, which is more
  than 1. Every loop that carries flow shares an edge with a listed one.

**Of every shortfall:**
- The share is at least 0 and below 1, and some flow keeps that share of every commitment.
- No flow keeps a greater share, so none keeps them all.
- The weights prove the share, by the sums given above: it's exactly what's available divided by
  what's needed, which is above 0. No weight is negative, and an edge with no limit never has a
  positive margin.

**Of every refusal for endless gain:**
- The commitments can be kept, but no flow is best. For any flow that keeps them, another keeps them
  too and delivers at least 1 more.
- The network has an edge with no limit.

All three lists hold because the answer is **checked on every call**. What's proved is that any
answer which passes the checks has those properties, and that `maximize` and `gaining_loops` return
no other. If the solver were ever wrong, they would panic.

**Of the code itself:**
- A `Best` is for the network and the destination that were given, and a `Shortfall` for the network.
- Apart from endless gain, input is refused just when a number is negative, a least amount is more
  than its capacity or a node is unknown. A refusal changes nothing, and a node or an edge is stored
  as it was given.
- No method but `add_unlimited_edge` gives a network an edge with no limit.
- An unknown destination or end of an edge is refused as `unknown_node`, which names the node that's
  unknown.
- `flow`, `value`, `balance`, `delivered` and `weight` return the answer's own entry for the edge or
  node that was asked about, so all of the above holds of them.
- Fractions add, subtract, multiply, divide and compare exactly. They're always in lowest terms, so
  two are `==` just when their values are equal. This relies on the claims of Stet's `big`, and on
  checks of the steps that reduce a fraction, which run on every call.

Each proof is about the calls that return. None says that a call ends, or that it doesn't panic.

## What's only checked or tested

- **That every accepted network gets an answer** is only tested: that the solver and the search for
  loops end, with answers that pass the checks.
  - Deliveries are compared with a separate simplex solver on thousands of networks of up to 12
    nodes, and values on up to 7. Those include fractional amounts, near ties, commitments and edges
    with no limit. Shares are compared with it on up to 10 nodes, and refusals for endless gain on
    up to 8.
  - Where there's a shortfall, solving again with the commitments scaled by its share has to give a
    best flow, unless the network is then refused for endless gain.
  - Pointless flow and the list of loops are compared with a search of every path, on up to 25 nodes.
  - Near ties in five layouts have to get answers on up to 120 nodes, and test/large.sh adds one of
    600 nodes, and ordinary networks of 20,000 edges.
  - Long lines and rings, nested networks in which the best path keeps changing, markets with over a
    thousand loops, and nodes with thousands of edges have to get answers within a time limit.
    test/hubs.sh gives a built program 3 s for a hub of 20,000 edges, and 12 s for one of 80,000.
    test/grids.sh gives it 10 s for a grid of 20,000 edges, or 30 s for a shortfall.
    test/depots.sh gives it 3 s for each of 41 depots with 10,000 demands, some with
    suppliers, second edges, gaining loops and least amounts. All three also try edges with no limit.
    test/lines.sh gives it 15 s for each of nine lines with 4,000 outlets.
- **That flow takes the paths with the best yield**, even when there's more supply than can get
  through, is only tested, on up to 9 nodes and on hubs of about 150 edges. That's for networks in
  which no loop gains. The narrower rule for one gaining loop with no limit is only tested too, on up
  to 10 nodes.
- That the edges in a refusal for endless gain make a gaining loop with no limit, which reaches the
  destination, is only tested.
- Which `InputError` a bad number gets is only tested, and so is the text of each refusal and of a
  shortfall.
- That the same network gets the same flow, and that the order of its edges doesn't change the
  delivery or the values, is only tested.
- That the list of loops is sorted, with no loop twice, is checked on every call but not proved.
- That arithmetic on fractions always returns is only tested, on numbers of up to thousands of
  digits. So are reading and printing them, and `to_float`.

## Speed

There's no limit on a network's size, or on the length of its numbers. These times are for the
networks that bench/main.stet and bench/hubs.stet make up, on one core.

| Network | 4,000 edges | 20,000 edges |
|-|-:|-:|
| `power`: a grid with losses | 0.1 s | 1.7 s |
| `tangle`: random gains and losses | 0.4 s | 4 s |
| `factory`: conversions, with no loops | 0.2 s | 5 s |
| `market`: conversions whose loops nearly break even | 1 s | 19 s |
| `ties`: the same, but within 3 parts in 10^15 | 50 s | not measured |
| `supplies`: many behind one narrow line | 0.05 s | 0.3 s |
| `feeders`: the same, in groups of 200 | 0.05 s | 0.3 s |
| `customers`: many served by one supply | 0.03 s | 0.2 s |
| `side_by_side`: many edges between two nodes | 0.02 s | 0.2 s |

These are for bench/depots.stet and bench/grids.stet. The slower times are where each edge has its own multiplier.

| Network | Demands met | Shortfall |
|-|-:|-:|
| `plain`: 10,000 customers | 0.1 to 0.3 s | 0.1 to 0.3 s |
| `narrow_grid`, `wide_grid`: 20,000 edges, 720 demands | 0.1 to 1 s | 0.3 to 5 s |
| `one_plant`: the same, with one supply | 0.3 to 4.5 s | 0.3 to 1.2 s |

The hubs, the depot and the grids take about as long when their edges have no limit. To try that,
add `no_limit` to the arguments of their benchmarks.

These are for bench/depots.stet and bench/trees.stet, whose multipliers nearly all differ.

| Network of 20,000 edges | Demands met | Shortfall |
|-|-:|-:|
| A depot with 10,000 customers, and a supplier or a second edge for each | 0.1 to 0.4 s | 0.4 to 1.7 s |
| A binary tree of 10,000 nodes, like a power company's local lines | 2 s | 2 s |

Yields that differ by less than about a part in 10^8 have to be compared as exact fractions, which is
why `ties` is so slow. No bound on the time is promised in general, and in these shapes it also grows
faster than the size:
- **A very long path,** whose yields have thousands of digits. A line of 8,000 edges takes 8 s.
- **A long line with an outlet at each node,** such as stock that spoils. The 4,000 periods in
  bench/lines.stet take 2 s at ten different prices. Others of that length took up to 9 s, or 11 s
  for a shortfall.
- **A branching network with many different multipliers,** whose totals get longer toward its root.
  The tree above takes 2 s either way. With 20,000 nodes it takes 13 s, or 9 s for a shortfall. A
  tree of 10,000 nodes that's about a hundred levels deep takes 2 s, or 7 s for a shortfall.
- **Tens of thousands of different multipliers at one node,** whose exact total has as many digits.
  10,000 customers that all differ take 0.8 s, and 40,000 take 8 s.
- **A hub at the end of a line of over 128 edges.** With 10,000 customers it takes 2 to 4 s if they
  have a hundred different yields, and 7 to 16 s if they all differ.
- **Many hubs in a row.** Twenty stretches, each of 1,000 edges side by side, take 2 to 4 s.
- **Commitments with thousands of digits.** A share is about as long as the exact total above, so
  solving again at that share is slow where the total is. For a depot with 10,000 different
  multipliers it takes over 100 s, and with a hundred 0.3 s. To avoid that, round the share down.

To time one:

    stet build bench/main.stet -o tmp/bench && tmp/bench power 1000
    stet build bench/hubs.stet -o tmp/hubs && tmp/hubs customers mixed 10000
    stet build bench/grids.stet -o tmp/grids && tmp/grids narrow_grid mixed 30
    stet build bench/depots.stet -o tmp/depots && tmp/depots two_ways no_limit
    stet build bench/lines.stet -o tmp/lines && tmp/lines ten_prices
    stet build bench/trees.stet -o tmp/trees && tmp/trees 1000000 && tmp/trees 5000

## Where things are

| In src/ | |
|-|-|
| fraction, lehmer, total, network | The input, and reducing and adding up fractions |
| solver, residual, routes, score | Finding a best flow or a share, and returning what can't get through |
| amount, stretched | Keeping a share's thousands of digits out of the flow, and out of its check |
| hubs, outward | Filling many of one node's edges at a time |
| lines, trunk | Serving many outlets along a line without carrying the surplus to each |
| wells | Finding gaining loops with no limit, and capacities that are enough for them |
| upstream, trim, loops | Taking back pointless flow, and listing loops |
| best | The result, its claims and the check that it's best |
| shortfall | The shortfall, its claims and its check |
| endless | The check that a network has no most to deliver |
| waste, listing | The checks for pointless flow, and of the list of loops |
| exits, ranks | Finding evidence for the checks |
| rules, rational, algebra, divisors | The rules and the numbers that claims speak of |
| earning, ledger | Why a little extra supply earns a node's value, and how balances change |

proved.stet shows why a flow that passes the check is best, why its values are exact, why a
shortfall's weights rule out any greater share, and why a network with endless gain has no best
flow.
