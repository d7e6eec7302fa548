# gainflow

A Stet package that maximizes what arrives through a network whose edges multiply what passes along
them: power that leaks, material that loses weight, or one currency that turns into another. It runs
the loops that gain, feeds their surplus onward, and sends supplies along the paths with the best
yield. Every number is an exact fraction.

## Using it

Add this folder to your project with `stet add PATH local/gainflow`. Then:

```stet
import local/gainflow { Fraction, Network }

fn main() {
  var network = Network()
  plant = network.add_node(supply: Fraction(100))
  city = network.add_node()
  _ = network.add_edge(plant, city, capacity: Fraction(40), multiplier: Fraction(9, 10))
  old_line = network.add_edge(plant, city, capacity: Fraction(80), multiplier: Fraction(3, 4))

  best = gainflow.maximize(network, city)
  flow = best.flow(old_line)
  Console.print("{best.delivered()} arrives")               // 81 arrives
  Console.print("{flow.entering} in, {flow.leaving} out")   // 60 in, 45 out
  Console.print("one more is worth {best.value(plant)}")    // one more is worth 3/4
}
```

demo/main.stet has a larger grid, and a loop of currency trades.

| Call | What it does |
|-|-|
| `network.add_node(supply)` | Adds a node and returns its id. The supply is 0 if it's left out. |
| `network.add_edge(from, to, capacity, multiplier)` | Adds a one-way edge and returns its id. The capacity limits what *enters* it. |
| `gainflow.maximize(network, destination)` | Returns a `Best`. |
| `best.delivered()` | What the destination ends up with, counting any supply of its own. |
| `best.flow(edge)` | What's `entering` and `leaving` an edge. |
| `best.value(node)` | How much more could be delivered, per unit, from a little more supply there. |
| `best.balance(node)` | What a node ends up with, such as supply that couldn't get through. |
| `best.flows`, `best.values`, `best.balances` | The same as lists, in the order that things were added. |
| `gainflow.gaining_loops(best)` | Loops that make a surplus, each with its `edges` and its `gain`. Any that runs and isn't listed shares an edge with one that is. |

The first three fail with an `InputError` if a number is negative or a node isn't in the network.

Write a number as `Fraction(80)`, `Fraction(9, 10)` or `Fraction.read("0.97")`. `read` also takes
`"3/4"`, and returns none for text that isn't a number. Fractions have `add`, `sub`, `mul`, `div`,
`compare`, `==` and `to_float`. A denominator or a divisor of 0 panics, except in `read`.

## What's proved

**Of every result:**
- What leaves an edge is exactly what entered it times its multiplier.
- No node sends more than its supply plus what reaches it, and the balances are what's left.
- What enters each edge is between 0 and its capacity, on a loop or not.
- No flow that keeps those rules delivers more than a `Best` does. The proof goes by its node values.
- A node's value is exact. Extra supply there never brings more than the value for each unit, and up
  to some amount that's more than 0, adding it and solving again brings just that much.
- No flow is pointless. Nothing enters an edge that loses everything, or one to a node that has
  something left over, other than the destination. Every loop that carries flow gains.
- Each listed loop carries flow, passes no node twice, and has the gain that it states, which is more
  than 1. Every loop that carries flow shares an edge with a listed one.

These hold because the answer is **checked on every call**. What's proved is that any answer which
passes the checks has those properties, and that `maximize` and `gaining_loops` return no other. If
the solver were ever wrong, they would panic.

**Of the code itself:**
- A `Best` is for the network and the destination that were given. Input is refused just when a
  number is negative or a node is unknown, and a refusal changes nothing.
- An unknown destination or end of an edge is refused as `unknown_node`, and that refusal always
  holds a node that was given and is unknown.
- `flow`, `value`, `balance` and `delivered` return the result's own entry for the edge or node that
  was asked about, so all of the above holds of them.
- Fractions add, subtract, multiply, divide and compare exactly. They're always in lowest terms, so
  two are `==` just when their values are equal. This relies on the claims of Stet's `big`, and on
  checks of the steps that reduce a fraction, which run on every call.

Each proof is about the calls that return. None says that a call ends, or that it doesn't panic.

## What's only checked or tested

- **That every accepted network gets an answer** is only tested: that the solver and the search for
  loops end, with answers that pass the checks.
  - Deliveries are compared with a separate simplex solver on thousands of networks of up to 12
    nodes, and values on up to 7. Those include fractional amounts and near ties.
  - Pointless flow and the list of loops are compared with a search of every path, on up to 25 nodes.
  - Near ties in five layouts have to get answers on up to 120 nodes, and test/large.sh adds one of
    600 nodes, and ordinary networks of 20,000 edges.
  - Long lines and rings, nested networks in which the best path keeps changing, markets with over a
    thousand loops, and nodes with thousands of edges have to get answers within a time limit.
    test/hubs.sh gives a built program 3 s for a hub of 20,000 edges, and 12 s for one of 80,000.
- **That flow takes the paths with the best yield**, even when there's more supply than can get
  through, is only tested, on up to 9 nodes and on hubs of about 150 edges. It's only promised for
  networks in which no loop gains.
- Which `InputError` a negative number gets is only tested, and so is the text of each refusal.
- That the same network gets the same flow, and that the order of its edges doesn't change the
  delivery or the values, is only tested.
- That the list of loops is sorted, with no loop twice, is checked on every call but not proved.
- That arithmetic on fractions always returns is only tested, on numbers of up to thousands of
  digits. So are reading and printing them, and `to_float`.

## Speed

There's no limit on a network's size, or on the length of its numbers. These times are for the
networks that bench/main.stet and bench/hubs.stet make up, on one core.

| Network | 4,000 edges | 20,000 edges |
|-|-:|-:|
| `power`: a grid with losses | 0.1 s | 1.7 s |
| `tangle`: random gains and losses | 0.4 s | 4 s |
| `factory`: conversions, with no loops | 0.2 s | 5 s |
| `market`: conversions whose loops nearly break even | 1 s | 19 s |
| `ties`: the same, but within 3 parts in 10^15 | 50 s | not measured |
| `supplies`: many behind one narrow line | 0.05 s | 0.3 s |
| `feeders`: the same, in groups of 200 | 0.05 s | 0.3 s |
| `customers`: many served by one supply | 0.03 s | 0.2 s |
| `side_by_side`: many edges between two nodes | 0.02 s | 0.2 s |

Yields that differ by less than about a part in 10^8 have to be compared as exact fractions, which is
why `ties` is so slow. No bound on the time is promised in general, and in these shapes it also grows
faster than the size:
- **A very long path,** whose yields have thousands of digits. A line of 8,000 edges takes 8 s.
- **Tens of thousands of different multipliers at one node,** whose exact total has as many digits.
  10,000 customers that all differ take 0.8 s, and 40,000 take 8 s.
- **A hub at the end of a line of over 128 edges.** With 10,000 customers it takes 2 to 4 s if they
  have a hundred different yields, and 7 to 16 s if they all differ.
- **Many hubs in a row.** Twenty stretches, each of 1,000 edges side by side, take 2 to 4 s.

To time one:

    stet build bench/main.stet -o tmp/bench && tmp/bench power 1000
    stet build bench/hubs.stet -o tmp/hubs && tmp/hubs customers mixed 10000

## Where things are

| In src/ | |
|-|-|
| fraction, lehmer, network | The input, and reducing fractions |
| solver, residual, routes, score | Finding a best flow, and returning what can't get through |
| hubs, outward | Filling many of one node's edges at a time |
| upstream, trim, loops | Taking back pointless flow, and listing loops |
| best | The result, its claims and the check that it's best |
| waste, listing | The checks for pointless flow, and of the list of loops |
| exits, ranks | Finding evidence for the checks |
| rules, rational, algebra, divisors | The rules and the numbers that claims speak of |
| earning, ledger | Why a little extra supply earns a node's value |

proved.stet shows why a flow that passes the check is best, and why its values are exact.
