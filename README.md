# gainflow

A Stet package that maximizes what arrives through a network whose edges multiply what passes along
them: power that leaks, material that loses weight, or one currency that turns into another. It runs
the loops that gain, feeds their surplus onward, and sends supplies along the paths with the best
yield. Every number is an exact fraction.

## Using it

Add this folder to your project with `stet add PATH local/gainflow`. Then:

```stet
import local/gainflow { Fraction, Network }

fn main() {
  var network = Network()
  plant = network.add_node(supply: Fraction(100))
  city = network.add_node()
  _ = network.add_edge(plant, city, capacity: Fraction(40), multiplier: Fraction(9, 10))
  old_line = network.add_edge(plant, city, capacity: Fraction(80), multiplier: Fraction(3, 4))

  best = gainflow.maximize(network, city)
  flow = best.flow(old_line)
  Console.print("{best.delivered()} arrives")               // 81 arrives
  Console.print("{flow.entering} in, {flow.leaving} out")   // 60 in, 45 out
  Console.print("one more is worth {best.value(plant)}")    // one more is worth 3/4
}
```

demo/main.stet has a larger grid, and a loop of currency trades.

| Call | What it does |
|-|-|
| `network.add_node(supply)` | Adds a node and returns its id. The supply is 0 if it's left out. |
| `network.add_edge(from, to, capacity, multiplier)` | Adds a one-way edge and returns its id. The capacity limits what *enters* it. |
| `gainflow.maximize(network, destination)` | Returns a `Best`. |
| `best.delivered()` | What the destination ends up with, counting any supply of its own. |
| `best.flow(edge)` | What's `entering` and `leaving` an edge. |
| `best.value(node)` | How much more could be delivered, per unit, from a little more supply there. |
| `best.balance(node)` | What a node ends up with, such as supply that couldn't get through. |
| `best.flows`, `best.values`, `best.balances` | The same as lists, in the order that things were added. |
| `gainflow.gaining_loops(best)` | Loops that make a surplus, each with its `edges` and its `gain`. Any that runs and isn't listed shares an edge with one that is. |

The first three fail with an `InputError` if a number is negative or a node isn't in the network.

Write a number as `Fraction(80)`, `Fraction(9, 10)` or `Fraction.read("0.97")`. `read` also takes
`"3/4"`, and returns none for text that isn't a number. Fractions have `add`, `sub`, `mul`, `div`,
`compare`, `==` and `to_float`. A denominator or a divisor of 0 panics, except in `read`.

## What's proved

- What leaves an edge is exactly what entered it times its multiplier.
- No node sends more than its supply plus what reaches it, and the balances are what's left.
- What enters each edge is between 0 and its capacity, on a loop or not.
- No flow that keeps those rules delivers more than a `Best` does. The proof goes by its node values.
- Extra supply at a node never brings more than that node's value for each unit.
- A `Best` is for the network and the destination that were given. Input is refused just when a
  number is negative or a node is unknown, and a refusal changes nothing.
- Fractions add, subtract, multiply and compare exactly, given the claims of Stet's `big`.

The first five hold because the solver's answer is **checked on every call**. What's proved is that
any answer which passes the check has those properties, and that there's no other way to make a
`Best`. If the solver were ever wrong, `maximize` would panic.

## What's only checked or tested

- That a little extra supply really *earns* a node's whole value is checked on every call too, but
  that part of the check is only tested.
- That the solver always ends, with an answer that passes, is only tested. Deliveries and values are
  compared with a separate simplex solver on thousands of small networks, and larger ones have to
  pass the check.
- So are the list of loops, the absence of pointless flow (see NOTES.md), looking up one edge or node
  of a result, and dividing, reducing, reading and printing fractions.

## Speed

There's no limit on a network's size, or on the length of its numbers. These times are for the
networks that bench/main.stet makes up, on one core.

| Network | 4,000 edges | 20,000 edges |
|-|-:|-:|
| `power`: a grid with losses | 0.04 s | 1.3 s |
| `tangle`: random gains and losses | 0.2 s | 2.2 s |
| `factory`: conversions, with no loops | 0.3 s | 9 s |
| `market`: conversions whose loops nearly break even | 1 s | 25 s |

    stet build bench/main.stet -o tmp/bench && tmp/bench power 1000

## Where things are

| In src/ | |
|-|-|
| fraction, network | The input |
| solver, residual, routes, score | Finding a best flow |
| upstream, trim, loops | Taking back pointless flow, and listing loops |
| best | The result, its claims and the check |
| rules, rational, algebra | The rules and the numbers that claims speak of |

proved.stet shows why a flow that passes the check is best.
