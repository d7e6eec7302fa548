# Reviews

## 2027-01-08, at 6745a72

One bug, of speed. No wrong answer and no panic was found.

### What was tried
All of it went through a built caller that isn't committed.
- 100,000 random networks of up to 60 nodes, with hubs, ties, near ties, amounts from 10^-25 to
  10^25, commitments and edges with no limit. A separate program checked each flow with its values,
  each share with its weights, each loop named in a refusal, and the best yield where no loop could
  gain. Each was solved again with its edges shuffled, and at its share if it fell short.
- About 800 large networks, timed: depots, hubs, grids, trees, transport problems, plans over many
  periods and currency markets, with and without capacities and gaining loops.
- Odd text for `Fraction.read`, an empty network, and README.md's examples from another project.

### Bug: a depot's shortfall takes up to 77 s, where 3 s is promised
NOTES.md says that a depot with 10,000 customers takes 3 s at most, whether or not their demands can
be met. It takes far longer when they can't be, the multipliers all differ, and many nodes have a
supply. Every demand is 3, so these aren't commitments with thousands of digits.

Below, i counts from 0 to 9,999, and m(i) is (90,000 + (7,919 i mod 10,000)) / 100,000. The depot is
node 0 and the destination. No edge has a limit. Times are for `maximize` on an idle machine.

1. **Many suppliers.** The depot has no supply. Supplier i has a supply of 2, and an edge to the
   depot with multiplier m(i). After those, customer i has a demand of 3, and an edge from the depot
   with multiplier m(i).
   - The right answer is a shortfall, within 3 s. Its share is 2 Σ m(i) / (3 Σ 1/m(i)), about 0.601104.
   - It gave that share after **68 s**, or 77 s with a capacity of 4 on every edge. With supplies of
     4, which meet the demands, it took 0.24 s.
   - With 2,500 suppliers and as many customers it took 2.2 s, and with 5,000 of each 11 s. With
     1,000 suppliers of 20 each and all 10,000 customers, it took 7 s.
2. **Customers with a little supply of their own.** The depot has a supply of 5,000. Customer i has a
   supply of i mod 5, a demand of 3, an edge from the depot and an edge back, both with multiplier m(i).
   - The right answer is a shortfall, within 3 s.
   - It gave a share of about 0.810854 after **23 s**, or 27 s with a capacity of 4 on every edge.
     With 50,000 at the depot, which meets the demands, it took 0.13 s.

With only a hundred different multipliers, each shortfall took 0.3 s at most.

### For the owner to decide
README.md or NOTES.md allows each of these, but each could hurt a user.
- **A gaining loop with no limit can make a result take a very poor edge.** A has an edge to itself
  with multiplier 101/100, and two edges to a town, with multipliers 1/1000 and then 1. A plant with a
  supply of 100 has an edge to the town with multiplier 1. The town's demand is 10, no edge has a
  limit, and the destination stands apart. The result sends 1,000,000 round the loop and 10,000 along
  the poor edge, and leaves the good edge and the plant unused. With capacities of 10^9, it sends 1,000
  round the loop and 10 along the good edge. Should the best yield apply here too?
- **A mistyped capacity can mean no limit.** `capacity: Fraction.read("1,0")` compiles and is
  accepted, and all of a supply of 100 then goes through. `read` also returns none for "1,000" and
  "1e3". Should "no limit" have a name of its own?
- **Solving again at a shortfall's share may be refused.** The destination has an edge to itself with
  no limit and multiplier 2, and another node has a supply of 1 and a demand of 2. That's a shortfall
  with a share of 1/2, and with the demand halved it's refused for endless gain. The ticket on
  commitments promised a best flow there. This belongs with the open question in NOTES.md.
- **Branching networks with many different multipliers are slow,** and README.md doesn't list them.
  Take a tree of 10,000 nodes with small demands and supplies, a large supply at its root, and edges
  both ways with random five-digit multipliers from 0.9 to 1. A binary one took 11 s, and one 114
  levels deep took 60 s.
- **Near ties arise in ordinary data.** 140 currencies with capacities, no spread, and every cross
  rate written to 17 digits, as a float prints, got no answer in 60 s. With 6 digits it took 21 s.

### What's called proved
Each sentence in that part of README.md was read against its claims, and none says more than they do.
