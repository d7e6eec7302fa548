# Reviews

## 2027-01-08, at 6745a72

One bug, of speed. No wrong answer and no panic was found.

### What was tried
All of it went through a built caller that isn't committed.
- 100,000 random networks of up to 60 nodes, with hubs, ties, near ties, amounts from 10^-25 to
  10^25, commitments and edges with no limit. A separate program checked each flow with its values,
  each share with its weights, each loop named in a refusal, and the best yield where no loop could
  gain. Each was solved again with its edges shuffled, and at its share if it fell short.
- About 800 large networks, timed: depots, hubs, grids, trees, transport problems, plans over many
  periods and currency markets, with and without capacities and gaining loops.
- Odd text for `Fraction.read`, an empty network, and README.md's examples from another project.

### Bug: a depot's shortfall takes up to 77 s, where 3 s is promised
NOTES.md says that a depot with 10,000 customers takes 3 s at most, whether or not their demands can
be met. It takes far longer when they can't be, the multipliers all differ, and many nodes have a
supply. Every demand is 3, so these aren't commitments with thousands of digits.

Below, i counts from 0 to 9,999, and m(i) is (90,000 + (7,919 i mod 10,000)) / 100,000. The depot is
node 0 and the destination. No edge has a limit. Times are for `maximize` on an idle machine.

1. **Many suppliers.** The depot has no supply. Supplier i has a supply of 2, and an edge to the
   depot with multiplier m(i). After those, customer i has a demand of 3, and an edge from the depot
   with multiplier m(i).
   - The right answer is a shortfall, within 3 s. Its share is 2 Σ m(i) / (3 Σ 1/m(i)), about 0.601104.
   - It gave that share after **68 s**, or 77 s with a capacity of 4 on every edge. With supplies of
     4, which meet the demands, it took 0.24 s.
   - With 2,500 suppliers and as many customers it took 2.2 s, and with 5,000 of each 11 s. With
     1,000 suppliers of 20 each and all 10,000 customers, it took 7 s.
2. **Customers with a little supply of their own.** The depot has a supply of 5,000. Customer i has a
   supply of i mod 5, a demand of 3, an edge from the depot and an edge back, both with multiplier m(i).
   - The right answer is a shortfall, within 3 s.
   - It gave a share of about 0.810854 after **23 s**, or 27 s with a capacity of 4 on every edge.
     With 50,000 at the depot, which meets the demands, it took 0.13 s.

With only a hundred different multipliers, each shortfall took 0.3 s at most.

### For the owner to decide
README.md or NOTES.md allows each of these, but each could hurt a user.
- **A gaining loop with no limit can make a result take a very poor edge.** A has an edge to itself
  with multiplier 101/100, and two edges to a town, with multipliers 1/1000 and then 1. A plant with a
  supply of 100 has an edge to the town with multiplier 1. The town's demand is 10, no edge has a
  limit, and the destination stands apart. The result sends 1,000,000 round the loop and 10,000 along
  the poor edge, and leaves the good edge and the plant unused. With capacities of 10^9, it sends 1,000
  round the loop and 10 along the good edge. Should the best yield apply here too?
- **A mistyped capacity can mean no limit.** `capacity: Fraction.read("1,0")` compiles and is
  accepted, and all of a supply of 100 then goes through. `read` also returns none for "1,000" and
  "1e3". Should "no limit" have a name of its own?
- **Solving again at a shortfall's share may be refused.** The destination has an edge to itself with
  no limit and multiplier 2, and another node has a supply of 1 and a demand of 2. That's a shortfall
  with a share of 1/2, and with the demand halved it's refused for endless gain. The ticket on
  commitments promised a best flow there. This belongs with the open question in NOTES.md.
- **Branching networks with many different multipliers are slow,** and README.md doesn't list them.
  Take a tree of 10,000 nodes with small demands and supplies, a large supply at its root, and edges
  both ways with random five-digit multipliers from 0.9 to 1. A binary one took 11 s, and one 114
  levels deep took 60 s.
- **Near ties arise in ordinary data.** 140 currencies with capacities, no spread, and every cross
  rate written to 17 digits, as a float prints, got no answer in 60 s. With 6 digits it took 21 s.

### What's called proved
Each sentence in that part of README.md was read against its claims, and none says more than they do.

## 2027-01-08, a second review, at 633a364

One bug, of speed: the depot's promise is broken by two more inputs, which have just one supply. No
wrong answer and no panic was found. The code hasn't changed since the review above, so its bug is
still open too.

### What was tried
This looked where the review above didn't, through built callers that aren't committed.
- 20,000 random networks of hundreds of nodes, in which lines of 120 to 170 edges join hubs, with
  ties, near ties, commitments and edges with no limit. A separate program checked each flow with its
  values and each share with its weights, and the best yield in 3,500 where no loop could gain.
- 2,400 of those that have a capacity on every edge, and seven large networks, against the package at
  5121870, before edges could have no limit. The answers were identical, and the seven took about as
  long.
- 200,000 pairs of fractions against Python's, with numbers at the edges of 64-bit words, worst cases
  for Euclid's algorithm, and `to_float` from the smallest floats to beyond the largest. All agreed.
- A search that kept changing networks of up to 30 nodes to make them slower. After 1.2 million tries
  the slowest took 5 ms.
- About 950 large networks, timed along with `gaining_loops`: hubs and depots with feeders, least
  amounts, gaining loops and multipliers of up to 16 digits, long and narrow grids, lines with an
  outlet at each node, cash plans and a year of hourly storage. Every grid kept its promised time.

### Bug: a depot with one supply takes over 100 s for a shortfall, where 3 s is promised
NOTES.md says that a depot with 10,000 customers takes 3 s at most, whether or not their demands can
be met. The inputs in the review above need many nodes with a supply. These don't, so a cure should be
tried on all four.

Below, i and m(i) are as above. The depot is node 0 and the destination, and has the only supply, of
20,000. Customer i has a demand of 3, and its two edges are added in the order given.

1. **Two ways to each customer.** One edge from the depot has capacity 1 and multiplier 1. Another has
   no limit and multiplier m(i). The network has no loop.
   - The right answer is a shortfall, within 3 s. Its share is (10,000 + Σ 1/m(i)) / (3 Σ 1/m(i)),
     about 0.649706.
   - It gave that share after **102 s**, or 103 s with a capacity of 20 in place of no limit. With a
     supply of 1,000,000, which meets the demands, it took 0.24 s.
   - With 5,000 customers and half the supply it took 18 s.
2. **Customers who can sell back at a gain.** An edge from the depot has no limit and multiplier m(i).
   An edge back has capacity 1 and multiplier 11/10.
   - The right answer is a shortfall, within 3 s. Its share is
     (20,000 + Σ max(0, 11/10 - 1/m(i))) / (3 Σ 1/m(i)), about 0.647580.
   - It gave that share after **103 s**, or 105 s with a capacity of 20 in place of no limit. With a
     supply of 1,000,000 it took 0.4 s, and with multiplier 1 on the edges back 0.7 s.

With only a hundred different multipliers, each shortfall took 0.6 s at most.

### For the owner to decide
README.md or NOTES.md allows each of these, but each could hurt a user.
- **A line with an outlet at each node takes minutes.** Very long paths may be slow, but README.md's
  figure is 8 s for a line of 8,000 edges, and this network of 7,999 edges took **220 s**. It has a
  line of n = 4,000 nodes, joined by edges with no limit and multiplier 9999/10000. The first has a
  supply of 20 n. Node t, counted from 0, has an edge to the destination with capacity 5 and
  multiplier (90 + (7 t mod 10)) / 100. With n = 1,000 it took 9 s, and with 2,000 it took 50 s, or
  0.4 s if the line lost nothing. A stock that spoils a little each day, and is sold at changing
  prices, has this shape. Should it be made faster, or README.md give this time?
- **A weight of 0 doesn't mean that a node can be served.** Take two nodes with no edges, one with a
  supply of 1 and a demand of 2, and one with a supply of 3 and a demand of 5. The share is 1/2, and
  their weights are 1 and 0, though the second is short too. README.md says that the weights show
  "where the trouble lies", and that more supply "wouldn't help" where one is 0. That's true only of
  the share. Should it say that other nodes may be short as well?
