# Notes

## Rules that must always hold
1. What leaves an edge is exactly what entered it times its multiplier. Nothing is rounded.
2. No node sends more than it has.
3. No edge takes in more than its capacity, if it has one, or less than nothing, even around a
   gaining loop.
4. A result keeps every demand and least amount. It's called best only when its node values prove
   that no other flow which keeps them delivers more.
5. A node's value is what an extra unit there is really worth, no more and no less. That includes
   freeing what was being sent to meet a demand.
6. Every network that was accepted gets a best flow or a shortfall, or else is refused for endless
   gain. It's refused only if its commitments can be kept, and any flow that keeps them can be
   beaten.
7. A shortfall is reported only when its weights prove that no flow keeps every commitment, or any
   greater share of them. Its share can be kept, and is exact, at least 0 and below 1.
8. No flow is pointless, counting only what an edge carries above its least amount and what a node
   has above its demand. Nothing enters an edge that loses everything. Apart from the destination, a
   node that has something left over receives nothing, and a loop carries flow only if it gains. So
   no loop makes more than can be used, unless least amounts force it to.
9. Flow takes the paths with the best yield, even if there's more supply than can get through. This
   too only counts what an edge carries above its least amount.
   - Where no loop gains, nothing takes a path while a better one between the same nodes has room.
   - Where just one loop gains, and its edges have no limit, nothing that has left that loop takes a
     path while a better one between the same nodes has no limit. Neither path uses any of the
     loop's edges.
10. An edge has no limit only if its caller asked for that by name. It's then never full, and never
    holds back a result or a share, however large or small the network's numbers are.
11. A refusal for an unknown node names the node that's unknown.
12. Two fractions are `==` just when their values are equal.
13. A built program keeps to these times, and no others are promised. They also hold where edges
    have no limit, but don't cover commitments with thousands of digits.
    - A depot with 10,000 customers gets its exact answer in 3 s, whether or not their demands can
      be met. That's for multipliers of up to six digits, since no time can hold for numbers of any
      length.
    - Many supplies behind a narrow line, with or without feeders, one supply with many customers,
      and many edges side by side each take 3 s for 20,000 edges. Their time grows about in step
      with their size, whatever order their edges were added in.
    - A lossy grid of 20,000 edges with demands at a seventh of its nodes takes 10 s, or 30 s for a
      shortfall.
    - Stock that spoils over 4,000 periods, and is sold in each at one of ten prices, takes 15 s.

## Other rules that a user would notice
- A gaining loop needs no supply to start it. A flow is a steady state, so what a node has is its
  supply plus all that reaches it, including what comes back round a loop.
- A gaining loop with no limit gets an answer as usual if it can't reach the destination, or only by
  way of an edge with a capacity. Each node that it reaches by edges with no limit then has a value
  of 0, or in a shortfall a weight of 0.
- If several loops could be named in a refusal for endless gain, it may be any of them.
- A loop that's listed or named begins with the edge that was added first, and a list is sorted by
  its loops' edges.
- A least amount must enter its edge, even if that loses everything. Gaining loops may feed both
  least amounts and demands.
- A shortfall doesn't depend on which node is the destination, but an unknown one is refused first.
  Where several sets of weights prove the share, it may have any of them, at any scale.
- The destination's value is 1. Another node's may be more, and is 0 if nothing more can get from
  there to the destination.
- An id is a position. So a copy of a network shares its ids, and one from another network isn't
  refused if it's in range. Asking a result about an id that's out of range panics.
- If a call has several bad arguments, the refusal is for the first of them among its parameters. So
  if both ends of an edge are unknown, it names the one that the edge starts from.
- Parallel edges, an edge from a node to itself, and a capacity or a multiplier of 0 are all accepted.
