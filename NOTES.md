# Notes

## Rules that must always hold
1. What leaves an edge is exactly what entered it times its multiplier. Nothing is rounded.
2. No node sends more than it has.
3. No edge takes in more than its capacity, if it has one, or less than nothing, even around a
   gaining loop.
4. A result keeps every demand and least amount. It's called best only when its node values prove
   that no other flow which keeps them delivers more.
5. A node's value is what an extra unit there is really worth, no more and no less. That includes
   freeing what was being sent to meet a demand.
6. Every network that was accepted gets an answer: a best flow, or else a shortfall.
7. No flow is pointless, counting only what an edge carries above its least amount and what a node
   has above its demand. Nothing enters an edge that loses everything. Apart from the destination, a
   node that has something left over receives nothing, and a loop carries flow only if it gains. So
   no loop makes more than can be used, unless least amounts force it to.
8. Two fractions are `==` just when their values are equal.
9. In a network where no loop gains, nothing takes a path while one with a better yield between the
   same nodes has room, even if there's more supply than can get through. This too only counts what
   an edge carries above its least amount.
10. A refusal for an unknown node names the node that's unknown.
11. A shortfall is reported only when its weights prove that no flow keeps every commitment, or any
    greater share of them. Its share can be kept, and is exact, at least 0 and below 1.
12. An edge with no limit is never full, and never holds back a result or a share, however large or
    small the network's numbers are.
13. A network is refused for endless gain only if its commitments can be kept, and any flow that
    keeps them can be beaten.
14. An edge has no limit only if its caller asked for that by name.
15. In a built program, a depot with 10,000 customers gets its exact answer in 3 s at most, whether
    or not their demands can be met.
16. Where just one loop gains, and its edges have no limit, nothing that has left that loop takes a
    path while a path with no limit between the same nodes has a better yield. Neither path uses any
    of the loop's edges, and only what an edge carries above its least amount counts.

## Other rules that a user would notice
- A gaining loop needs no supply to start it. A flow is a steady state, so what a node has is its
  supply plus all that reaches it, including what comes back round a loop.
- A capacity limits what enters an edge.
- A gaining loop with no limit may be added. If it can't reach the destination, or only by way
  of an edge with a capacity, there's an answer as usual. Each node that it reaches by edges with
  no limit then has a value of 0, or in a shortfall a weight of 0.
- A shortfall comes before a refusal for endless gain, so solving again at its share may be refused.
  If several loops could be named in that refusal, it may be any of them, beginning with the edge
  that was added first.
- A demand is the least that a node must end up with, and isn't taken off its balance. A least amount
  must enter its edge, even if that loses everything. Gaining loops may feed both.
- What's delivered is the destination's own supply, plus what reaches it, minus what it sends. So it
  includes the destination's demand.
- A shortfall doesn't depend on which node is the destination, but an unknown one is refused first.
  Where several sets of weights prove the share, it may have any of them, at any scale.
- A node's value is a rate: how much more could arrive, per unit, from a little more supply there. A
  whole unit may bring less, if an edge fills up first.
- "The best yield" doesn't choose among gaining loops that could make more than can be delivered. An
  edge that doubles may be full while one beside it that multiplies by 10 is empty.
- No bound on the time is promised in general. Near ties and very long paths may be slow, and
  README.md lists what is.
- Many supplies behind a narrow line, with or without feeders, one supply with many customers, and
  many edges side by side each take 3 s at most for 20,000 edges in a built program. Their time grows
  about in step with their size, whatever order their edges were added in.
- In a built program, a lossy grid of 20,000 edges with demands at a seventh of its nodes takes 10 s
  at most, or 30 s for a shortfall.
- Those times and the depot's also hold where edges have no limit. They don't cover commitments with
  thousands of digits.
- Stock that spoils over 4,000 periods, and is sold in each at one of ten prices, takes 15 s at most
  in a built program.
- An id is a position. So a copy of a network shares its ids, and one from another network isn't
  refused if it's in range.
- If both ends of an edge are unknown, the refusal names the one that it starts from.
- If a call has several bad numbers, the refusal is for the first of them among its parameters.
- A loop is only listed if each of its edges carries more than its least amount.
- A listed loop begins with the edge that was added first, and the list is sorted by its loops' edges.
- If several flows are best, the same network always gets the same one, but adding its edges in
  another order may give another. The amount delivered and the values stay the same.
- The destination's value is 1. Another node's may be more, and is 0 if nothing more can get from
  there to the destination.
- Parallel edges, an edge from a node to itself, and a capacity or a multiplier of 0 are all accepted.
- Asking a result about an id that's out of range panics.
