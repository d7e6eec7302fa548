# Notes

## Open questions about the spec
- **May a gaining loop run with no supply to start it?** Here it may. A flow is a steady state, so
  what a node "has" is its supply plus all that reaches it, including what comes back round a loop.
- **Which end of an edge does its capacity limit?** Here, what enters it.
- **What has "arrived" if the destination has a supply, or edges that leave it?** Here, what it ends
  up with: its own supply, plus what reaches it, minus what it sends.
- **Is "an extra unit" a whole unit?** Here a node's value is a rate: how much more could arrive, per
  unit, from a little more supply there. A whole unit may bring less, if an edge fills up first.
- **Does "the best yield" also choose among gaining loops?** Here it doesn't. Where loops could make
  more than can be delivered, the order of the edges decides which are slowed, so an edge that
  doubles may be full while one beside it that multiplies by 10 is empty. The delivery and the values
  are the same either way. The alternative is a second goal, such as a cost for each edge.
- **Is there a limit on the time?** Here there's none, and no bound is proved. README.md lists the
  networks that are known to be slow. A bound would take a different solver, which scales capacities.
- **Should an id from another network be refused?** Here an id is just a position, so it silently
  means whatever has that position, and a copy of a network shares its ids. Refusing one would take a
  tag on every network and id.

## Rules that must always hold
1. What leaves an edge is exactly what entered it times its multiplier. Nothing is rounded.
2. No node sends more than it has.
3. No edge takes in more than its capacity, or less than nothing, even around a gaining loop.
4. A result is called best only when its node values prove that no other flow delivers more.
5. A node's value is what an extra unit there is really worth, no more and no less.
6. Every network that was accepted gets an answer.
7. No flow is pointless. Nothing enters an edge that loses everything. Apart from the destination, a
   node that has something left over receives nothing, and a loop carries flow only if it gains. So
   no loop makes more than can be used.
8. Two fractions are `==` just when their values are equal.
9. In a network where no loop gains, nothing takes a path while one with a better yield between the
   same nodes has room, even if there's more supply than can get through.

## Other rules that a user would notice
- A listed loop begins with the edge that was added first, and the list is sorted by its loops' edges.
- If several flows are best, the same network always gets the same one, but adding its edges in
  another order may give another. The amount delivered and the values stay the same.
- The destination's value is 1. Another node's may be more, and is 0 if nothing more can get from
  there to the destination.
- Parallel edges, an edge from a node to itself, and a capacity or a multiplier of 0 are all accepted.
- Asking a result about an id that's out of range panics.
