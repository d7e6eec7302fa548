# Notes

## Open questions about the spec
- **May a gaining loop run with no supply to start it?** Here it may. A flow is a steady state, so
  what a node "has" is its supply plus all that reaches it, including what comes back round a loop.
- **Which end of an edge does its capacity limit?** Here, what enters it.
- **What has "arrived" if the destination has a supply, or edges that leave it?** Here, what it ends
  up with: its own supply, plus what reaches it, minus what it sends.
- **Is "an extra unit" a whole unit?** Here a node's value is a rate: how much more could arrive, per
  unit, from a little more supply there. A whole unit may bring less, if an edge fills up first.

## Rules that must always hold
1. What leaves an edge is exactly what entered it times its multiplier. Nothing is rounded.
2. No node sends more than it has.
3. No edge takes in more than its capacity, or less than nothing, even around a gaining loop.
4. A result is called best only when its node values prove that no other flow delivers more.
5. A node's value is what an extra unit there is really worth, no more and no less.
6. Every network that was accepted gets an answer.
