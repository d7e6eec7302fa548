// Looks for a way to the destination that earns each node's whole value. Nothing here is trusted,
// since the check in best.stet tries each exit that it's given.

import ./fraction { Fraction }
import ./network { Network }

// The edge by which an extra unit leaves a node, and how many edges it crosses in all.
pub data Exit { edge: Size, hops: Size }

// Searches outward from the destination, along edges that neither add nor lose value. A node that
// it doesn't reach gets an exit of no hops, which only the destination may have.
pub fn find(
  network: Network,
  destination: Size,
  entering: [Fraction],
  values: [Fraction],
) -> List<Exit> {
  claim result.size == values.size

  var feeders = List.filled(values.size, List<(Size, Size)>())
  for at, edge in network.edges {
    (from, to) = (Int(edge.from), Int(edge.to))
    if values[from].is_zero() or edge.multiplier.mul(values[to]) != values[from] { continue }
    if not edge.is_filled_by(entering[at]) { feeders[to].push((from, at)) }
    if entering[at].exceeds(edge.least) { feeders[from].push((to, at)) }
  }

  var exits = List.filled(values.size, Exit { edge: 0, hops: 0 })
  var waiting = Deque<Size>()
  waiting.push_back(destination)
  while waiting.pop_front() is some(node) {
    for (feeder, edge) in feeders[node] {
      if feeder == destination or exits[feeder].hops > 0 { continue }
      exits[feeder] = Exit { edge, hops: exits[node].hops + 1 }
      waiting.push_back(feeder)
    }
  }

  exits
}
