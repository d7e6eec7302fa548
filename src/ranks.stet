// Evidence that some edges make no loop. Nothing here is trusted, since the checks compare the
// ranks along each edge.

import graph
import ./network { Network }

// Gives each node a rank, so that the chosen edges all lead to a lower one, unless they make a
// loop.
pub fn falling_along(network: Network, is_chosen: [Bool]) -> List<Int> {
  claim result.size == network.supplies.size

  var successors = List.filled(network.supplies.size, List<Int>())
  for at, edge in network.edges {
    if is_chosen[at] { successors[Int(edge.from)].push(Int(edge.to)) }
  }

  nodes = List.filled_by(successors.size, node => Int(node))
  var ranks = List.filled(network.supplies.size, 0)
  for rank, node in graph.Graph.of_lists(successors).postorder(nodes) { ranks[Int(node)] = rank }
  ranks
}
