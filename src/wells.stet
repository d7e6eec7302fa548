// A well is a gaining loop whose edges have no limit. It can give any amount to each node that it
// reaches by edges with no limit, and is said to feed those nodes.

import ./fraction { Fraction }
import ./network { EdgeId, Network }
import ./residual { Residual }
import ./routes { Routes }

// The loop is in the order that flow takes it, from the edge that was added first. Each branch
// starts on the loop or at the end of an earlier branch, and leads to one more node that's fed.
pub data Well { cycle: List<EdgeId>, branches: List<EdgeId> }

pub fn Well.nodes_fed(self, network: Network) -> List<Size> {
  (@cycle + @branches).map(edge => Int(network.edges[edge].to))
}

// Returns enough wells to feed every node that any could. No two of them have a node in common.
pub fn find(network: Network) -> List<Well> {
  if network.edges.all(edge => edge.capacity is not none) { return [] }

  var residual = Residual(network)
  residual.open(edge => edge.capacity is none)
  routes = residual.with_arcs_turned(turned => Routes(turned, _ => Fraction(1)))
  wells = routes.loops_with_room.map(found => {
    Well {
      cycle: residual.edges_of_loop(found.cycle),
      branches: found.ways_in.map(arc => EdgeId(residual.arcs[arc].edge)),
    }
  })

  [only] = wells else return wells
  [Well { cycle: only.cycle, branches: best_branches(network, only.cycle) else only.branches }]
}

// Feeds each node by the path with the best yield from the loop's first node, so that each stretch
// of a branch is the best between its ends. There are none if the way leads to another gaining
// loop.
fn best_branches(network: Network, cycle: [EdgeId]) -> List<EdgeId>? {
  var on_loop = Map<Size, Fraction>(), yield = Fraction(1)
  for id in cycle {
    on_loop[Int(network.edges[id].from)] = yield
    yield = yield.mul(network.edges[id].multiplier)
  }

  // A better way onto the loop than by its own edges would make a second loop that gains.
  var residual = Residual(network)
  residual.open(edge => edge.capacity is none and not on_loop.has(Int(edge.to)))
  routes = residual.with_arcs_turned(turned => Routes(turned, node => on_loop.get(node)))
  if not routes.loops_with_room.is_empty() { return none }
  routes.first_arcs_from_farthest().reversed().map(arc => EdgeId(residual.arcs[arc].edge))
}

// The same network, but with capacities that let the wells give each node that they feed more than
// it could use, and that let no other edge bring it more than a least amount. A unit at such a node
// is then worth nothing, so no capacity here holds anything back. An answer for this network is one
// for the given one too, unless the destination is fed.
pub fn capped(network: Network, wells: [Well]) -> Network {
  fed = Set.of(wells.flat_map(well => well.nodes_fed(network)))
  var wanted = network.demands.map(demand => demand.add(Fraction(1)))
  for edge in network.edges {
    // An edge with no limit only leads from a fed node to one that isn't if it loses everything.
    most = if fed.has(Int(edge.to)) { edge.least } else { edge.capacity else edge.least }
    wanted[Int(edge.from)] = wanted[Int(edge.from)].add(most)
  }

  feeding = flow_that_gives(network, wells, wanted)
  var bounded = Network()
  {
    for node, supply in network.supplies { _ = bounded.add_node(supply, network.demands[node]) }
    for at, edge in network.edges {
      limit = if fed.has(Int(edge.to)) {
        // An exact total can have thousands of digits, which would get into all that it feeds.
        edge.least.add(feeding[at].ceil())
      } else {
        edge.capacity
      }

      _ = if limit is some(capacity) {
        bounded.add_edge(edge.from, edge.to, capacity, edge.multiplier, edge.least)
      } else {
        bounded.add_unlimited_edge(edge.from, edge.to, edge.multiplier, edge.least)
      }
    }
  } catch error {
    panic("a network that was accepted is refused: {error}")
  }

  bounded
}

// What has to enter each edge for the wells to leave each node that they feed with what it wants.
pub fn flow_that_gives(
  network: Network,
  wells: [Well],
  take wanted: List<Fraction>,
) -> List<Fraction> {
  var entering = List.filled(network.edges.size, Fraction(0))
  for well in wells {
    for id in reverse well.branches {
      edge = network.edges[id]
      entering[Int(id)] = wanted[Int(edge.to)].div(edge.multiplier)
      wanted[Int(edge.from)] = wanted[Int(edge.from)].add(entering[Int(id)])
    }

    // What sets out round the loop has to cover what's wanted on the way, and its own replacement.
    var covering = Fraction(0), per_unit_back = Fraction(1)
    for id in reverse well.cycle {
      edge = network.edges[id]
      covering = covering.add(wanted[Int(edge.to)]).div(edge.multiplier)
      per_unit_back = per_unit_back.div(edge.multiplier)
    }

    var onward = covering.div(Fraction(1).sub(per_unit_back))
    for id in reverse well.cycle {
      edge = network.edges[id]
      onward = onward.add(wanted[Int(edge.to)]).div(edge.multiplier)
      entering[Int(id)] = onward
    }
  }

  entering
}
