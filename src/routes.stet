// The route with the best yield from each node to any of some targets, kept up to date as arcs
// fill.
//
// No loop of arcs with room may gain, or there would be no best route. Sending along a best route
// never makes such a loop, and never improves any node's route.

import ./fraction { Fraction }
import ./residual { ArcId, Residual }

// `yield` is how much of a unit reaches the target, and is 0 if nothing can. Of two routes with the
// same yield, the one with fewer hops wins. Without that, ties could send ever smaller amounts
// back and forth without end.
data Route { yield: Fraction, hops: Size = 0, first_arc: ArcId? = none }

fn Route.beats(self, other: Route) -> Bool {
  order = @yield.compare(other.yield)
  order > 0 or (order == 0 and @hops < other.hops)
}

pub type Routes { best: List<Route> }

pub fn Routes.new(residual: Residual, targets: [Size]) -> Routes {
  var routes = Routes { best: List.filled(residual.node_count(), Route { yield: Fraction(0) }) }
  for target in targets { routes.best[target] = Route { yield: Fraction(1) } }
  routes.spread(residual, targets)
  routes
}

pub fn Routes.yield_from(self, node: Size) -> read Fraction { @best[node].yield }

// A node has no path if it's a target, or can't reach one.
pub fn Routes.has_path(self, node: Size) -> Bool { @best[node].first_arc is not none }

pub fn Routes.path_from(self, residual: Residual, start: Size) -> List<ArcId> {
  var path = List<ArcId>(), node = start
  while @best[node].first_arc is some(arc) {
    path.push(arc)
    node = arc.to
  }

  path
}

// Finds new routes for the nodes in `cut_off`, and for all whose routes led through them.
pub fn Routes.reroute(edit self, residual: Residual, cut_off: [Size]) {
  lost = @forget_routes_through(residual, cut_off)
  for node in lost {
    for arc in residual.arcs_from[node] { _ = @try_arc(residual, arc) }
  }

  @spread(residual, lost)
}

// Returns the nodes that lost their routes.
fn Routes.forget_routes_through(edit self, residual: Residual, nodes: [Size]) -> List<Size> {
  for node in nodes { @best[node] = Route { yield: Fraction(0) } }

  var lost = copy nodes, done = 0
  while done < lost.size {
    for arc in residual.arcs_to[lost[done]] {
      if @best[arc.from].first_arc != arc { continue }
      @best[arc.from] = Route { yield: Fraction(0) }
      lost.push(arc.from)
    }

    done += 1
  }

  lost
}

// Offers these nodes' routes to their neighbors, and so on until none improves (Bellman-Ford).
fn Routes.spread(edit self, residual: Residual, nodes: [Size]) {
  var improved = Set.of(nodes)
  while not improved.is_empty() {
    for node in replace(edit improved, Set()) {
      for arc in residual.arcs_to[node] {
        if @try_arc(residual, arc) { improved.add(arc.from) }
      }
    }
  }
}

// Makes an arc the start of its node's route, and returns true, if that's an improvement.
fn Routes.try_arc(edit self, residual: Residual, arc: ArcId) -> Bool {
  onward = @best[arc.to]
  if onward.yield.is_zero() or not residual.has_room(arc) { return false }

  route = Route { yield: onward.yield.mul(arc.gain), hops: onward.hops + 1, first_arc: arc }
  if not route.beats(@best[arc.from]) { return false }
  @best[arc.from] = route
  true
}
