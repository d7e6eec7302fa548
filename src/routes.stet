// The route with the best yield from each node to any of some targets, kept up to date as arcs
// fill. A route's yield is how much of a unit reaches its end, times what a unit is worth there.
//
// A node that can get to a gaining loop with room has no best route, so it's given none, and the
// loop is reported. Sending along a best route never makes such a loop, and never improves any
// node's route.

import ./amount as amounts { Amount }
import ./fraction { Fraction }
import ./residual { ArcId, Residual }
import ./score as scores

// A route is its first arc, followed by the next node's route. It has no arcs if a unit is best
// left where it is, at a target. The score is a sum, so it's off by at most one for each hop, and
// one for the target's worth.
data Route { first_arc: ArcId?, hops: Size, score: Int }

// A gaining loop, and the first arc from each other node that can get to it, nearest first.
pub data LoopWithRoom { cycle: List<ArcId>, ways_in: List<ArcId> }

pub type Routes {
  // What a unit that ends at each node is worth, if that node is a target.
  worth: List<Fraction?>,
  best: List<Route?>,
  // Exact yields are long, so one is only worked out when it's needed, and kept while its route is.
  yields: List<Fraction?>,
  // Each node's score when the last search ended.
  former_scores: List<Int?>,
  // Whether each node's route has been offered to its neighbors, and so may be part of theirs.
  is_offered: List<Bool>,
  // The first arc that each node had, when it last lost its route along with the next node.
  former_arcs: List<ArcId?>,
  // No two of these have a node in common, and their nodes have been given up on.
  pub readonly loops_with_room: List<LoopWithRoom> = [],
  given_up: Set<Size> = Set(),
}

pub fn Routes.new(residual: Residual, worth_at: fn(Size) -> Fraction?) -> Routes {
  count = residual.node_count()
  var routes = Routes {
    worth: List.filled_by(count, node => worth_at(node)),
    best: List.filled(count, none),
    yields: List.filled(count, none),
    former_scores: List.filled(count, none),
    is_offered: List.filled(count, false),
    former_arcs: List.filled(count, none),
  }

  for node in 0..count { routes.stay_if_target(node) }
  routes.spread(residual, residual.nodes())
  routes.former_scores = routes.best.map(route => route?.score)
  routes
}

// A price for each node, by which no arc with room gains: the most that a unit there could become.
// No gaining loop may have room.
pub fn prices_without_gain(residual: Residual) -> List<Fraction> {
  if residual.arcs.is_empty() { return List.filled(residual.node_count(), Fraction(1)) }

  var routes = Routes(residual, _ => Fraction(1))
  routes.all_yields(residual)
}

pub fn Routes.first_arc(self, node: Size) -> ArcId? { (try @best[node]).first_arc }

pub fn Routes.hops_from(self, node: Size) -> Size? { (try @best[node]).hops }

pub fn Routes.worth_at(self, node: Size) -> Fraction? { @worth[node] }

// The arcs of a node's route, in order.
pub fn Routes.path_from(self, residual: Residual, start: Size) -> List<ArcId> {
  var path = List<ArcId>(), node = start
  while @first_arc(node) is some(arc) {
    path.push(arc)
    node = arc.to
  }

  path
}

// The first arc of each route, ahead of all the arcs that the route goes on by.
pub fn Routes.first_arcs_from_farthest(self) -> List<ArcId> {
  routes = @best.filter_map(route => route)
  routes.sorted_by(route => -route.hops).filter_map(route => route.first_arc)
}

// The exact yield of each node's route, or 0 if it has none.
pub fn Routes.all_yields(edit self, residual: Residual) -> List<Fraction> {
  residual.nodes().map(node => @yield_from(residual, node))
}

pub fn Routes.yield_from(edit self, residual: Residual, start: Size) -> Fraction {
  if @best[start] is none { return Fraction(0) }

  var unknown = List<ArcId>(), node = start
  while @yields[node] is none and @first_arc(node) is some(arc) {
    unknown.push(arc)
    node = arc.to
  }

  var yield = @yields[node] else panic("a route ends at a target, whose yield is known")
  for arc in reverse unknown {
    yield = yield.mul(arc.gain)
    @yields[arc.from] = yield
  }

  yield
}

// Sends an amount along a path, and returns the arcs that it filled. A target whose debt it pays is
// a target no more. That node, and the start of each filled arc, are added to `cut_off`, which the
// next `reroute` has to be given.
pub fn Routes.send(
  edit self,
  edit residual: Residual,
  path: [ArcId],
  amount: Amount,
  edit cut_off: Set<Size>,
) -> List<ArcId> {
  end = path[path.size - 1].to
  was_in_debt = residual.balances[end].is_negative()
  residual.send(path, amount)

  filled = path.filter(arc => not residual.has_room(arc))
  for arc in filled { cut_off.add(arc.from) }
  if was_in_debt and not residual.balances[end].is_negative() {
    @worth[end] = none
    cut_off.add(end)
  }

  filled
}

// Finds new routes for those of `nodes` that are cut off, and for all whose routes led through
// them.
pub fn Routes.reroute(edit self, residual: Residual, nodes: Set<Size>) {
  cut_off = nodes.keys().filter(node => @is_cut_off(residual, node))
  lost = @forget_routes_through(residual, cut_off)
  for node in lost {
    @stay_if_target(node)
    for arc in residual.arcs_from[node] {
      if @better_route(residual, arc) is some(route) { @set_route(node, route) }
    }
  }

  @spread(residual, lost)
  for node in lost { @former_scores[node] = @best[node]?.score }
}

fn Routes.is_cut_off(self, residual: Residual, node: Size) -> Bool {
  if @first_arc(node) is some(arc) { not residual.has_room(arc) } else { @worth[node] is none }
}

// No other node's route may lead through this one, unless it's about to be forgotten.
fn Routes.set_route(edit self, node: Size, route: Route?) {
  @best[node] = route
  @yields[node] = none
  @is_offered[node] = false
}

// Gives a target the route that has no arcs.
fn Routes.stay_if_target(edit self, node: Size) {
  worth = @worth[node] else return
  @best[node] = Route { first_arc: none, hops: 0, score: scores.of(worth) }
  @yields[node] = worth
}

// Returns the nodes that lost their routes.
fn Routes.forget_routes_through(edit self, residual: Residual, nodes: [Size]) -> List<Size> {
  for node in nodes { @set_route(node, none) }

  var lost = copy nodes, done = 0
  while done < lost.size {
    for arc in residual.arcs_to[lost[done]] {
      if @first_arc(arc.from) != arc { continue }
      @set_route(arc.from, none)
      @former_arcs[arc.from] = arc
      lost.push(arc.from)
    }

    done += 1
  }

  lost
}

// A node whose new route has yet to be offered to its neighbors.
data Pending { node: Size, score_lost: Int, hops: Size }

fn is_sooner(a: Pending, b: Pending) -> Bool { (a.score_lost, a.hops) < (b.score_lost, b.hops) }

// Losses smaller than this may be mostly rounding. Ordering nodes by them can make a search visit
// each one thousands of times, so they count as ties, and hops decide.
const score_noise = 1024

fn Routes.pending(self, node: Size) -> Pending? {
  route = try @best[node]
  score_lost = if @former_scores[node] is some(former) { former - route.score } else { 0 }
  Pending { node, score_lost: score_lost / score_noise, hops: route.hops }
}

// Offers these nodes' routes to their neighbors, and so on until none improves.
//
// The order only affects the speed. The first search goes by hops, as Bellman-Ford does. Later ones
// start with the node that has lost the least, as Dijkstra's does, and so seldom visit one twice.
fn Routes.spread(edit self, residual: Residual, nodes: [Size]) {
  var queue = Heap.of(nodes.filter_map(node => @pending(node)), is_sooner)
  while queue.pop(is_sooner) is some(next) {
    if @is_offered[next.node] or @pending(next.node) != next { continue }

    @is_offered[next.node] = true
    for arc in residual.arcs_to[next.node] {
      route = @better_route(residual, arc) else continue
      if @given_up.has(arc.from) { continue }
      if @is_offered[arc.from] { _ = @forget_routes_through(residual, [arc.from]) }

      // If the better route led back through the node that it's for, it went round a gaining loop.
      if @best[arc.to] is none {
        @give_up_on_loop(residual, arc)
        break
      }

      @set_route(arc.from, route)
      queue.push(@pending(arc.from) else panic("it was just given a route"), is_sooner)
    }
  }
}

// The loop is this arc, and then the route that its last node has just lost.
fn Routes.give_up_on_loop(edit self, residual: Residual, first: ArcId) {
  var cycle: List<ArcId> = [first]
  while cycle.last() is some(arc) and arc.to != first.from {
    cycle.push(@former_arcs[arc.to] else panic("the route led through the loop's start"))
  }

  var nodes = cycle.map(arc => arc.from), ways_in = List<ArcId>(), done = 0
  @given_up.extend(nodes)
  while done < nodes.size {
    @set_route(nodes[done], none)
    for arc in residual.arcs_to[nodes[done]] {
      if @given_up.has(arc.from) or not residual.has_room(arc) { continue }
      @given_up.add(arc.from)
      nodes.push(arc.from)
      ways_in.push(arc)
    }

    done += 1
  }

  @loops_with_room.push(LoopWithRoom { cycle, ways_in })
}

// Returns the route that starts with an arc, if it beats the one that the arc's node has now.
fn Routes.better_route(edit self, residual: Residual, arc: ArcId) -> Route? {
  if not @is_offered[arc.to] or not residual.has_room(arc) { return none }

  onward = try @best[arc.to]
  route = Route { first_arc: arc, hops: onward.hops + 1, score: onward.score + arc.score }
  current = @best[arc.from] else return route
  lead = route.score - current.score
  if lead.abs() > route.hops + current.hops + 2 {
    return if lead > 0 { route } else { none }
  }

  // This tie is so common that it's worth settling without arithmetic.
  if onward.first_arc is some(next) and next.edge == arc.edge { return none }

  // Of two routes with the same yield, the one with fewer hops wins. Without that, ties could send
  // ever smaller amounts back and forth without end.
  yield = @yield_from(residual, arc.to).mul(arc.gain)
  order = yield.compare(@yield_from(residual, arc.from))
  if order > 0 or (order == 0 and route.hops < current.hops) { route } else { none }
}
