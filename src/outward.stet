// Sends a hub's surplus along one best path after another, without rerouting in between.
//
// It searches outward from the hub, as A* does, with the routes' yields as upper bounds. The nodes
// that it has reached make a tree, which is kept from one path to the next. The ways out of the
// tree wait in a heap, and the best of them either grows the tree or takes some of the surplus.
//
// Bounds only fall, no arc with room beats the bound where it starts, and an arc is only sent along
// if it meets that bound. So, as in a round, no gaining loop is made and no route improves.

import ./fraction { Fraction }
import ./residual { Arc, ArcId, Residual }
import ./routes { Routes }

// As among routes, the better of two equal yields is the one with fewer hops.
data Yield { gain: Fraction, hops: Int }

fn Yield.along(arc: Arc) -> Yield { Yield { gain: arc.gain, hops: 1 } }

fn Yield.then(self, onward: Yield) -> Yield {
  Yield { gain: @gain.mul(onward.gain), hops: @hops + onward.hops }
}

fn Yield.without(self, start: Yield) -> Yield {
  Yield { gain: @gain.div(start.gain), hops: @hops - start.hops }
}

// A node of the tree. Only the hub has no entrance.
data Branch { entrance: ArcId?, from_hub: Yield, children: List<Size> = [] }

// A way out of the tree, and the most that a unit at the hub could yield by it. It has no arc if
// the unit would stay at the node, which is then a target.
data Opening { node: Size, arc: ArcId?, bound: Yield }

fn is_better(a: Opening, b: Opening) -> Bool {
  (first, second) = (a.bound, b.bound)
  if first.gain == second.gain { first.hops < second.hops } else { first.gain.exceeds(second.gain) }
}

// Each send goes the whole length of its path, so along a long line rounds are quicker.
const deepest = 128

// The routes may not be rerouted while a search is in use.
pub type Search {
  tree: Map<Size, Branch>,
  openings: Heap<Opening>,
  // The bounds of the nodes that have left the tree, or none where no target can be reached. Such a
  // node is sent what it can take and never explored again, unless it's a hub whose turn has come.
  // That keeps the work in step with the network's size, and leaves the rest to the next round.
  pruned: Map<Size, Yield?>,
  // The nodes that may now be cut off, or have more to send.
  pub readonly unsettled: Set<Size>,
}

pub fn Search.new() -> Search {
  Search { tree: Map(), openings: Heap(), pruned: Map(), unsettled: Set() }
}

// Goes on until the hub has nothing left, or nowhere better to put it. Returns how often it sent.
pub fn Search.send_from(edit self, edit residual: Residual, edit routes: Routes, hub: Size) -> Int {
  @unsettled.add(hub)
  @grow(residual, edit routes, hub, Branch {
    entrance: none,
    from_hub: Yield { gain: Fraction(1), hops: 0 },
  })

  var sends = 0
  while residual.balances[hub].is_positive()
      and @best_opening(residual, edit routes) is some(opening) {
    from_hub = @tree[opening.node].from_hub
    if opening.arc is some(arc) and not @pruned.has(arc.to) and from_hub.hops < deepest {
      branch = Branch { entrance: arc, from_hub: from_hub.then(Yield.along(residual.arcs[arc])) }
      @tree[opening.node].children.push(arc.to)
      @grow(residual, edit routes, arc.to, branch)
    } else {
      last = opening.arc else @tree[opening.node].entrance else break
      @send(edit residual, edit routes, @path_ending_in(residual, last), opening.bound)
      sends += 1
    }
  }

  _ = @prune(hub, @best_opening(residual, edit routes)?.bound)
  @openings.clear()
  sends
}

fn Search.grow(
  edit self,
  residual: Residual,
  edit routes: Routes,
  node: Size,
  take branch: Branch,
) {
  @tree[node] = branch
  @offer(residual, edit routes, node, none)
  for arc in residual.arcs_from[node] { @offer(residual, edit routes, node, arc) }
}

// Takes a node and those beyond it out of the tree, and returns them. Each gets the bound that
// makes it just as good as the best opening.
fn Search.prune(edit self, start: Size, best: Yield?) -> List<Size> {
  var waiting: List<Size> = [start], removed = List<Size>()
  while waiting.pop() is some(node) {
    branch = @tree.swap_remove(node) else continue
    @pruned[node] = if best is some(bound) { bound.without(branch.from_hub) } else { none }
    waiting.extend(branch.children)
    removed.push(node)
  }

  removed
}

// The path starts at the nearest node that has a surplus. If the hub's went first, it could fill
// the only arcs out of a node on the way, and that node's would have to come back through the hub.
fn Search.path_ending_in(self, residual: Residual, last: ArcId) -> List<ArcId> {
  var path: List<ArcId> = [last], node = last.from
  while not residual.balances[node].is_positive() {
    arc = @tree[node].entrance else panic("the hub has a surplus")
    path.push(arc)
    node = arc.from
  }

  path.reversed()
}

// Sends what the whole path can take, and no more than a debt at its end. Any more would get stuck
// on the way, and cost a round to fetch back.
fn Search.send(
  edit self,
  edit residual: Residual,
  edit routes: Routes,
  path: [ArcId],
  best: Yield,
) {
  amount = residual.balances[path[0].from].fitted(residual.wanted_along(path))
  @unsettled.add(path[path.size - 1].to)
  filled = routes.send(edit residual, path, amount, edit @unsettled)
  for full in filled {
    for node in @prune(full.to, best) {
      for arc in residual.arcs_to[node] { @offer(residual, edit routes, arc.from, arc) }
    }
  }
}

fn Search.offer(edit self, residual: Residual, edit routes: Routes, node: Size, arc: ArcId?) {
  if @opening_by(residual, edit routes, node, arc) is some(opening) {
    @openings.push(opening, is_better)
  }
}

// An opening stays in the heap until it's found at the top, closed or out of date.
fn Search.best_opening(edit self, residual: Residual, edit routes: Routes) -> Opening? {
  while @openings.peek() is some(opening) {
    if @opening_by(residual, edit routes, opening.node, opening.arc) == opening { return opening }
    @openings.pop(is_better)
  }

  none
}

fn Search.opening_by(
  self,
  residual: Residual,
  edit routes: Routes,
  node: Size,
  way: ArcId?,
) -> Opening? {
  branch = try @tree.get(node)
  onward = if way is some(arc) {
    if @tree.has(arc.to) or not residual.has_room(arc) { return none }
    Yield.along(residual.arcs[arc]).then(try @bound_at(residual, edit routes, arc.to))
  } else {
    Yield { gain: try routes.worth_at(node), hops: 0 }
  }

  Opening { node, arc: way, bound: branch.from_hub.then(onward) }
}

fn Search.bound_at(self, residual: Residual, edit routes: Routes, node: Size) -> Yield? {
  if @pruned.has(node) { return @pruned[node] }
  Yield { hops: try routes.hops_from(node), gain: routes.yield_from(residual, node) }
}
