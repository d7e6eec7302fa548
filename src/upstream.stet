// Follows a flow back toward where it came from, along backward arcs, and finds the loops in it.

import ./residual { Arc, ArcId, Residual }

// Flow may be taken back during a walk, but none may be added, since an empty edge is never
// retried.
pub type Walk {
  untried: List<List<ArcId>>,
  node: Size = 0,
  // The arcs that led from the start to `node`, and the place among them of each node that was
  // left.
  pub readonly path: List<ArcId> = [],
  places: Map<Size, Size> = Map(),
}

pub fn Walk.new(residual: Residual, may_follow: fn(Arc) -> Bool) -> Walk {
  untried = residual.arcs_from.map(arcs => {
    arcs.filter(arc => arc.is_backward and may_follow(residual.arcs[arc]))
  })

  Walk { untried }
}

pub fn Walk.restart(edit self, residual: Residual, start: Size) {
  _ = @cut_path(residual, 0)
  @node = start
}

// Walks on until it reaches a node to stop at, or one that nothing flows into, or until it comes
// back to a node of its path. In that last case it takes the loop off the path, and returns it.
pub fn Walk.advance(edit self, residual: Residual, stops_at: fn(Size) -> Bool) -> List<ArcId>? {
  while not stops_at(@node) and @untried[@node].last() is some(arc) {
    if not residual.has_room(arc) {
      _ = @untried[@node].pop()
      continue
    }

    @places[@node] = @path.size
    @path.push(arc)
    @node = arc.to
    if @places.get(@node) is some(place) { return @cut_path(residual, place) }
  }

  none
}

// Steps back from a dead end, never to go that way again. Returns false if it's at the start.
fn Walk.retreat(edit self, residual: Residual) -> Bool {
  arc = @path.last() else return false
  _ = @cut_path(residual, @path.size - 1)
  @node = arc.from
  _ = @untried[@node].pop()
  true
}

fn Walk.cut_path(edit self, residual: Residual, place: Size) -> List<ArcId> {
  rest = @path.split_off(place)
  for arc in rest { _ = @places.swap_remove(arc.from) }
  rest
}

// Takes back the flow round loops of the chosen arcs until there are no more, and returns the
// loops.
pub fn unwind_loops(edit residual: Residual, may_follow: fn(Arc) -> Bool) -> List<List<ArcId>> {
  var walk = Walk(residual, may_follow), unwound = List<List<ArcId>>()
  for start in 0..residual.node_count() {
    walk.restart(residual, start)
    loop {
      if walk.advance(residual, _ => false) is some(cycle) {
        residual.send(cycle, residual.room_along(cycle))
        unwound.push(cycle)
      } else if not walk.retreat(residual) {
        break
      }
    }
  }

  unwound
}
