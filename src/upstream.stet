// Follows a flow back toward where it came from, along backward arcs, and finds the loops in it.

import ./residual { Arc, ArcId, Residual }

// Flow may be taken back during a walk, but none may be added, since an empty edge is never
// retried.
pub type Walk {
  untried: List<List<ArcId>>,
  start: Size = 0,
  node: Size = 0,
  // The arcs that led from the start to `node`, and the place among them of each node that was
  // left.
  pub readonly path: List<ArcId> = [],
  places: Map<Size, Size> = Map(),
}

pub fn Walk.new(residual: Residual, may_follow: fn(Arc) -> Bool) -> Walk {
  untried = residual.arcs_from.map(arcs => {
    arcs.filter(arc => arc.is_backward and may_follow(residual.arcs[arc]))
  })

  Walk { untried }
}

pub fn Walk.restart(edit self, residual: Residual, start: Size) {
  _ = @cut_path(residual, 0)
  (@start, @node) = (start, start)
}

// Walks on until it reaches a node to stop at, or one that nothing flows into, or until it comes
// back to a node of its path. In that last case it takes the loop off the path, and returns it.
pub fn Walk.advance(edit self, residual: Residual, stops_at: fn(Size) -> Bool) -> List<ArcId>? {
  while not stops_at(@node) and @untried[@node].last() is some(arc) {
    if not residual.has_room(arc) {
      _ = @untried[@node].pop()
      continue
    }

    @places[@node] = @path.size
    @path.push(arc)
    @node = arc.to
    if @places.get(@node) is some(place) { return @cut_path(residual, place) }
  }

  none
}

// Steps back from a dead end, never to go that way again. Returns false if it's at the start.
fn Walk.retreat(edit self, residual: Residual) -> Bool {
  arc = @path.last() else return false
  _ = @cut_path(residual, @path.size - 1)
  @node = arc.from
  _ = @untried[@node].pop()
  true
}

fn Walk.cut_path(edit self, residual: Residual, place: Size) -> List<ArcId> {
  rest = @path.split_off(place)
  for arc in rest { _ = @places.swap_remove(arc.from) }
  rest
}

// Searches on from one start after another. The same loop is found again unless one of its arcs has
// been emptied or avoided.
pub fn Walk.next_loop(edit self, residual: Residual) -> List<ArcId>? {
  while @start < residual.node_count() {
    if @advance(residual, _ => false) is some(cycle) { return cycle }
    if not @retreat(residual) { @restart(residual, @start + 1) }
  }

  none
}

// Never again follows this arc of the loop that was just found.
pub fn Walk.avoid(edit self, residual: Residual, arc: ArcId) {
  if @untried[arc.from].pop() != arc { panic("the arc was the last one tried from its node") }
}
