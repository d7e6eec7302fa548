// A round carries a whole surplus to the best outlet, and the next carries what's left to the
// second best. Along a line that may be back and forth for each outlet, with a long sum at each
// hop.
//
// Here the surplus stays where it is, at the root, and each outlet takes just what it has room for.
// The arcs that have led to an outlet make a tree, the trunk. What crosses them again is only noted
// as owed, and is sent all together at the end. Until then, estimates show that there's room for
// it.
//
// Sending along a best route improves no path from the root, so the trunk's paths stay the best
// ones. Each of its arcs has carried something and isn't full, so what's owed changes no route.

import ./amount as amounts { Amount }
import ./fraction { Fraction }
import ./hubs
import ./residual { ArcId, Residual }
import ./routes { Routes }
import ./score as scores

// A node of the trunk. Only the root has no entrance.
data Joint {
  entrance: ArcId?,
  hops: Size,
  // The score of what the root's whole surplus would become here.
  whole: Int,
  // At least this part of that surplus can still cross the entrance, or is left at the root.
  spare: F64,
  // What has been sent on from here, and has yet to be brought.
  owed: Amount = Amount(Fraction(0)),
  children: List<Size> = [],
}

// The least and the most that an amount here may be, as a part of the root's surplus. A score is
// off by at most one for each hop, and the rest of the margin is for rounding in sums of floats.
fn Joint.part_bounds(self, amount: Amount) -> (F64, F64) {
  (score, margin) = (amount.score() - @whole, @hops + 64)
  (scores.to_gain(score - margin), scores.to_gain(score + margin))
}

// A smaller float may have lost its precision.
const smallest_part = 1e-300

type Trunk { joints: List<Joint?> }

// Serves outlets from the root's surplus until that runs low, or the way to the next passes a hub,
// which would be slow to reroute each time. Returns how many hops that saved. The routes have to be
// up to date, and are kept so.
pub fn send_from(edit residual: Residual, edit routes: Routes, root: Size) -> Int {
  var trunk = Trunk { joints: List.filled(residual.node_count(), none) }, hops_saved = 0
  trunk.joints[root] = Joint {
    entrance: none,
    hops: 0,
    whole: residual.balances[root].score(),
    spare: 1.0,
  }

  // Whole paths may take exponentially many sends, so after one for each arc the rounds go on.
  for _ in 0..residual.arcs.size {
    path = trunk.part_beyond(residual, routes.path_from(residual, root))
    if path.is_empty() { break }

    start = path[0].from
    amount = residual.wanted_along(path) else break
    if trunk.reserve(residual, start, amount) is some(narrow) {
      if narrow == root { break }
      trunk.settle(edit residual, narrow)
      continue
    }

    var cut_off = Set<Size>()
    filled = routes.send(edit residual, path, amount, edit cut_off)
    routes.reroute(residual, cut_off)
    hops_saved += trunk.joint(start).hops

    open = path[..path.find_where(arc => filled.has(arc)) else (path.size - 1)]
    if open.any(arc => hubs.is_hub(residual, residual.arcs[arc].to)) { break }
    for arc in open { trunk.grow(residual, arc) }
  }

  trunk.settle(edit residual, root)
  hops_saved
}

fn Trunk.joint(self, node: Size) -> edit Joint {
  @joints[node] else panic("the node is in the trunk")
}

// What's left of a route once it has left the trunk for good.
fn Trunk.part_beyond(self, residual: Residual, route: [ArcId]) -> List<ArcId> {
  last = route.find_last_where(arc => @joints[arc.to] is not none) else return route
  route[last + 1..]
}

fn Trunk.grow(edit self, residual: Residual, arc: ArcId) {
  edit parent = @joint(arc.from)
  parent.children.push(arc.to)
  spare = if residual.room_along([arc]) is some(room) {
    parent.part_bounds(room).0
  } else {
    F64.infinity()
  }

  joint = Joint { entrance: arc, hops: parent.hops + 1, whole: parent.whole + arc.score, spare }
  @joints[arc.to] = joint
}

// Notes that a node is owed an amount. If that might not get to some node on the way, this returns
// the last such node instead, and changes nothing.
fn Trunk.reserve(edit self, residual: Residual, node: Size, amount: Amount) -> Size? {
  var way: List<Size> = [node]
  while @joint(way[way.size - 1]).entrance is some(arc) { way.push(arc.from) }

  part = max(@joint(node).part_bounds(amount).1, smallest_part)
  if way.first_where(each => @joint(each).spare <= part) is some(narrow) { return narrow }

  for each in way { @joint(each).spare -= part }
  edit joint = @joint(node)
  joint.owed = joint.owed.add(amount)
  none
}

// Brings a node and those beyond it what they're owed, and takes them out of the trunk.
fn Trunk.settle(edit self, edit residual: Residual, start: Size) {
  var nodes: List<Size> = [start], done = 0
  while done < nodes.size {
    nodes.extend(@joint(nodes[done]).children)
    done += 1
  }

  for node in reverse nodes {
    joint = @joints[node].take() else panic("a child is in the trunk")
    arc = joint.entrance else continue
    entering = joint.owed.div(arc.gain)
    residual.send([arc], entering)
    edit parent = @joint(arc.from)
    parent.owed = parent.owed.add(entering)
    parent.children.retain(child => child != node)
  }
}
