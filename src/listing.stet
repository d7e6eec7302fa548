// The check that a list of loops is right. Nothing here relies on how loops.stet found them.
// Only what an edge carries above its least amount counts as flow here.

import ./best { Best }
import ./fraction { Fraction }
import ./loops { Loop }
import ./network { Edge, EdgeId }
import ./ranks as ranking
import ./rational { Rational, one, zero }
import ./rules { gain_along, is_running_loop, is_running_path }
import ./sums { amounts_entering }

// The loop carries flow, and its gain is the product of its multipliers, which is more than 1. It
// begins with the edge that was added first, and passes no node twice.
pub spec fn is_true_of(best: Best, listed: Loop) -> Bool {
  is_running_loop(best.network.edges, amounts_entering(best.flows), listed.edges)
    and listed.gain.value() == gain_along(best.network.edges, listed.edges)
    and not listed.gain.value().at_most(one())
    and (every id in listed.edges { listed.edges[0] <= id })
    and passes_no_node_twice(best.network.edges, listed.edges)
}

spec fn passes_no_node_twice(edges: [Edge], path: [EdgeId]) -> Bool {
  every later, id in path {
    Int(id) < edges.size
      and every earlier in path[..later] { edges.get(Int(earlier))?.from != edges[Int(id)].from }
  }
}

// Every loop that carries flow shares an edge with one in the list.
pub spec fn leaves_none_out(best: Best, list: [Loop]) -> Bool {
  every path: List<EdgeId> {
    if is_running_loop(best.network.edges, amounts_entering(best.flows), path) {
      any id in path { is_in_a_loop(list, id) }
    }
  }
}

spec fn is_in_a_loop(list: [Loop], id: EdgeId) -> Bool { list.any(listed => listed.edges.has(id)) }

pub type Mistake = wrong_loop(Size) | out_of_order(Size) | loop_left_out(EdgeId)

pub fn check(best: Best, list: [Loop]) fails Mistake {
  claim if succeeds { list.all(listed => is_true_of(best, listed)) }
  claim if succeeds { leaves_none_out(best, list) }

  for at, listed in list {
    if not is_right(best, listed) { fail :wrong_loop(at) }
    if at > 0 and list[at - 1].edges >= listed.edges { fail :out_of_order(at) }
  }

  check_none_is_left_out(best, list)
}

fn is_right(best: Best, listed: Loop) -> Bool {
  claim if result { is_true_of(best, listed) }

  is_running(best, listed.edges)
    and listed.gain == product_along(best.network.edges, listed.edges)
    and listed.gain.exceeds(Fraction(1))
    and listed.edges.all(id => listed.edges[0] <= id)
    and is_simple(best.network.edges, listed.edges)
}

fn is_running(best: Best, path: [EdgeId]) -> Bool {
  claim if result {
    is_running_loop(best.network.edges, amounts_entering(best.flows), path)
  }

  edges = best.network.edges
  for at, id in path {
    if Int(id) >= edges.size or not best.is_above_least(Int(id)) { return false }
    if at > 0 and edges[Int(path[at - 1])].to != edges[Int(id)].from { return false }
  }

  path.last() is some(last) and edges[Int(last)].to == edges[Int(path[0])].from
}

fn product_along(edges: [Edge], path: [EdgeId]) -> Fraction {
  claim result.value() == gain_along(edges, path)

  var product = Fraction(1)
  for at, id in path {
    invariant product.value() == gain_along(edges, path[..at])

    product = product.mul(edges[Int(id)].multiplier)
  }

  product
}

fn is_simple(edges: [Edge], path: [EdgeId]) -> Bool {
  claim if result { passes_no_node_twice(edges, path) }

  var passed = Set<Int>()
  for at, id in path {
    invariant every earlier in path[..at] {
      Int(earlier) < edges.size and passed.has(Int(edges[Int(earlier)].from))
    }

    node = Int(edges[Int(id)].from)
    if passed.has(node) { return false }
    passed.add(node)
  }

  true
}

// The edges that carry flow and aren't listed must make no loop, which ranks can show.
fn check_none_is_left_out(best: Best, list: [Loop]) fails Mistake {
  claim if succeeds { leaves_none_out(best, list) }

  listed = edges_in(list)
  is_left_out = List.filled_by(best.flows.size, at => {
    best.is_above_least(at) and not listed.has(EdgeId(at))
  })

  ranks = ranking.falling_along(best.network, is_left_out)

  spec (edges, entering) = (best.network.edges, amounts_entering(best.flows))
  for at, edge in best.network.edges {
    if not best.is_above_least(at) or listed.has(EdgeId(at)) { continue }
    if ranks[Int(edge.to)] >= ranks[Int(edge.from)] { fail :loop_left_out(EdgeId(at)) }
  }

  prove every path: List<EdgeId> {
    if is_running_loop(edges, entering, path) {
      any id in path { is_in_a_loop(list, id) }
    }
  } by {
    if not path.any(id => listed.has(id)) {
      prove every id in path { falls(edges, ranks, id) }
      ranks_fall_along(edges, entering, ranks, path)
    }
  }
}

fn edges_in(list: [Loop]) -> Set<EdgeId> {
  claim every id in result { is_in_a_loop(list, id) }

  var found = Set<EdgeId>()
  for listed in list { found.extend(listed.edges) }
  found
}

spec fn falls(edges: [Edge], ranks: [Int], id: EdgeId) -> Bool {
  edge = edges.get(Int(id)) else return false
  before = ranks.get(Int(edge.from)) else return false
  after = ranks.get(Int(edge.to)) else return false
  after < before
}

proof fn ranks_fall_along(edges: [Edge], entering: [Rational], ranks: [Int], path: [EdgeId]) {
  spec last = path.size - 1

  require path.size > 0, is_running_path(edges, entering, path)
  require every id in path { falls(edges, ranks, id) }
  decreases path.size

  claim ranks[Int(edges[Int(path[last])].to)] < ranks[Int(edges[Int(path[0])].from)]

  if last > 0 { ranks_fall_along(edges, entering, ranks, path[..last]) }
}
