// Why a little extra supply earns a node's whole value. This file is only here for its proofs.
//
// Send the extra across the node's exit. That leaves every balance as if the extra had turned up at
// the next node, where it's worth the same, and so on to the destination. The hops fall on the way,
// so no edge is crossed twice.

import ./algebra
import ./best { Best }
import ./ledger
import ./rational { Rational, one, zero }
import ./rules { balances, credited, exact, fits, is_allowed, keeps_commitments, other_end }
import ./sums { amounts_entering }

// How much extra supply a node's way to the destination has room for.
pub spec fn room_for_extra(best: Best, node: Int) -> Rational {
  opaque

  decreases hops(best, node)

  step = first_step(best, node) else return one()
  onward = room_for_extra(best, step.next).times(step.gain.inverse())
  if step.room.at_most(onward) { step.room } else { onward }
}

// What enters each edge, once some extra supply at a node has been sent that way.
pub spec fn flow_with_extra(best: Best, node: Int, extra: Rational) -> List<Rational> {
  opaque

  decreases hops(best, node)
  claim result.size == best.flows.size

  step = first_step(best, node) else return amounts_entering(best.flows)
  credited(flow_with_extra(best, step.next, extra.times(step.gain)), step.edge, step.change(extra))
}

// Up to `room` can leave a node by its exit, and `gain` times as much then reaches `next`.
spec data Step { edge: Int, is_forward: Bool, next: Int, gain: Rational, room: Rational }

// How much more enters the step's edge.
spec fn Step.change(self, extra: Rational) -> Rational {
  if @is_forward { extra } else { extra.times(@gain).negated() }
}

spec fn hops(best: Best, node: Int) -> Int {
  claim result >= 0

  best.exits.get(node)?.hops else 0
}

// There's none at the destination, or where extra supply is worth nothing and may as well stay.
spec fn first_step(best: Best, node: Int) -> Step? {
  opaque

  claim if result is some(step) {
    0 <= step.edge < best.flows.size
      and 0 <= step.next < best.values.size
      and hops(best, step.next) < hops(best, node)
  }

  value = best.values.get(node) else return none
  if node == Int(best.destination) or value.value() == zero() { return none }

  proof exit_is_open(best, node)
  at = best.exits[node].edge
  (edge, entering) = (best.network.edges[at], best.flows[at].entering.value())
  (is_forward, gain) = (Int(edge.from) == node, edge.multiplier.value())
  Step {
    edge: at,
    is_forward,
    next: other_end(edge, node),
    gain: if is_forward { gain } else { gain.inverse() },
    room: if is_forward {
      // With no limit, any amount would do.
      if edge.capacity is some(capacity) { capacity.value().minus(entering) } else { one() }
    } else {
      entering.minus(edge.least.value()).times(gain)
    },
  }
}

proof fn exit_is_open(best: Best, node: Int) {
  require 0 <= node < best.values.size
  require node != Int(best.destination), best.values[node].value() != zero()
  claim rules.exit_is_open(
    best.network.edges,
    amounts_entering(best.flows),
    exact(best.values),
    best.exits,
    node,
  )
}

// What's known of a step, whichever way it crosses its edge.
proof fn step_is_sound(best: Best, node: Int, step: Step) {
  spec edge = best.network.edges[step.edge]
  spec entering = best.flows[step.edge].entering.value()
  spec multiplier = edge.multiplier.value()

  require first_step(best, node) == step

  claim 0 <= node < best.values.size
  claim not step.gain.at_most(zero()) and not step.room.at_most(zero())
  claim step.gain.times(best.values[step.next].value()) == best.values[node].value()
  claim if step.is_forward {
    (Int(edge.from), Int(edge.to)) == (node, step.next)
      and step.gain == multiplier
      and if edge.capacity is some(most) { entering.plus(step.room) == most.value() } else { true }
  } else {
    (Int(edge.to), Int(edge.from)) == (node, step.next)
      and step.gain.times(multiplier) == one()
      and step.room.times(step.gain) == entering.minus(edge.least.value())
  }

  exit_is_open(best, node)
  prove amounts_entering(best.flows).get(best.exits[node].edge) == entering
  prove edge == best.network.edges[best.exits[node].edge]
  prove exact(best.values).get(Int(edge.from)) == best.values[Int(edge.from)].value()
  prove exact(best.values).get(Int(edge.to)) == best.values[Int(edge.to)].value()
  prove best.values[Int(edge.from)].value() == multiplier.times(best.values[Int(edge.to)].value())
  if step.is_forward {
    if edge.capacity is some(capacity) {
      algebra.sign_of_difference(capacity.value(), entering)
      algebra.difference_adds_back(capacity.value(), entering)
    }
  } else {
    above_least = entering.minus(edge.least.value())
    algebra.sign_of_difference(entering, edge.least.value())
    algebra.inverse_undoes(multiplier, above_least)
    algebra.inverse_undoes(multiplier, best.values[node].value())
    algebra.product_is_positive(above_least, multiplier)
  }
}

pub proof fn there_is_room(best: Best, node: Int) {
  decreases hops(best, node)
  claim not room_for_extra(best, node).at_most(zero())

  step = first_step(best, node) else return
  there_is_room(best, step.next)
  step_is_sound(best, node, step)
  algebra.inverse_undoes(step.gain, one())
  algebra.product_is_positive(room_for_extra(best, step.next), step.gain.inverse())
}

// An edge is left alone if either of its ends is farther from the destination than the node is.
proof fn far_edge_is_unchanged(best: Best, node: Int, extra: Rational, at: Int) {
  spec edge = best.network.edges[at]

  require 0 <= at < best.flows.size
  require max(hops(best, Int(edge.from)), hops(best, Int(edge.to))) > hops(best, node)
  decreases hops(best, node)

  claim flow_with_extra(best, node, extra)[at] == best.flows[at].entering.value()

  step = first_step(best, node) else return
  step_is_sound(best, node, step)
  far_edge_is_unchanged(best, step.next, extra.times(step.gain), at)
}

proof fn step_fits(best: Best, node: Int, step: Step, extra: Rational) {
  spec edge = best.network.edges[step.edge]
  spec entering = best.flows[step.edge].entering.value()

  require first_step(best, node) == step
  require zero().at_most(extra), extra.at_most(room_for_extra(best, node))

  claim fits(edge, entering.plus(step.change(extra)))
  claim edge.least.value().at_most(entering.plus(step.change(extra)))
  claim zero().at_most(extra.times(step.gain))
  claim extra.times(step.gain).at_most(room_for_extra(best, step.next))

  step_is_sound(best, node, step)
  least = edge.least.value()
  prove fits(edge, entering) and least.at_most(entering) and zero().at_most(least)
  onward = room_for_extra(best, step.next).times(step.gain.inverse())
  algebra.order_is_transitive(extra, room_for_extra(best, node), step.room)

  algebra.inverse_undoes(step.gain, room_for_extra(best, step.next))
  algebra.zero_and_one(step.gain)
  algebra.product_keeps_or_flips_order(zero(), extra, step.gain)
  algebra.product_keeps_or_flips_order(extra, onward, step.gain)

  algebra.zero_and_one(zero())
  if step.is_forward {
    algebra.sum_keeps_order(entering, entering, extra, step.room)
    algebra.sum_keeps_order(least, entering, zero(), extra)
    algebra.zero_and_one(least)
  } else {
    taken_back = extra.times(step.gain)
    algebra.product_keeps_or_flips_order(extra, step.room, step.gain)
    algebra.differences_swap(entering, least, taken_back)
    algebra.sign_of_difference(zero(), taken_back)
    algebra.zero_and_one(taken_back.negated())
    if edge.capacity is some(capacity) {
      algebra.zero_and_one(capacity.value())
      algebra.sum_keeps_order(entering, capacity.value(), taken_back.negated(), zero())
    }
  }

  algebra.order_is_transitive(zero(), least, entering.plus(step.change(extra)))
}

// Extra supply that crosses the exit leaves the same balances as what it becomes at the next node.
proof fn step_moves_extra(best: Best, node: Int, step: Step, flow: [Rational], extra: Rational) {
  spec (edges, supplies) = (best.network.edges, exact(best.network.supplies))
  spec changed = credited(flow, step.edge, step.change(extra))

  require first_step(best, node) == step, flow.size == edges.size

  claim balances(edges, credited(supplies, node, extra), changed)
    == balances(edges, credited(supplies, step.next, extra.times(step.gain)), flow)

  (before, arriving) = (balances(edges, supplies, flow), extra.times(step.gain))
  step_is_sound(best, node, step)
  ledger.more_supply(edges, supplies, changed, node, extra)
  ledger.more_supply(edges, supplies, flow, step.next, arriving)
  ledger.more_flow(edges, supplies, flow, step.edge, step.change(extra))
  ledger.credits_commute(before, node, extra.negated(), step.next, arriving)
  ledger.credits_cancel(credited(before, step.next, arriving), node, extra)
  if not step.is_forward {
    multiplier = edges[step.edge].multiplier.value()
    algebra.negation_cancels(arriving)
    prove arriving.negated().times(multiplier) == extra.negated() by {
      algebra.product_negates(extra, step.gain)
      algebra.product_regroups(extra.negated(), step.gain, multiplier)
      algebra.zero_and_one(extra.negated())
    }
  }
}

pub proof fn extra_arrives(best: Best, node: Int, extra: Rational) {
  spec (edges, destination) = (best.network.edges, Int(best.destination))
  spec supplies = credited(exact(best.network.supplies), node, extra)
  spec flow = flow_with_extra(best, node, extra)

  require 0 <= node < best.values.size
  require zero().at_most(extra), extra.at_most(room_for_extra(best, node))
  decreases hops(best, node)

  claim is_allowed(edges, supplies, flow)
  claim keeps_commitments(edges, supplies, exact(best.network.demands), flow)
  claim balances(edges, supplies, flow)[destination]
    == best.balances[destination].value().plus(extra.times(best.values[node].value()))

  if first_step(best, node) is some(step) {
    arriving = extra.times(step.gain)
    onward = flow_with_extra(best, step.next, arriving)
    step_is_sound(best, node, step)
    step_fits(best, node, step, extra)
    extra_arrives(best, step.next, arriving)
    far_edge_is_unchanged(best, step.next, arriving, step.edge)
    step_moves_extra(best, node, step, onward, extra)
    algebra.product_regroups(extra, step.gain, best.values[step.next].value())
  } else {
    extra_stays(best, node, extra)
  }
}

proof fn extra_stays(best: Best, node: Int, extra: Rational) {
  spec (edges, destination) = (best.network.edges, Int(best.destination))
  spec supplies = credited(exact(best.network.supplies), node, extra)
  spec flow = amounts_entering(best.flows)

  require 0 <= node < best.values.size, zero().at_most(extra), first_step(best, node) is none

  claim is_allowed(edges, supplies, flow)
  claim keeps_commitments(edges, supplies, exact(best.network.demands), flow)
  claim balances(edges, supplies, flow)[destination]
    == best.balances[destination].value().plus(extra.times(best.values[node].value()))

  ledger.more_supply(edges, exact(best.network.supplies), flow, node, extra)
  prove balances(edges, supplies, flow) == credited(exact(best.balances), node, extra)
  prove best.values[node].value() == if node == destination { one() } else { zero() }
  prove best.network.demands[node].value().at_most(best.balances[node].value())
  algebra.zero_and_one(extra)
  algebra.zero_and_one(zero())
  algebra.zero_and_one(best.balances[destination].value())
  algebra.sum_keeps_order(zero(), best.balances[node].value(), zero(), extra)
  algebra.zero_and_one(best.network.demands[node].value())
  algebra.sum_keeps_order(
    best.network.demands[node].value(),
    best.balances[node].value(),
    zero(),
    extra,
  )
}
