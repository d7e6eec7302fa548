// How the nodes' balances change when one supply or one edge's flow does, or all of them do. This
// file is only here for its proofs.

import ./algebra
import ./network { Edge }
import ./rational { Rational, zero }
import ./rules { balances, credited }

// What each node has, once `amount` more has crossed an edge.
pub spec fn moved(amounts: [Rational], edge: Edge, amount: Rational) -> List<Rational> {
  sent = credited(amounts, Int(edge.from), amount.negated())
  credited(sent, Int(edge.to), amount.times(edge.multiplier.value()))
}

pub proof fn credits_commute(amounts: [Rational], a: Int, x: Rational, b: Int, y: Rational) {
  claim credited(credited(amounts, a, x), b, y) == credited(credited(amounts, b, y), a, x)

  if 0 <= a < amounts.size { algebra.sum_reorders(amounts[a], x, y) }
}

proof fn credits_add(amounts: [Rational], node: Int, x: Rational, y: Rational) {
  claim credited(credited(amounts, node, x), node, y) == credited(amounts, node, x.plus(y))

  if 0 <= node < amounts.size { algebra.sum_regroups(amounts[node], x, y) }
}

pub proof fn credits_cancel(amounts: [Rational], node: Int, x: Rational) {
  claim credited(credited(amounts, node, x.negated()), node, x) == amounts

  credits_add(amounts, node, x.negated(), x)
  algebra.negation_cancels(x)
  if 0 <= node < amounts.size { algebra.zero_and_one(amounts[node]) }
}

proof fn credit_passes_move(amounts: [Rational], node: Int, x: Rational, edge: Edge, y: Rational) {
  claim moved(credited(amounts, node, x), edge, y) == credited(moved(amounts, edge, y), node, x)

  sent = credited(amounts, Int(edge.from), y.negated())
  credits_commute(sent, node, x, Int(edge.to), y.times(edge.multiplier.value()))
}

proof fn moves_add(amounts: [Rational], edge: Edge, x: Rational, y: Rational) {
  claim moved(moved(amounts, edge, x), edge, y) == moved(amounts, edge, x.plus(y))

  (from, to, gain) = (Int(edge.from), Int(edge.to), edge.multiplier.value())
  credits_commute(credited(amounts, from, x.negated()), to, x.times(gain), from, y.negated())
  algebra.negation_distributes(x, y)
  credits_add(credited(amounts, from, x.plus(y).negated()), to, x.times(gain), y.times(gain))
  algebra.product_distributes(gain, x, y)
}

pub proof fn more_supply(
  edges: [Edge],
  supplies: [Rational],
  entering: [Rational],
  node: Int,
  extra: Rational,
) {
  decreases entering.size
  claim balances(edges, credited(supplies, node, extra), entering)
    == credited(balances(edges, supplies, entering), node, extra)

  last = entering.size - 1
  edge = edges.get(last) else return
  more_supply(edges, supplies, entering[..last], node, extra)
  credit_passes_move(balances(edges, supplies, entering[..last]), node, extra, edge, entering[last])
}

pub proof fn more_flow(
  edges: [Edge],
  supplies: [Rational],
  entering: [Rational],
  at: Int,
  change: Rational,
) {
  require 0 <= at < entering.size <= edges.size
  decreases entering.size
  claim balances(edges, supplies, credited(entering, at, change))
    == moved(balances(edges, supplies, entering), edges[at], change)

  last = entering.size - 1
  (before, changed) = (balances(edges, supplies, entering[..last]), credited(entering, at, change))
  prove balances(edges, supplies, entering) == moved(before, edges[last], entering[last])
  if at == last {
    moves_add(before, edges[at], entering[at], change)
  } else {
    more_flow(edges, supplies, entering[..last], at, change)

    (from, to) = (Int(edges[at].from), Int(edges[at].to))
    (sent, arriving) = (change.negated(), change.times(edges[at].multiplier.value()))
    credit_passes_move(credited(before, from, sent), to, arriving, edges[last], entering[last])
    credit_passes_move(before, from, sent, edges[last], entering[last])
  }
}

pub spec fn scaled(amounts: [Rational], factor: Rational) -> List<Rational> {
  amounts.map(amount => amount.times(factor))
}

proof fn credit_scales(amounts: [Rational], node: Int, change: Rational, factor: Rational) {
  claim credited(scaled(amounts, factor), node, change.times(factor))
    == scaled(credited(amounts, node, change), factor)

  if 0 <= node < amounts.size { algebra.sum_scales(amounts[node], change, factor) }
}

pub proof fn balances_scale(
  edges: [Edge],
  supplies: [Rational],
  entering: [Rational],
  factor: Rational,
) {
  decreases entering.size
  claim balances(edges, scaled(supplies, factor), scaled(entering, factor))
    == scaled(balances(edges, supplies, entering), factor)

  last = entering.size - 1
  edge = edges.get(last) else return
  balances_scale(edges, supplies, entering[..last], factor)
  prove scaled(entering, factor)[..last] == scaled(entering[..last], factor)

  (before, amount, gain) =
    (balances(edges, supplies, entering[..last]), entering[last], edge.multiplier.value())
  algebra.product_negates(amount, factor)
  algebra.product_reorders(amount, factor, gain)
  credit_scales(before, Int(edge.from), amount.negated(), factor)
  credit_scales(
    credited(before, Int(edge.from), amount.negated()),
    Int(edge.to),
    amount.times(gain),
    factor,
  )
}

pub proof fn no_flow_changes_nothing(edges: [Edge], supplies: [Rational], entering: [Rational]) {
  require every amount in entering { amount == zero() }
  decreases entering.size
  claim balances(edges, supplies, entering) == supplies

  last = entering.size - 1
  edge = edges.get(last) else return
  no_flow_changes_nothing(edges, supplies, entering[..last])
  algebra.zero_and_one(edge.multiplier.value())
  prove every node: Int { credited(supplies, node, zero()) == supplies }
}

pub spec fn summed(first: [Rational], second: [Rational]) -> List<Rational> {
  require first.size == second.size
  claim result.size == first.size
  claim every at in 0..first.size { result[at] == first[at].plus(second[at]) }

  range_list(0, first.size).map(at => first[at].plus(second[at]))
}

proof fn credits_sum(first: [Rational], second: [Rational], node: Int, x: Rational, y: Rational) {
  require first.size == second.size
  claim credited(summed(first, second), node, x.plus(y))
    == summed(credited(first, node, x), credited(second, node, y))

  if 0 <= node < first.size {
    algebra.sum_reorders(first[node], second[node], x)
    algebra.sum_regroups(first[node].plus(x), second[node], y)
  }
}

// Two flows together leave what each leaves of its own supplies.
pub proof fn balances_sum(
  edges: [Edge],
  our_supplies: [Rational],
  ours: [Rational],
  their_supplies: [Rational],
  theirs: [Rational],
) {
  require our_supplies.size == their_supplies.size, ours.size == theirs.size
  decreases ours.size
  claim balances(edges, summed(our_supplies, their_supplies), summed(ours, theirs))
    == summed(balances(edges, our_supplies, ours), balances(edges, their_supplies, theirs))

  last = ours.size - 1
  edge = edges.get(last) else return
  balances_sum(edges, our_supplies, ours[..last], their_supplies, theirs[..last])
  prove summed(ours, theirs)[..last] == summed(ours[..last], theirs[..last])

  (from, to, gain) = (Int(edge.from), Int(edge.to), edge.multiplier.value())
  (x, y) = (ours[last], theirs[last])
  first = balances(edges, our_supplies, ours[..last])
  second = balances(edges, their_supplies, theirs[..last])
  algebra.negation_distributes(x, y)
  algebra.sum_scales(x, y, gain)
  credits_sum(first, second, from, x.negated(), y.negated())
  credits_sum(
    credited(first, from, x.negated()),
    credited(second, from, y.negated()),
    to,
    x.times(gain),
    y.times(gain),
  )
}
