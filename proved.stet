// Why node values prove that a flow is best, why weights prove a shortfall, and why a free gain
// leaves no most to deliver. This file is only here for its proofs.
//
// Price all that the nodes end up with at their values. No flow ends up with more worth than one
// that fills each edge that adds value and gives each that loses it just its least amount. That
// one has no worth outside the destination but what the demands hold, and a rival has at least
// that.

import ./src/algebra
import ./src/best { Best }
import ./src/earning { flow_with_extra, room_for_extra }
import ./src/ledger { summed }
import ./src/network { Edge, Network, NodeId }
import ./src/rational { Rational, one, zero }
import ./src/shortfall { Shortfall }
import ./src/rules {
  balances, credited, edge_agrees, exact, fits, is_allowed, keeps_commitments, node_agrees, worth,
}
import ./src/sums { amounts_entering }

// No flow that keeps the rules and the commitments delivers more than a result that's called best.
pub proof fn nothing_delivers_more(best: Best, rival: [Rational]) {
  spec supplies = exact(best.network.supplies)
  spec destination = Int(best.destination)

  require is_allowed(best.network.edges, supplies, rival)
  require keeps_commitments(best.network.edges, supplies, exact(best.network.demands), rival)

  claim balances(best.network.edges, supplies, rival)[destination]
    .at_most(best.balances[destination].value())

  algebra.zero_and_one(worth(supplies, exact(best.values)))
  algebra.zero_and_one(best.balances[destination].value())
  bound_on_rival(best, supplies, rival, zero())
}

// Extra supply at a node never brings more than the node's value for each unit, however it's used.
pub proof fn extra_supply_brings_at_most_its_value(
  best: Best,
  node: Int,
  extra: Rational,
  rival: [Rational],
) {
  spec supplies = credited(exact(best.network.supplies), node, extra)
  spec destination = Int(best.destination)

  require 0 <= node < best.values.size, is_allowed(best.network.edges, supplies, rival)
  require keeps_commitments(best.network.edges, supplies, exact(best.network.demands), rival)

  claim balances(best.network.edges, supplies, rival)[destination]
    .at_most(best.balances[destination].value().plus(extra.times(best.values[node].value())))

  worth_of_credit(exact(best.network.supplies), exact(best.values), node, extra)
  bound_on_rival(best, supplies, rival, extra.times(best.values[node].value()))
}

// Up to some amount that's more than 0, extra supply at a node earns the node's whole value:
// there's a flow that keeps the rules and the commitments, and delivers just that much more.
pub proof fn a_little_extra_earns_its_value(best: Best, node: Int, extra: Rational) {
  spec supplies = credited(exact(best.network.supplies), node, extra)
  spec flow = flow_with_extra(best, node, extra)
  spec destination = Int(best.destination)

  require 0 <= node < best.values.size

  claim not room_for_extra(best, node).at_most(zero())
  claim if zero().at_most(extra) and extra.at_most(room_for_extra(best, node)) {
    is_allowed(best.network.edges, supplies, flow)
      and keeps_commitments(best.network.edges, supplies, exact(best.network.demands), flow)
      and balances(best.network.edges, supplies, flow)[destination]
        == best.balances[destination].value().plus(extra.times(best.values[node].value()))
  }

  earning.there_is_room(best, node)
  if zero().at_most(extra) and extra.at_most(room_for_extra(best, node)) {
    earning.extra_arrives(best, node, extra)
  }
}

// So a caller who adds that little and solves again gets what the value promised, no more or less.
pub proof fn solving_again_brings_the_value(
  best: Best,
  richer: Best,
  node: NodeId,
  extra: Rational,
) {
  spec supplies = credited(exact(best.network.supplies), Int(node), extra)
  spec promised = best.delivered().value().plus(extra.times(best.value(node).value()))

  require best.network.has_node(node)
  require zero().at_most(extra), extra.at_most(room_for_extra(best, Int(node)))
  require richer.network.edges == best.network.edges, richer.destination == best.destination
  require exact(richer.network.supplies) == supplies, richer.network.demands == best.network.demands

  claim richer.delivered().value() == promised

  a_little_extra_earns_its_value(best, Int(node), extra)
  nothing_delivers_more(richer, flow_with_extra(best, Int(node), extra))
  extra_supply_brings_at_most_its_value(best, Int(node), extra, amounts_entering(richer.flows))
  prove richer.delivered().value()
    == balances(best.network.edges, supplies, amounts_entering(richer.flows))[Int(best.destination)]
  algebra.order_is_antisymmetric(richer.delivered().value(), promised)
}

// No flow keeps a greater share of the commitments than a shortfall's. Price all that the nodes end
// up with at their weights: that's at least the share of what the demands need, and no edge adds
// more to it than its margin allows.
pub proof fn no_greater_share_can_be_kept(found: Shortfall, share: Rational, rival: [Rational]) {
  require rules.keeps_share(found.network, share, rival)
  claim share.at_most(found.share.value())

  (edges, weights) = (found.network.edges, exact(found.weights))
  (supplies, demands) = (exact(found.network.supplies), exact(found.network.demands))
  left = balances(edges, supplies, rival)
  margins_bound_worth(edges, supplies, demands, weights, share, rival)
  demands_bound_worth(demands, weights, share, left)
  prove edges[..rival.size] == edges

  (available, needed) =
    (rules.available(edges, supplies, weights), rules.needed(edges, demands, weights))
  (demanded, wanted) = (worth(demands, weights).times(share), needed.times(share))
  algebra.sum_keeps_order(demanded, worth(left, weights), wanted, wanted)
  algebra.order_is_transitive(
    demanded.plus(wanted),
    worth(left, weights).plus(wanted),
    available.plus(demanded),
  )
  algebra.sum_commutes(demanded, wanted)
  algebra.sum_cancels(wanted, available, demanded)
  algebra.product_commutes(found.share.value(), needed)
  algebra.positive_factor_keeps_order(needed, share, found.share.value())
}

// So nobody is told of a shortfall when some flow would have kept every commitment.
pub proof fn no_flow_keeps_them_all(found: Shortfall, rival: [Rational]) {
  spec (edges, supplies) = (found.network.edges, exact(found.network.supplies))

  require is_allowed(edges, supplies, rival)

  claim not keeps_commitments(edges, supplies, exact(found.network.demands), rival)

  if keeps_commitments(edges, supplies, exact(found.network.demands), rival) {
    no_greater_share_can_be_kept(found, one(), rival)
  }
}

// `better` keeps the rules and the commitments, and delivers at least 1 more than the rival.
spec fn beats(network: Network, destination: Int, better: [Rational], rival: [Rational]) -> Bool {
  (edges, supplies) = (network.edges, exact(network.supplies))
  is_allowed(edges, supplies, better)
    and keeps_commitments(edges, supplies, exact(network.demands), better)
    and 0 <= destination < supplies.size
    and balances(edges, supplies, rival)[destination]
      .plus(one())
      .at_most(balances(edges, supplies, better)[destination])
}

// So nobody is refused for endless gain when some flow would have been best.
pub proof fn every_flow_can_be_beaten(network: Network, destination: Int, rival: [Rational]) {
  spec (edges, supplies) = (network.edges, exact(network.supplies))

  require rules.gains_endlessly(network, destination), is_allowed(edges, supplies, rival)
  require keeps_commitments(edges, supplies, exact(network.demands), rival)

  claim any better: List<Rational> { beats(network, destination, better, rival) }

  prove every more: List<Rational> {
    if rules.is_free_gain(network, destination, more) {
      any better: List<Rational> { beats(network, destination, better, rival) }
    }
  } by {
    free_gain_adds(network, destination, rival, more)
  }
}

proof fn free_gain_adds(network: Network, destination: Int, rival: [Rational], more: [Rational]) {
  spec (edges, supplies) = (network.edges, exact(network.supplies))

  require rules.is_free_gain(network, destination, more), is_allowed(edges, supplies, rival)
  require keeps_commitments(edges, supplies, exact(network.demands), rival)

  claim beats(network, destination, summed(rival, more), rival)

  (nothing, better) = (network.supplies.map(_ => zero()), summed(rival, more))
  (left, made) = (balances(edges, supplies, rival), balances(edges, nothing, more))
  prove every at in 0..supplies.size { summed(supplies, nothing)[at] == supplies[at] } by {
    algebra.zero_and_one(supplies[at])
  }

  prove summed(supplies, nothing) == supplies
  ledger.balances_sum(edges, supplies, rival, nothing, more)
  prove balances(edges, supplies, better) == summed(left, made)
  prove summed(left, made)[destination] == left[destination].plus(made[destination])
  prove balances(edges, supplies, better)[destination] == left[destination].plus(made[destination])
  prove every at in 0..edges.size {
    fits(edges[at], better[at]) and edges[at].least.value().at_most(better[at])
  } by {
    algebra.adding_keeps_above(zero(), rival[at], more[at])
    algebra.adding_keeps_above(edges[at].least.value(), rival[at], more[at])
    algebra.zero_and_one(rival[at])
  }

  prove every at in 0..left.size {
    zero().at_most(summed(left, made)[at])
      and network.demands[at].value().at_most(summed(left, made)[at])
  } by {
    algebra.adding_keeps_above(zero(), left[at], made[at])
    algebra.adding_keeps_above(network.demands[at].value(), left[at], made[at])
  }

  algebra.sum_keeps_order(left[destination], left[destination], one(), made[destination])
  prove is_allowed(edges, supplies, better)
  prove keeps_commitments(edges, supplies, exact(network.demands), better)
}

// The worth of every demand but the destination's.
spec fn held_by_demands(demands: [Rational], values: [Rational], destination: Int) -> Rational {
  last = demands.size - 1
  value = values.get(last) else return zero()
  earlier = held_by_demands(demands[..last], values, destination)
  if last == destination { earlier } else { earlier.plus(demands[last].times(value)) }
}

// The worth that an edge adds, when this much enters it.
spec fn profit(edge: Edge, entering: Rational, values: [Rational]) -> Rational {
  require Int(edge.from) < values.size, Int(edge.to) < values.size

  entering.times(edge.multiplier.value().times(values[Int(edge.to)]).minus(values[Int(edge.from)]))
}

// A rival whose supplies are worth `lead` more delivers at most that much more.
proof fn bound_on_rival(best: Best, supplies: [Rational], rival: [Rational], lead: Rational) {
  spec edges = best.network.edges
  spec values = exact(best.values)
  spec destination = Int(best.destination)

  require supplies.size == values.size, is_allowed(edges, supplies, rival)
  require keeps_commitments(edges, supplies, exact(best.network.demands), rival)
  require worth(supplies, values) == worth(exact(best.network.supplies), values).plus(lead)

  claim balances(edges, supplies, rival)[destination]
    .at_most(best.balances[destination].value().plus(lead))

  (ours, theirs) = (exact(best.balances), balances(edges, supplies, rival))
  lead_never_grows(
    edges,
    values,
    exact(best.network.supplies),
    amounts_entering(best.flows),
    supplies,
    rival,
    lead,
  )
  demands = exact(best.network.demands)
  worth_at_destination(values, demands, destination, ours, theirs)

  held = held_by_demands(demands, values, destination)
  prove demands[..ours.size] == demands
  algebra.sum_reorders(ours[destination], held, lead)
  algebra.order_is_transitive(
    theirs[destination].plus(held),
    worth(theirs, values),
    ours[destination].plus(lead).plus(held),
  )
  algebra.sum_cancels(theirs[destination], ours[destination].plus(lead), held)
}

proof fn worth_of_credit(amounts: [Rational], values: [Rational], node: Int, change: Rational) {
  require 0 <= node < amounts.size <= values.size
  claim worth(credited(amounts, node, change), values)
    == worth(amounts, values).plus(change.times(values[node]))

  last = amounts.size - 1
  (earlier, amount, value) = (worth(amounts[..last], values), amounts[last], values[last])
  if node == last {
    algebra.product_commutes(amount.plus(change), value)
    algebra.product_distributes(value, amount, change)
    algebra.sum_regroups(earlier, amount.times(value), change.times(value))
  } else {
    worth_of_credit(amounts[..last], values, node, change)
    algebra.sum_reorders(earlier, change.times(values[node]), amount.times(value))
  }
}

proof fn worth_of_last_edge(
  edges: [Edge],
  values: [Rational],
  supplies: [Rational],
  entering: [Rational],
) {
  spec last = entering.size - 1

  require supplies.size == values.size, 0 <= last < edges.size
  require Int(edges[last].from) < values.size, Int(edges[last].to) < values.size

  claim worth(balances(edges, supplies, entering), values)
    == worth(balances(edges, supplies, entering[..last]), values)
      .plus(profit(edges[last], entering[last], values))

  (from, to) = (Int(edges[last].from), Int(edges[last].to))
  (amount, gain) = (entering[last], edges[last].multiplier.value())
  before = balances(edges, supplies, entering[..last])
  worth_of_credit(before, values, from, amount.negated())
  worth_of_credit(credited(before, from, amount.negated()), values, to, amount.times(gain))

  algebra.minus_sign_moves(amount, values[from])
  algebra.product_regroups(amount, gain, values[to])
  (earned, spent) = (gain.times(values[to]), values[from].negated())
  algebra.product_distributes(amount, earned, spent)
  algebra.sum_reorders(worth(before, values), amount.times(spent), amount.times(earned))
  algebra.sum_regroups(worth(before, values), amount.times(earned), amount.times(spent))
}

proof fn no_amount_profits_more(edge: Edge, values: [Rational], ours: Rational, theirs: Rational) {
  require edge_agrees(edge, ours, values), fits(edge, theirs), edge.least.value().at_most(theirs)
  claim profit(edge, theirs, values).at_most(profit(edge, ours, values))

  (before, after) = (values[Int(edge.from)], edge.multiplier.value().times(values[Int(edge.to)]))
  algebra.sign_of_difference(after, before)
  if not after.at_most(before) and edge.capacity is some(capacity) {
    // The edge adds value, so ours fills it, and theirs can't be more.
    algebra.order_is_transitive(theirs, capacity.value(), ours)
    algebra.product_keeps_or_flips_order(theirs, ours, after.minus(before))
  } else if not before.at_most(after) {
    algebra.product_keeps_or_flips_order(ours, theirs, after.minus(before))
  } else {
    algebra.zero_and_one(ours)
  }
}

// A rival's lead in worth doesn't grow as one edge after another is counted.
proof fn lead_never_grows(
  edges: [Edge],
  values: [Rational],
  our_supplies: [Rational],
  ours: [Rational],
  their_supplies: [Rational],
  theirs: [Rational],
  lead: Rational,
) {
  require our_supplies.size == values.size, their_supplies.size == values.size
  require ours.size == theirs.size, ours.size <= edges.size
  require every at in 0..ours.size {
    edge_agrees(edges[at], ours[at], values)
      and fits(edges[at], theirs[at])
      and edges[at].least.value().at_most(theirs[at])
  }

  require worth(their_supplies, values) == worth(our_supplies, values).plus(lead)
  decreases ours.size
  claim worth(balances(edges, their_supplies, theirs), values)
    .at_most(worth(balances(edges, our_supplies, ours), values).plus(lead))

  if ours.size == 0 { return }
  last = ours.size - 1
  lead_never_grows(edges, values, our_supplies, ours[..last], their_supplies, theirs[..last], lead)
  no_amount_profits_more(edges[last], values, ours[last], theirs[last])
  worth_of_last_edge(edges, values, our_supplies, ours)
  worth_of_last_edge(edges, values, their_supplies, theirs)

  our_worth = worth(balances(edges, our_supplies, ours[..last]), values)
  their_worth = worth(balances(edges, their_supplies, theirs[..last]), values)
  our_profit = profit(edges[last], ours[last], values)
  their_profit = profit(edges[last], theirs[last], values)
  algebra.sum_keeps_order(their_worth, our_worth.plus(lead), their_profit, our_profit)
  algebra.sum_reorders(our_worth, lead, our_profit)
}

// `ours` and `theirs` are the balances of the first few nodes.
proof fn worth_at_destination(
  values: [Rational],
  demands: [Rational],
  destination: Int,
  ours: [Rational],
  theirs: [Rational],
) {
  spec held = held_by_demands(demands[..ours.size], values, destination)

  require ours.size == theirs.size, ours.size <= values.size, ours.size <= demands.size
  require every at in 0..ours.size {
    node_agrees(at == destination, ours[at], demands[at], values[at])
      and demands[at].at_most(theirs[at])
  }

  decreases ours.size

  claim worth(ours, values) == (ours.get(destination) else zero()).plus(held)
  claim (theirs.get(destination) else zero()).plus(held).at_most(worth(theirs, values))

  if ours.size == 0 { return }
  last = ours.size - 1
  worth_at_destination(values, demands, destination, ours[..last], theirs[..last])
  algebra.zero_and_one(ours[last])
  algebra.zero_and_one(theirs[last])

  earlier = held_by_demands(demands[..last], values, destination)
  their_worth = worth(theirs[..last], values)
  if last == destination {
    algebra.zero_and_one(earlier)
    algebra.sum_keeps_order(earlier, their_worth, theirs[last], theirs[last])
  } else {
    (delivered, here) = (theirs.get(destination) else zero(), demands[last].times(values[last]))
    algebra.zero_and_one(demands[last])
    algebra.sum_regroups(ours.get(destination) else zero(), earlier, here)
    algebra.product_keeps_or_flips_order(demands[last], theirs[last], values[last])
    algebra.sum_keeps_order(
      delivered.plus(earlier),
      their_worth,
      here,
      theirs[last].times(values[last]),
    )
  }
}

proof fn demands_bound_worth(
  demands: [Rational],
  weights: [Rational],
  share: Rational,
  left: [Rational],
) {
  require demands.size == left.size, left.size <= weights.size
  require every at in 0..left.size {
    zero().at_most(weights[at]) and demands[at].times(share).at_most(left[at])
  }

  decreases left.size
  claim worth(demands, weights).times(share).at_most(worth(left, weights))

  if left.size == 0 { return }

  last = left.size - 1
  (earlier, demand, weight) = (worth(demands[..last], weights), demands[last], weights[last])
  demands_bound_worth(demands[..last], weights, share, left[..last])
  algebra.sum_scales(earlier, demand.times(weight), share)
  algebra.product_reorders(demand, weight, share)
  algebra.product_keeps_or_flips_order(demand.times(share), left[last], weight)
  algebra.sum_keeps_order(
    earlier.times(share),
    worth(left[..last], weights),
    demand.times(share).times(weight),
    left[last].times(weight),
  )
}

// `rival` is what enters the first few edges.
proof fn margins_bound_worth(
  edges: [Edge],
  supplies: [Rational],
  demands: [Rational],
  weights: [Rational],
  share: Rational,
  rival: [Rational],
) {
  spec demanded = worth(demands, weights).times(share)

  require supplies.size == weights.size, rival.size <= edges.size
  require rules.gains_are_limited(edges, weights)
  require every at in 0..rival.size {
    Int(edges[at].from) < weights.size
      and Int(edges[at].to) < weights.size
      and fits(edges[at], rival[at])
      and edges[at].least.value().times(share).at_most(rival[at])
  }

  decreases rival.size

  claim worth(balances(edges, supplies, rival), weights)
    .plus(rules.needed(edges[..rival.size], demands, weights).times(share))
    .at_most(rules.available(edges[..rival.size], supplies, weights).plus(demanded))

  if rival.size == 0 { return }
  last = rival.size - 1
  margins_bound_worth(edges, supplies, demands, weights, share, rival[..last])
  worth_of_last_edge(edges, weights, supplies, rival)

  (edge, margin) = (edges[last], rules.margin(edges[last], weights))
  (held, added) =
    (worth(balances(edges, supplies, rival[..last]), weights), rival[last].times(margin))
  (available, needed) = (
    rules.available(edges[..last], supplies, weights),
    rules.needed(edges[..last], demands, weights),
  )
  (lower, upper) = (held.plus(needed.times(share)), available.plus(demanded))
  prove added == profit(edge, rival[last], weights)
  algebra.sum_reorders(held, added, needed.times(share))
  if margin.at_most(zero()) {
    cost = margin.negated().times(edge.least.value())
    loss_covers_cost(edge.least.value(), share, rival[last], margin)
    algebra.sum_scales(needed, cost, share)
    algebra.sum_regroups(held.plus(added), needed.times(share), cost.times(share))
    algebra.sum_regroups(lower, added, cost.times(share))
    algebra.sum_keeps_order(lower, upper, added.plus(cost.times(share)), zero())
    algebra.zero_and_one(upper)
  } else if edge.capacity is some(capacity) {
    most = margin.times(capacity.value())
    algebra.product_keeps_or_flips_order(rival[last], capacity.value(), margin)
    algebra.sum_keeps_order(lower, upper, added, most)
  }
}

// An edge whose margin is negative loses at least its share of what its least amount needs.
proof fn loss_covers_cost(least: Rational, share: Rational, entering: Rational, margin: Rational) {
  require margin.at_most(zero()), least.times(share).at_most(entering)
  claim entering.times(margin).plus(margin.negated().times(least).times(share)).at_most(zero())

  algebra.product_keeps_or_flips_order(least.times(share), entering, margin)
  algebra.product_regroups(margin.negated(), least, share)
  algebra.product_negates(margin, least.times(share))
  algebra.sign_of_difference(entering.times(margin), margin.times(least.times(share)))
}
