// The check that a result has no pointless flow. Nothing here relies on how trim.stet took it back.
// Only what an edge carries above its least amount counts as flow here.

import ./algebra
import ./best { Best }
import ./fraction { Fraction }
import ./network { Edge, EdgeId }
import ./ranks as ranking
import ./rational { Rational, one, zero }
import ./rules { exact, gain_along, is_above_least, is_running_loop, is_running_path }
import ./sums { amounts_entering }

// Nothing enters an edge that loses everything, or one that leads to a node with more than its
// demand, other than the destination.
pub spec fn all_that_is_sent_is_used(best: Best) -> Bool {
  every at, edge in best.network.edges {
    if is_above_least(edge, best.flows[at].entering.value()) {
      not edge.multiplier.value().at_most(zero())
        and (edge.to == best.destination or has_just_its_demand(best, Int(edge.to)))
    }
  }
}

spec fn has_just_its_demand(best: Best, node: Int) -> Bool {
  0 <= node < best.balances.size and best.balances[node] == best.network.demands[node]
}

pub spec fn every_running_loop_gains(best: Best) -> Bool {
  every path: List<EdgeId> {
    if is_running_loop(best.network.edges, amounts_entering(best.flows), path) {
      not gain_along(best.network.edges, path).at_most(one())
    }
  }
}

pub type Waste = wrong_prices | unused(EdgeId) | may_be_on_a_loop_that_gains_nothing(EdgeId)

// There can be too many loops to try, so this takes a price for each node as evidence. If no edge
// that carries flow loses by those prices, then no loop of them loses. One that breaks even would
// have to break even at each of its edges, and ranks show that those edges make no loop.
pub fn check(best: Best, prices: [Fraction]) fails Waste {
  claim if succeeds {
    all_that_is_sent_is_used(best) and every_running_loop_gains(best)
  }

  if prices.size != best.values.size or prices.any(price => not price.is_positive()) {
    fail :wrong_prices
  }

  check_all_is_used(best)

  breaks_even = List.filled_by(best.flows.size, at => {
    edge = best.network.edges[at]
    best.is_above_least(at) and edge.multiplier.mul(prices[Int(edge.to)]) == prices[Int(edge.from)]
  })

  ranks = ranking.falling_along(best.network, breaks_even)
  check_all_advance(best, prices, ranks)

  spec (edges, entering) = (best.network.edges, amounts_entering(best.flows))
  prove every path: List<EdgeId> {
    if is_running_loop(edges, entering, path) { not gain_along(edges, path).at_most(one()) }
  } by {
    loop_gains(edges, entering, exact(prices), ranks, path)
  }
}

fn check_all_is_used(best: Best) fails Waste {
  claim if succeeds { all_that_is_sent_is_used(best) }

  for at, edge in best.network.edges {
    if not best.is_above_least(at) { continue }
    to = Int(edge.to)
    is_wanted = edge.to == best.destination or best.balances[to] == best.network.demands[to]
    if not is_wanted or not edge.multiplier.is_positive() { fail :unused(EdgeId(at)) }
  }
}

fn check_all_advance(best: Best, prices: [Fraction], ranks: [Int]) fails Waste {
  claim if succeeds {
    all_advance(best.network.edges, amounts_entering(best.flows), exact(prices), ranks)
  }

  for at, edge in best.network.edges {
    if best.is_above_least(at) and not is_advancing(edge, prices, ranks) {
      fail :may_be_on_a_loop_that_gains_nothing(EdgeId(at))
    }
  }
}

fn is_advancing(edge: Edge, prices: [Fraction], ranks: [Int]) -> Bool {
  claim result
    == advances(Int(edge.from), Int(edge.to), edge.multiplier.value(), exact(prices), ranks)

  (from, to) = (Int(edge.from), Int(edge.to))
  (rank_before, rank_after) = (ranks[from], ranks[to])
  profit = edge.multiplier.mul(prices[to]).compare(prices[from])
  edge.multiplier.is_positive() and (profit > 0 or (profit == 0 and rank_after < rank_before))
}

// Going from one node to another with this gain either profits, or breaks even and falls in rank.
spec fn advances(from: Int, to: Int, gain: Rational, prices: [Rational], ranks: [Int]) -> Bool {
  opaque

  if not (0 <= min(from, to) and max(from, to) < min(prices.size, ranks.size)) { return false }
  after = gain.times(prices[to])
  not gain.at_most(zero())
    and (not after.at_most(prices[from]) or (after == prices[from] and ranks[to] < ranks[from]))
}

spec fn all_advance(edges: [Edge], entering: [Rational], prices: [Rational], ranks: [Int]) -> Bool {
  edges.size == entering.size and every at, edge in edges {
    not is_above_least(edge, entering[at])
      or advances(Int(edge.from), Int(edge.to), edge.multiplier.value(), prices, ranks)
  }
}

proof fn advances_join(
  start: Int,
  middle: Int,
  end: Int,
  first: Rational,
  second: Rational,
  prices: [Rational],
  ranks: [Int],
) {
  require advances(start, middle, first, prices, ranks),
    advances(middle, end, second, prices, ranks)
  claim advances(start, end, first.times(second), prices, ranks)

  algebra.product_is_positive(first, second)
  algebra.product_regroups(first, second, prices[end])
  algebra.positive_factor_keeps_order(first, second.times(prices[end]), prices[middle])
}

proof fn path_advances(
  edges: [Edge],
  entering: [Rational],
  prices: [Rational],
  ranks: [Int],
  path: [EdgeId],
) {
  spec last = path.size - 1
  spec (start, end) = (Int(edges[Int(path[0])].from), Int(edges[Int(path[last])].to))

  require all_advance(edges, entering, prices, ranks)
  require path.size > 0, is_running_path(edges, entering, path)
  decreases path.size

  claim advances(start, end, gain_along(edges, path), prices, ranks)

  (middle, gain) = (Int(edges[Int(path[last])].from), edges[Int(path[last])].multiplier.value())
  if last > 0 {
    path_advances(edges, entering, prices, ranks, path[..last])
    advances_join(start, middle, end, gain_along(edges, path[..last]), gain, prices, ranks)
  }
}

proof fn loop_gains(
  edges: [Edge],
  entering: [Rational],
  prices: [Rational],
  ranks: [Int],
  path: [EdgeId],
) {
  require all_advance(edges, entering, prices, ranks), is_running_loop(edges, entering, path)
  require every price in prices { not price.at_most(zero()) }
  claim not gain_along(edges, path).at_most(one())

  path_advances(edges, entering, prices, ranks, path)
  (gain, price) = (gain_along(edges, path), prices[Int(edges[Int(path[0])].from)])
  algebra.positive_factor_keeps_order(price, gain, one())
  algebra.product_commutes(gain, price)
  algebra.zero_and_one(price)
}
