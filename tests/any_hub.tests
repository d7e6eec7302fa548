// Hubs of every kind, with drawn numbers and their edges in any order. `maximize` checks each
// answer itself, so what these add is that it finds one, and in time.

import gainflow { Fraction, Network, NodeId }
import random
import ./helpers { has_better_detour, loosened, solved_with_commitments }

// What lies at the far ends of a hub's edges.
type Kind = supplies | customers | both | side_by_side | side_by_side_twice | gaining_loops
type Order = as_built | reversed | shuffled

const destination = NodeId(0)

type Draft {
  rng: random.Rng,
  // How many different yields there are. They rise in the order that they're drawn, and start over.
  yield_count: Int,
  // Whether an edge to or from a hub could carry everything, or only a few units.
  is_wide: Bool,
  supplies: List<Int> = [0],
  edges: List<(Int, Int, Int, Fraction)> = [],
}

fn Draft.node(edit self, supply: Int = 0) -> Int {
  @supplies.push(supply)
  @supplies.size - 1
}

fn Draft.few(edit self) -> Int { @rng.between(1, 9) }

fn Draft.edge(edit self, from: Int, to: Int, capacity: Int) {
  multiplier = Fraction(9 * @yield_count + @edges.size % @yield_count, 10 * @yield_count)
  @edges.push((from, to, capacity, multiplier))
}

fn Draft.spoke(edit self, from: Int, to: Int) {
  @edge(from, to, if @is_wide { 1 << 30 } else { @few() })
}

// Returns the nodes that the spokes meet at: the hub itself, or any number of feeders beside it.
fn Draft.feeders(edit self, hub: Int, spokes: Int, is_inward: Bool) -> List<Int> {
  count = @rng.choice([0, 0, 2, spokes.isqrt(), spokes / 3]) else 0
  if count == 0 { return [hub] }

  List.filled_by(count, _ => {
    (feeder, capacity) = (@node(), @few() * spokes / count)
    if is_inward { @edge(feeder, hub, capacity) } else { @edge(hub, feeder, capacity) }
    feeder
  })
}

fn Draft.add_supplies(edit self, hub: Int, count: Int) {
  feeders = @feeders(hub, count, is_inward: true)
  for number in 0..count { @spoke(@node(@few()), feeders[number % feeders.size]) }
}

fn Draft.add_customers(edit self, hub: Int, count: Int) {
  feeders = @feeders(hub, count, is_inward: false)
  for number in 0..count {
    customer = @node()
    @spoke(feeders[number % feeders.size], customer)
    @edge(customer, Int(destination), @few())
  }
}

fn Draft.add_side_by_side(edit self, from: Int, to: Int, count: Int) {
  for _ in 0..count { @edge(from, to, @few()) }
}

fn Draft.add_gaining_loops(edit self, hub: Int, count: Int) {
  for _ in 0..count {
    partner = @node()
    @spoke(hub, partner)
    @edges.push((partner, hub, @few(), Fraction(3, 2)))
  }
}

// The network has about `size` edges.
fn drawn(seed: u64, kind: Kind, order: Order, size: Int) -> Network {
  var rng = random.new(seed)
  (yield_count, is_wide) = (rng.choice([1, 100, size]) else 1, rng.below(2) == 0)
  var draft = Draft { rng, yield_count, is_wide }

  is_fed = kind is :supplies | :both | :gaining_loops
  hub = draft.node(if is_fed { 0 } else { draft.few() * size / 2 })
  match kind {
    :supplies => {
      draft.add_supplies(hub, size)
      draft.edge(hub, Int(destination), draft.few() * size / 4)
    }
    :customers => draft.add_customers(hub, size / 2)
    :both => {
      draft.add_supplies(hub, size / 3)
      draft.add_customers(hub, size / 3)
    }
    :side_by_side => draft.add_side_by_side(hub, Int(destination), size)
    :side_by_side_twice => {
      middle = draft.node()
      draft.add_side_by_side(hub, middle, size / 2)
      draft.add_side_by_side(middle, Int(destination), size / 2)
    }
    :gaining_loops => {
      draft.add_gaining_loops(hub, size / 2)
      draft.edge(hub, Int(destination), draft.few() * size / 4)
    }
  }

  match order {
    :as_built => {}
    :reversed => draft.edges.reverse()
    :shuffled => draft.rng.shuffle(edit draft.edges)
  }

  var network = Network()
  for supply in draft.supplies { _ = network.add_node(Fraction(supply)) }
  for (from, to, capacity, multiplier) in draft.edges {
    _ = network.add_edge(NodeId(from), NodeId(to), Fraction(capacity), multiplier)
  }

  network
}

test "a hub of any kind gets an answer in time, whatever its numbers and their order" {
  (kind, order) = (each(Kind.all), each(Order.all))
  seed = u64(100 * each(0, 1) + 10 * Int(kind) + Int(order))
  expect gainflow.maximize(drawn(seed, kind, order, 20_000), destination).delivered().is_positive()
}

test "where no loop gains, nothing takes a path through a hub while a better one has room" (
  seed: u64,
  kind: Kind,
  order: Order,
) {
  best = gainflow.maximize(drawn(seed, kind, order, 150), destination)
  expect kind == :gaining_loops or not has_better_detour(best)
}

test "a hub of any kind gets an answer in time with commitments, and keeps its share of them" {
  set_time_limit(120s)
  kind = each(Kind.all)
  var rng = random.new(u64(10 * Int(kind) + each(0, 1)))
  network = drawn(u64(rng.below(1000)), kind, :shuffled, 4000)
  _ = solved_with_commitments(edit rng, network)
}

test "with commitments too, nothing takes a path through a hub while a better one has room" (
  seed: u64,
  kind: Kind,
  order: Order,
) {
  var rng = random.new(seed)
  best = solved_with_commitments(edit rng, drawn(seed, kind, order, 150))
  expect kind == :gaining_loops or not has_better_detour(best)
}

test "a hub of any kind gets an answer in time when edges have no limit" {
  set_time_limit(120s)
  (kind, order) = (each(Kind.all), each(Order.all))
  var rng = random.new(u64(10 * Int(kind) + Int(order)))
  var network = loosened(edit rng, drawn(u64(rng.below(1000)), kind, order, 10_000))

  // This capacity leaves a most to deliver, whatever loops have lost theirs.
  outlet = network.add_node()
  _ = network.add_edge(destination, outlet, Fraction(10_000), Fraction(1))
  expect gainflow.maximize(network, outlet).delivered().is_positive()
}

// Here a node has many ways in, hubs reach each other, and loops gain, lose and break even.
test "hubs in a tangle get an answer" (seed: u64) {
  var rng = random.new(seed), network = Network()
  (node_count, hub_count) = (rng.between(3, 60), rng.between(1, 3))
  for _ in 0..node_count {
    _ = network.add_node(Fraction(rng.below(2) * rng.below(100)))
  }

  most_sixths = rng.between(5, 8)
  for _ in 0..rng.between(100, 300) {
    anywhere = NodeId(rng.below(node_count))
    likely_hub = NodeId(rng.below(if rng.below(4) == 0 { node_count } else { hub_count }))
    (from, to) = if rng.below(2) == 0 { (anywhere, likely_hub) } else { (likely_hub, anywhere) }
    capacity = Fraction(if rng.below(20) == 0 { 1000 } else { rng.below(7) })
    _ = network.add_edge(from, to, capacity, Fraction(rng.between(4, most_sixths), 6))
  }

  last = NodeId(node_count - 1)
  expect not network.supplies[last].exceeds(gainflow.maximize(network, last).delivered())
  _ = solved_with_commitments(edit rng, network)
}

test "a hub that also feeds a long line of customers serves them all in time" {
  var network = Network()
  (_, hub) = (network.add_node(), network.add_node(Fraction(1 << 30)))
  var end_of_line = hub
  for number in 0..1000 {
    customer = network.add_node()
    from = if number < 100 { hub } else { end_of_line }
    _ = network.add_edge(from, customer, Fraction(1 << 20), Fraction(997, 1000))
    _ = network.add_edge(customer, destination, Fraction(3), Fraction(1))
    if number >= 100 { end_of_line = customer }
  }

  expect gainflow.maximize(network, destination).delivered() == Fraction(3000)
}
