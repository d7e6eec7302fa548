// A flow that's being worked on, and the ways in which it can still change. The commitments are set
// aside: an edge is empty when it carries its least amount, and a node is in debt when it has less
// than its demand.

import ./amount as amounts { Amount }
import ./fraction { Fraction }
import ./network { Edge, EdgeId, Network }
import ./score as scores

// A way to move something from one node to another. A forward arc adds to what its edge carries. A
// backward one takes some of that back, which uses it up at the edge's end and frees it at the
// start.
pub data Arc { from: Size, to: Size, gain: Fraction, score: Int, edge: Size, is_backward: Bool }

pub type ArcId = index of Residual.arcs

pub type Residual {
  edges: [Edge],
  pub readonly arcs: List<Arc>,
  pub readonly arcs_from: List<List<ArcId>>,
  pub readonly arcs_to: List<List<ArcId>>,
  // What may enter each edge above its least amount, if there's a limit, and what does.
  capacities: List<Amount?>,
  pub readonly entering: List<Amount>,
  is_full: List<Bool>,
  // What each node has left above its demand.
  pub readonly balances: List<Amount>,
}

// Starts with every edge empty and closed, and with no supplies.
pub fn Residual.new(network: Network) -> Residual {
  Residual {
    edges: network.edges,
    arcs: [],
    arcs_from: List.filled(network.supplies.size, []),
    arcs_to: List.filled(network.supplies.size, []),
    capacities: network.edges.map(edge => edge.capacity.map(most => Amount(most.sub(edge.least)))),
    entering: List.filled(network.edges.size, Amount(Fraction(0))),
    is_full: network.edges.map(edge => edge.capacity == edge.least),
    balances: List.filled(network.supplies.size, Amount(Fraction(0))),
  }
}

// Adds the arcs of the chosen edges, apart from those that nothing could get through.
pub fn Residual.open(edit self, is_chosen: fn(Edge) -> Bool) {
  (edges, nothing) = (@edges, Fraction(0))
  for at, edge in edges {
    if not is_chosen(edge) or edge.is_filled_by(nothing) or edge.multiplier.is_zero() { continue }

    // `opposite` relies on the backward arc coming straight after the forward one.
    (from, to) = (Int(edge.from), Int(edge.to))
    (inverse, score) = (Fraction(1).div(edge.multiplier), scores.of(edge.multiplier))
    @add_arc(Arc { from, to, gain: edge.multiplier, score, edge: at, is_backward: false })
    @add_arc(Arc { from: to, to: from, gain: inverse, score: -score, edge: at, is_backward: true })
  }
}

fn Residual.add_arc(edit self, take arc: Arc) {
  id = ArcId(@arcs.size)
  @arcs_from[arc.from].push(id)
  @arcs_to[arc.to].push(id)
  @arcs.push(arc)
}

// Gives each node its supply and what least amounts bring it, less its demand and what they take.
pub fn Residual.add_supplies(edit self, network: Network) {
  for node, edit balance in @balances {
    balance = balance.add(Amount(network.supplies[node].sub(network.demands[node])))
  }

  for edge in network.edges {
    if edge.least.is_zero() { continue }

    (from, to) = (Int(edge.from), Int(edge.to))
    @balances[from] = @balances[from].sub(Amount(edge.least))
    @balances[to] = @balances[to].add(Amount(edge.least.mul(edge.multiplier)))
  }
}

// Adds `more` times each supply and capacity. No arc with room may gain by the prices, and an edge
// that would is kept full.
pub fn Residual.stretch(edit self, network: Network, more: Amount, prices: [Fraction]) {
  for node, edit balance in @balances { balance = balance.add(more.mul(network.supplies[node])) }

  var tab = @new_tab()
  for id in @forward_arcs() {
    capacity = network.edges[id.edge].capacity else continue
    stays_full = not @has_room(id) and prices[id.to].mul(id.gain).exceeds(prices[id.from])
    added = more.mul(capacity)
    @capacities[id.edge] = @capacities[id.edge].map(before => before.add(added))
    @is_full[id.edge] = false
    if stays_full { @send_on_tab(edit tab, id, added) }
  }

  @close_tab(tab)
}

// For each arc in turn, moves the surplus or debt at its first node to its last, as far as there's
// room.
pub fn Residual.move_balances(edit self, arcs: [ArcId]) {
  var tab = @new_tab()
  for id in arcs {
    @settle(edit tab, id.from)
    (balance, back) = (@balances[id.from], @opposite(id))
    if balance.is_positive() {
      @send_on_tab(edit tab, id, balance.fitted(@room(id)))
    } else if balance.is_negative() {
      @send_on_tab(edit tab, back, balance.neg().mul(id.gain).fitted(@room(back)))
    }
  }

  @close_tab(tab)
}

// Changes that have yet to be made to the balances. A hub's balance can have thousands of digits,
// so a pass over all of its edges is far quicker if their changes are first added to each other.
// It's the idea of a Total (total.stet), for each node's Amount.
type Tab = List<Amount>

fn Residual.new_tab(self) -> Tab { List.filled(@node_count(), Amount(Fraction(0))) }

fn Residual.send_on_tab(edit self, edit tab: Tab, id: ArcId, amount: Amount) {
  (from, to) = (id.from, id.to)
  tab[from] = tab[from].sub(amount)
  tab[to] = tab[to].add(@carry([id], amount))
  for node in [from, to] {
    if tab[node].is_long() { @settle(edit tab, node) }
  }
}

fn Residual.settle(edit self, edit tab: Tab, node: Size) {
  @balances[node] = @balances[node].add(replace(edit tab[node], Amount(Fraction(0))))
}

fn Residual.close_tab(edit self, take tab: Tab) {
  for node in 0..tab.size { @settle(edit tab, node) }
}

// All that enters each edge, including its least amount.
pub fn Residual.whole_flow(self) -> List<Fraction> {
  List.filled_by(@edges.size, at => @entering[at].to_fraction().add(@edges[at].least))
}

pub fn Residual.node_count(self) -> Size { @balances.size }

pub fn Residual.nodes(self) -> List<Size> { List.filled_by(@node_count(), node => node) }

pub fn Residual.forward_arcs(self) -> List<ArcId> {
  List.filled_by(@arcs.size, at => ArcId(at)).filter(id => not id.is_backward)
}

// The other arc of the same edge. `open` adds them in pairs, with the forward one first.
pub fn Residual.opposite(self, id: ArcId) -> ArcId {
  ArcId(if id.is_backward { Int(id) - 1 } else { Int(id) + 1 })
}

// Runs a search while the ends of every arc are swapped, so that the routes which it finds to some
// nodes are really the routes from them.
pub fn Residual.with_arcs_turned<Found: Owned>(edit self, search: fn(Residual) -> Found) -> Found {
  @turn_arcs()
  found = search(self)
  @turn_arcs()
  found
}

fn Residual.turn_arcs(edit self) {
  for edit arc in @arcs { swap(edit arc.from, edit arc.to) }
  swap(edit @arcs_from, edit @arcs_to)
}

pub fn Residual.has_debts(self) -> Bool { @balances.any(balance => balance.is_negative()) }

pub fn Residual.has_room(self, id: ArcId) -> Bool {
  if id.is_backward { not @entering[id.edge].is_zero() } else { not @is_full[id.edge] }
}

// How much more may enter an arc, or none if there's no limit.
fn Residual.room(self, id: ArcId) -> Amount? {
  entering = @entering[id.edge]
  if id.is_backward { return entering.mul(@edges[id.edge].multiplier) }
  if @capacities[id.edge] is some(capacity) { capacity.sub(entering) } else { none }
}

pub fn Residual.gain_along(self, path: [ArcId]) -> Fraction {
  var gain = Fraction(1)
  for id in path { gain = gain.mul(id.gain) }
  gain
}

// Takes a loop that was followed against its flow. Returns its edges in the order that flow takes
// them, from the one that was added first.
pub fn Residual.edges_of_loop(self, upstream: [ArcId]) -> List<EdgeId> {
  edges = upstream.reversed().map(id => EdgeId(id.edge))
  first = edges.find_min_by(edge => edge) else panic("a loop has an edge")
  edges[first..] + edges[..first]
}

// The most that can enter a path without overfilling any of its arcs, or none if there's no limit.
pub fn Residual.room_along(self, path: [ArcId]) -> Amount? {
  require not path.is_empty()

  var room = @room(path[path.size - 1])
  for id in reverse path[..path.size - 1] {
    room = if room is some(onward) { onward.div(id.gain).fitted(@room(id)) } else { @room(id) }
  }

  room
}

// The same, but no more than would pay any debt at the path's end.
pub fn Residual.wanted_along(self, path: [ArcId]) -> Amount? {
  require not path.is_empty()

  balance = @balances[path[path.size - 1].to]
  if not balance.is_negative() { return @room_along(path) }
  balance.neg().div(@gain_along(path)).fitted(@room_along(path))
}

// As much of what an arc's first node has left as the arc has room for.
pub fn Residual.surplus_that_fits(self, id: ArcId) -> Amount {
  @balances[id.from].fitted(@room(id))
}

// Takes `amount` from a path's first node, and gives what becomes of it to the last.
pub fn Residual.send(edit self, path: [ArcId], amount: Amount) {
  require not path.is_empty()

  arriving = @carry(path, amount)
  (first, last) = (path[0].from, path[path.size - 1].to)
  @balances[first] = @balances[first].sub(amount)
  @balances[last] = @balances[last].add(arriving)
}

// Changes what a path's edges carry, but no balance. Returns what arrives at its end.
fn Residual.carry(edit self, path: [ArcId], amount: Amount) -> Amount {
  var carried = amount
  for id in path {
    arriving = carried.mul(id.gain)
    edit entering = @entering[id.edge]
    entering = if id.is_backward { entering.sub(arriving) } else { entering.add(carried) }
    @is_full[id.edge] = @capacities[id.edge] is some(capacity) and entering.equals(capacity)
    carried = arriving
  }

  carried
}

// Sends all that a path has room for, even if that leaves its first node in debt.
pub fn Residual.fill(edit self, path: [ArcId]) {
  @send(path, @room_along(path) else panic("a path with no limit is never filled"))
}

// Pays as much of any debt at an arc's last node as the arc has room for, even if that leaves its
// first node in debt.
pub fn Residual.pass_debt_back(edit self, id: ArcId) {
  balance = @balances[id.to]
  if balance.is_negative() { @send([id], balance.neg().div(id.gain).fitted(@room(id))) }
}
