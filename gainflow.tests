import ./src/samples { fractions, network_of, shortfall_from }

// In these examples the destination is the last node.
fn solved(supplies: Str, edges: [(Int, Int, Str)], demands: Str = "") -> Best {
  network = network_of(supplies, edges, demands)
  maximize(network, NodeId(network.supplies.size - 1))
}

fn entering(found: Best) -> List<Fraction> { found.flows.map(flow => flow.entering) }

// ---- Paths, and what they deliver ----

expect solved("7", []).delivered() == Fraction(7)

test "losses and conversions multiply along a path" {
  found = solved("10 0 0", [(0, 1, "100 0.9"), (1, 2, "100 7/3")])
  expect found.flow(EdgeId(0)) == Flow { entering: Fraction(10), leaving: Fraction(9) }
  expect found.flow(EdgeId(1)) == Flow { entering: Fraction(9), leaving: Fraction(21) }
  expect found.delivered() == Fraction(21)
  expect found.values == fractions("2.1 7/3 1")
}

test "a capacity limits what enters, and supply that can't get through stays where it is" {
  found = solved("10 0 0", [(0, 1, "100 3"), (1, 2, "10 0.5")])
  expect entering(found) == fractions("10/3 10")
  expect found.balances == fractions("20/3 0 5")
  expect found.values == fractions("0 0 1")
}

test "the path with the best yield fills first" {
  found = solved("10 0", [(0, 1, "8 0.5"), (0, 1, "4 0.9"), (0, 1, "8 0.1")])
  expect entering(found) == fractions("6 4 0")
  expect found.values == fractions("0.5 1")
}

test "a poor conversion isn't used while a better one stands empty" {
  edges = [(0, 1, "9 2"), (0, 1, "9 10"), (1, 0, "9 0.05"), (1, 2, "10 1")]
  expect entering(solved("20 0 0", edges)) == fractions("0 1 0 10")
}

test "flow is taken back when another supply has no other way" {
  found = solved("1 2 0 0", [(0, 2, "9 1"), (1, 2, "9 0.5"), (2, 3, "1 1"), (0, 3, "9 0.9")])
  expect entering(found) == fractions("0 2 1 1")
  expect found.delivered() == Fraction(19, 10)
}

test "yields that no float could tell apart are still ranked" {
  found =
    solved("1 0", [(0, 1, "1 1"), (0, 1, "1 1.000000000000000000000000000001"), (0, 1, "1 1")])
  expect entering(found) == fractions("0 1 0")
}

test "an edge that's closed, loses everything or points the wrong way carries nothing" {
  found = solved("5 2", [(0, 1, "0 3"), (0, 1, "9 0"), (1, 0, "9 0.25")])
  expect entering(found) == fractions("0 0 0")
  expect found.delivered() == Fraction(2)
}

test "a copy of a network shares its ids, and can be changed without changing the original" {
  var original = Network()
  (plant, city) = (original.add_node(Fraction(10)), original.add_node())
  line = original.add_edge(plant, city, Fraction(4), Fraction(1, 2))
  expect maximize(original, city).delivered() == Fraction(2)

  var extended = copy original
  _ = extended.add_unlimited_edge(plant, city, Fraction(1, 4))
  found = maximize(extended, city)
  expect found.delivered() == Fraction(7, 2)
  expect found.flow(line).entering == Fraction(4) and found.value(plant) == Fraction(1, 4)
  expect original.edges.size == 1 and maximize(original, city).delivered() == Fraction(2)
}

// ---- Node values ----

test "an extra unit is worth what it frees for another route" {
  found = solved("1 0 0", [(0, 1, "9 0.5"), (1, 2, "0.5 2"), (0, 2, "9 0.75")])
  expect entering(found) == fractions("1 0.5 0")
  expect found.values == fractions("0.75 1.5 1")
}

test "an extra unit is worth nothing where the supply exactly fills the only edge" {
  expect solved("4 0", [(0, 1, "4 0.9")]).values == fractions("0 1")
}

test "a value is a rate, so a whole unit brings less if an edge fills up first" {
  edges = [(0, 1, "4 9/10")]
  (found, richer) = (solved("7/2 0", edges), solved("9/2 0", edges))
  expect found.delivered() == Fraction(63, 20) and found.value(NodeId(0)) == Fraction(9, 10)
  expect richer.delivered() == Fraction(18, 5) and richer.value(NodeId(0)).is_zero()
}

// ---- Gaining loops ----

test "a gaining loop feeds its surplus onward with no supply, up to its capacity" {
  found = solved("0 0 0", [(0, 1, "10 1.5"), (1, 0, "100 0.8"), (1, 2, "100 1")])
  expect entering(found) == fractions("10 12.5 2.5")
  expect found.delivered() == Fraction(5, 2)
  expect found.values == fractions("1.25 1 1")
}

test "a loop is limited by its narrowest edge, even if that one loses" {
  found = solved("0 0 0", [(0, 1, "100 1.5"), (1, 0, "5 0.8"), (1, 2, "100 1")])
  expect entering(found) == fractions("4 5 1")
}

test "a loop that barely gains is filled at once" {
  found = solved("0 0 0", [
    (0, 1, "1000000000000 1.000000000001"),
    (1, 0, "1000000000000 1"),
    (1, 2, "9 1"),
  ])
  expect found.delivered() == Fraction(1)
}

test "a loop through the destination delivers only what it gains" {
  found = solved("0 0", [(1, 0, "10 2"), (0, 1, "100 0.6")])
  expect entering(found) == fractions("10 20")
  expect found.delivered() == Fraction(2)
}

test "an edge from a node to itself is a loop too" {
  found = solved("0 0", [(0, 0, "4 1.5"), (0, 0, "4 0.5"), (0, 1, "9 1"), (1, 1, "1 2")])
  expect entering(found) == fractions("4 0 2 1")
  expect found.delivered() == Fraction(3)
}

test "a loop that loses or breaks even creates nothing" {
  way_back = each("100 0.49", "100 0.5")
  expect solved("0 0 0", [(0, 1, "10 2"), (1, 0, way_back), (1, 2, "9 1")]).delivered().is_zero()
}

test "of two loops that share an edge, the one that gains more gets it" {
  found = solved("0 0 0", [(0, 1, "10 1"), (1, 0, "8 1.25"), (1, 0, "8 2"), (0, 2, "99 1")])
  expect entering(found) == fractions("10 2 8 8.5")
}

test "a loop makes no more surplus than can be delivered" {
  found = solved("0 0 0", [(0, 1, "1000 1.5"), (1, 0, "1000 0.8"), (1, 2, "1 1")])
  expect entering(found) == fractions("4 5 1")
  expect found.balances == fractions("0 0 1")
}

test "a loop that can't reach the destination stays idle, and its supplies stay put" {
  found = solved("3 4 0", [(0, 1, "10 2"), (1, 0, "10 2")])
  expect entering(found) == fractions("0 0")
  expect found.balances == fractions("3 4 0")
}

test "nothing is converted just to be converted back" {
  found = solved("1 0", [(0, 1, "10 2"), (1, 0, "100 0.5")])
  expect entering(found) == fractions("1 0")
  expect entering(solved("1 0", [(1, 0, "100 0.5"), (0, 1, "10 2")])) == fractions("0 1")
}

// ---- The list of loops ----

test "the loops that run are listed in order, with their gains" {
  edges = [
    (1, 2, "9 1"),
    (0, 1, "9 3"),
    (2, 0, "9 0.5"),
    (2, 4, "1 1"),
    (3, 3, "1 2"),
    (4, 4, "1 2"),
  ]
  expect gaining_loops(solved("0 0 0 0 0", edges)) == [
    Loop { edges: [EdgeId(0), EdgeId(2), EdgeId(1)], gain: Fraction(3, 2) },
    Loop { edges: [EdgeId(5)], gain: Fraction(2) },
  ]
}

test "loops that share their widest edge are all listed" {
  found = solved("0 0 0", [(0, 1, "10 1"), (1, 0, "8 1.25"), (1, 0, "8 2"), (0, 2, "99 1")])
  expect gaining_loops(found).map(listed => listed.gain) == fractions("1.25 2")
}

test "a gaining loop isn't listed if one of its edges carries just its least amount" {
  found = solved("0 0", [(1, 0, "4 2 4"), (0, 1, "10 1")])
  expect entering(found) == fractions("4 8")
  expect gaining_loops(found).is_empty()
}

// ---- Demands and least amounts ----

// The nodes are a plant, a town, a village with no edges, and the destination.
fn plant_and_town(supplies: Str, demands: Str) -> Best {
  solved(supplies, [(0, 1, "200 0.9"), (0, 3, "100 0.8")], demands)
}

test "a town is supplied before power is sold, and a unit there is worth what it frees" {
  found = plant_and_town("100 0 9 0", demands: "0 45 5 0")
  expect found.delivered() == Fraction(40)
  expect entering(found) == fractions("50 50")
  expect found.balances == fractions("0 45 9 40")
  expect found.values == fractions("4/5 8/9 0 1")
}

test "a demand that takes the whole supply leaves the values as they were" {
  found = plant_and_town("100 0 9 0", demands: "0 90 5 0")
  expect found.delivered() == Fraction(0)
  expect found.values == fractions("4/5 8/9 0 1")
}

test "with cash as the destination, demand is met the cheapest way, and values are prices" {
  edges = [(3, 0, "600 1/10"), (3, 1, "10000 1/50"), (0, 2, "100 9/10"), (1, 2, "100 19/20")]
  found = solved("0 0 0 10000", edges, demands: "0 0 92 0")
  expect found.delivered() == Fraction(7400)
  expect entering(found) == fractions("600 2000 60 40")
  expect found.values == fractions("900/19 50 1000/19 1")
}

fn three_lines_to_a_hub(onward: Str) -> Best {
  solved("100 0 0", [(0, 1, "30 0.9"), (0, 1, "50 0.5 20"), (0, 1, "5 0 1"), (1, 2, onward)])
}

test "a poor edge takes in just its least amount, even if it loses everything" {
  found = three_lines_to_a_hub("28 1")
  expect found.delivered() == Fraction(28)
  expect entering(found) == fractions("20 20 1 28")
}

test "a least amount may force waste, but no more than it must" {
  found = three_lines_to_a_hub("6 1")
  expect found.delivered() == Fraction(6)
  expect entering(found) == fractions("0 20 1 6")
  expect found.balance(NodeId(1)) == Fraction(4)
}

fn forced_loop(supplies: Str) -> Best { solved(supplies, [(1, 0, "10 0.5 8"), (0, 1, "10 1")]) }

test "a least amount may force flow round a loop that loses, which isn't listed" {
  found = forced_loop("0 5")
  expect found.delivered() == Fraction(1)
  expect entering(found) == fractions("8 4")
  expect gaining_loops(found).is_empty()
}

fn fed_by_a_loop(demands: Str) -> Best {
  solved("0 0 0", [(0, 1, "10 1.5"), (1, 0, "100 1"), (0, 2, "100 1")], demands)
}

test "a gaining loop feeds demands, and what's delivered includes the destination's" {
  found = fed_by_a_loop("0 3 2")
  expect found.delivered() == Fraction(2)
  expect entering(found) == fractions("10 12 2")
  expect gaining_loops(found).map(listed => listed.gain) == fractions("3/2")
}

// ---- Edges with no limit ----

test "dollars go by way of rupiah, however many rupiah that takes" {
  found = solved("10000 0 0", [(0, 1, "none 16000"), (1, 2, "none 1/17500"), (0, 2, "10000 9/10")])
  expect found.delivered() == Fraction(64_000, 7)
  expect entering(found) == fractions("10000 160000000 0")
  expect found.values == fractions("32/35 1/17500 1")
  expect found.network.edges.map(edge => edge.capacity) == [none, none, Fraction(10_000)]
}

test "a line with no limits carries amounts of any size" {
  (multiplier, end) = each(("1000", "1" + "0".repeat(90)), ("1/1000", "1/1" + "0".repeat(90)))
  numbers = "none {multiplier}"
  found = solved("1" + " 0".repeat(30), List.filled_by(30, at => (at, at + 1, numbers[..])))
  expect found.delivered() == Fraction.read(end)
  expect found.value(NodeId(0)) == Fraction.read(end)
}

// The nodes are water power, gas power, the city and cash.
fn with_unlimited_gas(demand: Int) -> Best {
  edges = [(3, 0, "600 1/10"), (3, 1, "none 1/50"), (0, 2, "none 9/10"), (1, 2, "none 19/20")]
  solved("0 0 0 10000", edges, demands: "0 0 {demand} 0")
}

test "gas with no limit meets a demand until the cash runs out" {
  expect with_unlimited_gas(92).delivered() == Fraction(7400)
  expect with_unlimited_gas(200).delivered() == Fraction(32_600, 19)
  expect with_unlimited_gas(each(92, 200)).values == fractions("900/19 50 1000/19 1")
  expect shortfall_from(() => with_unlimited_gas(300)).share == Fraction(1163, 1500)
}

test "an edge with no limit may have a least amount, even one that can't be kept" {
  found = solved("100 0", [(0, 1, "none 1/2 60"), (0, 1, "100 9/10")])
  expect found.delivered() == Fraction(66)
  expect entering(found) == fractions("60 40")
  expect found.value(NodeId(0)) == Fraction(9, 10)

  short = shortfall_from(() => solved("100 0", [(0, 1, "none 1/2 1000"), (0, 1, "100 9/10")]))
  expect short.share == Fraction(1, 10)
}

// ---- Loops with no limit ----

test "one capacity is enough to limit a gaining loop" {
  found = solved("0 0 0", [(0, 1, "10 3/2"), (1, 0, "none 1"), (0, 2, "none 1")])
  expect found.delivered() == Fraction(5)
  expect entering(found) == fractions("10 15 5")
  expect gaining_loops(found).map(listed => listed.gain) == fractions("3/2")
}

test "a gaining loop is limited by its one capacity, even if that edge loses" {
  found = solved("0 0 0", [(0, 1, "none 3"), (1, 0, "12 1/2"), (0, 2, "none 1")])
  expect entering(found) == fractions("4 12 2")
}

test "a loop with no limit that breaks even or loses creates nothing, and carries nothing" {
  way_back = each("none 1/2", "none 0.49")
  found = solved("100 0 0", [(0, 1, "none 2"), (1, 0, way_back), (1, 2, "10 1")])
  expect found.delivered() == Fraction(10)
  expect entering(found) == fractions("5 0 10")
  expect found.values == fractions("0 0 1")
}

test "a gaining loop with no limit makes just what a narrow line can take" {
  found = solved("0 0 0", [(0, 1, "none 1.5"), (1, 0, "none 0.8"), (1, 2, "1 1")])
  expect entering(found) == fractions("4 5 1")
  expect found.values == fractions("0 0 1")
  expect gaining_loops(found).map(listed => listed.gain) == fractions("1.2")
}

test "a loop with no limit makes enough, however little it gains and however much is lost" {
  (tiny, huge) = ("0." + "0".repeat(59) + "1", "1" + "0".repeat(60))
  edges = [(0, 0, "none 1{tiny[1..]}"), (0, 1, "none {tiny}"), (1, 2, "{huge} 1")]
  found = solved("0 0 0", edges.map(edge => (edge.0, edge.1, edge.2[..])))
  expect entering(found) == fractions("1{"0".repeat(180)} 1{"0".repeat(120)} {huge}")
}

test "a gaining loop with no limit stays idle if nothing needs it" {
  found = solved("0 0 5", [(0, 1, "none 2"), (1, 0, "none 2"), (2, 0, "none 1"), (1, 2, "none 0")])
  expect entering(found) == fractions("0 0 0 0")
  expect found.delivered() == Fraction(5)
}

test "a loop with no limit keeps any commitment that it reaches, but not one behind a capacity" {
  edges = [(0, 0, "none 2"), (0, 1, "none 1/2"), (0, 1, "none 0 7"), (1, 2, "4 1")]
  expect entering(solved("0 0 0", edges, demands: "0 1000 4")) == fractions("2015 2008 7 4")

  short = shortfall_from(() => solved("0 0 0", edges, demands: "0 1000 5"))
  expect short.share == Fraction(4, 5)
  expect short.weights[..2] == fractions("0 0")
}

test "a loop with no limit sends its surplus by the path with the best yield" {
  side_by_side = [(0, 0, "none 1.01"), (0, 1, "none 0.001"), (0, 1, "none 1")]
  expect entering(solved("0 0 0", side_by_side, demands: "0 10 0")) == fractions("1000 0 10")

  detour = [(0, 0, "none 1.01"), (0, 1, "none 0.5"), (0, 2, "none 0.9"), (2, 1, "none 0.9")]
  expect entering(solved("0 0 0 0", detour, demands: "0 81 0 0")) == fractions("10000 0 100 90")
}

test "a loop with no limit sends a poor edge just its least amount, and the rest the best way" {
  edges = [(0, 0, "none 101/100"), (0, 1, "none 1/2 4"), (0, 1, "none 1")]
  expect entering(solved("0 0 0", edges, demands: "0 10 0")) == fractions("1200 4 8")
}

// ---- Shortfalls ----

test "a town that needs more than the plant can bring gets a share, and weights that show why" {
  found = shortfall_from(() => plant_and_town("100 0 9 0", demands: "0 108 5 0"))
  expect found.share == Fraction(5, 6)
  expect "{found}" == "only 5/6 of the commitments can be kept"

  (plant, town, village) =
    (found.weight(NodeId(0)), found.weight(NodeId(1)), found.weight(NodeId(2)))
  expect town.is_positive() and plant == town.mul(Fraction(9, 10)) and village.is_zero()
}

test "a shortfall is the same whichever node is the destination" {
  network = network_of("100 0 9 0", [(0, 1, "200 0.9"), (0, 3, "100 0.8")], demands: "0 108 5 0")
  destination = NodeId(each(0..4))
  found = shortfall_from(() => maximize(network, destination))
  expect found.share == Fraction(5, 6)
  expect found == shortfall_from(() => maximize(network, NodeId(0)))
}

// Returns the share, and whether each weight is positive.
fn two_nodes_apart(supplies: Str) -> (Fraction, List<Bool>) {
  found = shortfall_from(() => solved(supplies, [], demands: "2 5"))
  (found.share, found.weights.map(weight => weight.is_positive()))
}

test "the weights show only what holds back the share, so a node whose weight is 0 may be short" {
  expect two_nodes_apart("1 3") == (Fraction(1, 2), [true, false])
  expect two_nodes_apart("1 100") == (Fraction(1, 2), [true, false])
  expect two_nodes_apart("2 3") == (Fraction(3, 5), [false, true])
}

test "one demand that nothing can reach makes the share 0, however short the others are" {
  found = shortfall_from(() => plant_and_town("100 0 0 0", demands: each("0 45 5 0", "0 108 5 0")))
  expect "{found}" == "only 0 of the commitments can be kept"
}

test "a least amount or the destination's own demand can fall short too" {
  expect shortfall_from(() => forced_loop("0 3")).share == Fraction(3, 4)
  expect shortfall_from(() => fed_by_a_loop("0 3 3")).share == Fraction(5, 6)
}

test "an edge whose least amount is its capacity may carry more than its share of that" {
  // The first edge is the only way to the demand, and the second only wastes.
  edges = [(0, 1, "4 1 4"), (0, 1, "2 0.5 2")]
  expect shortfall_from(() => solved("5 0", edges, demands: "0 9")).share == Fraction(1, 2)
}

test "of shares that no float could tell apart, the least is found" {
  (tiny, edges) = ("0".repeat(29), [(0, 3, "none 1"), (1, 4, "none 1"), (2, 5, "none 1")])
  demands = "0 0 0 3.{tiny}1 3.{tiny}3 3.{tiny}2"
  expect shortfall_from(() => solved("1 1 1 0 0 0", edges, demands)).share
    == Fraction(1).div(fractions(demands)[4])
}

// ---- Refusals ----

fn refusal_of_edge(from: Int, to: Int) -> Text {
  var network = network_of("0 0", [])
  _ = network.add_edge(NodeId(from), NodeId(to), Fraction(1), Fraction(1)) catch e { return "{e}" }
  "accepted"
}

fn refusal_of_destination(node: Int) -> Text {
  _ = maximize(network_of("0 0", []), NodeId(node)) catch e { return "{e}" }
  "accepted"
}

test "a refusal names the node that's unknown" {
  expect refusal_of_edge(0, 5) == "the network has no node 5"
  expect refusal_of_edge(6, 1) == "the network has no node 6"
  expect refusal_of_edge(6, 5) == "the network has no node 6"
  expect refusal_of_destination(7) == "the network has no node 7"
}

expect maximize(Network(), NodeId(0)) fails :unknown_node(_)

test "an unknown destination is refused, even if the commitments can't be kept" {
  expect maximize(network_of("0", [], demands: "1"), NodeId(1)) fails :unknown_node(_)
}

fn loop_refused_in(solve: fn() -> Best fails InputError | Shortfall) -> List<Int> {
  _ = solve() catch :endless_gain(edges) { return edges.map(edge => Int(edge)) }
  panic("there was a best flow")
}

test "a network with no most to deliver is refused, with the loop that's the cause" {
  edges = [
    (0, 0, "none 2"),
    (0, 3, "5 1"),
    (2, 1, "none 1"),
    (1, 2, "none 1.5"),
    (1, 3, "none 0.1"),
  ]
  expect loop_refused_in(() => solved("0 0 0 0", edges)) == [2, 3]
  expect loop_refused_in(() => solved("0", [(0, 0, "none 1.01")], demands: "9")) == [0]
}

test "a shortfall comes before a refusal for endless gain" {
  edges = [(1, 1, "none 2"), (1, 0, "3 1")]
  expect shortfall_from(() => solved("0 0", edges, demands: "4 0")).share == Fraction(3, 4)
}

test "solving again at a shortfall's share may be refused for endless gain" {
  edges = [(1, 1, "none 2")]
  expect shortfall_from(() => solved("1 0", edges, demands: "2 0")).share == Fraction(1, 2)
  expect loop_refused_in(() => solved("1 0", edges, demands: "1 0")) == [0]
}
