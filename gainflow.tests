import ./src/samples { fractions, network_of }

// In these examples the destination is the last node.
fn solved(supplies: Str, edges: [(Int, Int, Str)]) -> Best {
  network = network_of(supplies, edges)
  maximize(network, NodeId(network.supplies.size - 1))
}

fn entering(found: Best) -> List<Fraction> { found.flows.map(flow => flow.entering) }

test "losses and conversions multiply along a path" {
  found = solved("10 0 0", [(0, 1, "100 0.9"), (1, 2, "100 7/3")])
  expect found.flow(EdgeId(0)) == Flow { entering: Fraction(10), leaving: Fraction(9) }
  expect found.flow(EdgeId(1)) == Flow { entering: Fraction(9), leaving: Fraction(21) }
  expect found.delivered() == Fraction(21)
  expect found.values == fractions("2.1 7/3 1")
}

test "a capacity limits what enters, and supply that can't get through stays where it is" {
  found = solved("10 0 0", [(0, 1, "100 3"), (1, 2, "10 0.5")])
  expect entering(found) == fractions("10/3 10")
  expect found.balances == fractions("20/3 0 5")
  expect found.values == fractions("0 0 1")
}

test "the path with the best yield fills first" {
  found = solved("10 0", [(0, 1, "8 0.5"), (0, 1, "4 0.9"), (0, 1, "8 0.1")])
  expect entering(found) == fractions("6 4 0")
  expect found.values == fractions("0.5 1")
}

test "flow is taken back when another supply has no other way" {
  found = solved("1 2 0 0", [(0, 2, "9 1"), (1, 2, "9 0.5"), (2, 3, "1 1"), (0, 3, "9 0.9")])
  expect entering(found) == fractions("0 2 1 1")
  expect found.delivered() == Fraction(19, 10)
}

test "an extra unit is worth what it frees for another route" {
  found = solved("1 0 0", [(0, 1, "9 0.5"), (1, 2, "0.5 2"), (0, 2, "9 0.75")])
  expect entering(found) == fractions("1 0.5 0")
  expect found.values == fractions("0.75 1.5 1")
}

test "an extra unit is worth nothing where the supply exactly fills the only edge" {
  expect solved("4 0", [(0, 1, "4 0.9")]).values == fractions("0 1")
}

test "yields that no float could tell apart are still ranked" {
  found =
    solved("1 0", [(0, 1, "1 1"), (0, 1, "1 1.000000000000000000000000000001"), (0, 1, "1 1")])
  expect entering(found) == fractions("0 1 0")
}

test "an edge that's closed, loses everything or points the wrong way carries nothing" {
  found = solved("5 2", [(0, 1, "0 3"), (0, 1, "9 0"), (1, 0, "9 0.25")])
  expect entering(found) == fractions("0 0 0")
  expect found.delivered() == Fraction(2)
}

expect solved("7", []).delivered() == Fraction(7)
expect maximize(Network(), NodeId(0)) fails :unknown_node(_)
