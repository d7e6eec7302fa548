import ./samples { fractions, network_of }

// Node 0 has a good but narrow line to the destination, and a poor but wide one. Node 2 has none.
fn two_lines() -> Network { network_of("10 0 3", [(0, 1, "4 0.9"), (0, 1, "8 0.5")]) }

fn verdict(network: Network, entering: Str, values: Str) -> Text {
  _ = certify(network, NodeId(1), fractions(entering), fractions(values)) catch flaw {
    return "{flaw}"
  }

  "best"
}

test "a proposal that passes gets its outflows and balances" {
  best = certify(two_lines(), NodeId(1), fractions("4 6"), fractions("0.5 1 0"))
  expect best.flow(EdgeId(0)) == Flow { entering: Fraction(4), leaving: Fraction(18, 5) }
  expect best.flow(EdgeId(1)) == Flow { entering: Fraction(6), leaving: Fraction(3) }
  expect best.balances == fractions("0 6.6 3")
  expect best.delivered() == Fraction(33, 5)
  expect best.value(NodeId(0)) == Fraction(1, 2)
  expect best.balance(NodeId(2)) == Fraction(3)
}

fn verdict_on_two_lines(entering: Str, values: Str) -> Text {
  verdict(two_lines(), entering, values)
}

test verdict_on_two_lines {
  "4", "0.5 1 0"    => "wrong_size"
  "4 6", "0.5 1"    => "wrong_size"
  "5 5", "0.5 1 0"  => "outside_capacity(0)"
  "4 -1", "0.5 1 0" => "outside_capacity(1)"
  "4 7", "0.5 1 0"  => "overdrawn(0)"
  "3 7", "0.5 1 0"  => "should_carry_more(0)"
  "4 6", "0.4 1 0"  => "should_carry_more(1)"
  "4 6", "0.9 1 0"  => "should_carry_less(1)"
  "4 5", "0.5 1 0"  => "wastes_value(0)"
  "0 0", "0 0 0"    => "wrong_value(1)"
  "4 6", "1 2 0"    => "wrong_value(1)"
  "4 6", "0.5 1 -1" => "wrong_value(2)"
}

test "a value that proves the flow best is still refused if an extra unit couldn't earn it" {
  exact_fit = network_of("4 0", [(0, 1, "4 0.9")])
  expect verdict(exact_fit, "4", "0 1") == "best"
  expect verdict(exact_fit, "4", each("0.9 1", "0.1 1")) == "wrong_value(0)"
}

test "no values can pass off a gaining loop that's left idle" {
  idle_loop = network_of("0 0", [(0, 1, "5 2"), (1, 0, "5 1")])
  value = each("0", "1", "1.5", "2", "3")
  expect verdict(idle_loop, "0 0", "{value} 1").starts_with("should_carry_more")
}

test "an edge that loses everything is no route back to the destination" {
  dump = network_of("0 0 1", [(2, 0, "1 0"), (2, 1, "1 0")])
  expect verdict(dump, "1 0", "0 1 0") == "best"
  expect verdict(dump, "1 0", "5 1 0") == "wrong_value(0)"
}

test "two nodes can't earn their values by passing a unit to each other" {
  stranded = network_of("0 0 0", [(0, 2, "1 1"), (2, 0, "1 1")])
  expect verdict(stranded, "0 0", "1 1 1") == "wrong_value(0)"

  flows = flows_from(stranded.edges, fractions("0 0"))
  (first, second) = (each(0..3), each(0..3))
  ways_out = [
    Exit { edge: 0, hops: first },
    Exit { edge: 0, hops: 0 },
    Exit { edge: 1, hops: second },
  ]
  expect check_values_are_earned(
    stranded,
    NodeId(1),
    flows,
    fractions("1 1 1"),
    ways_out,
  ) fails :wrong_value(_)
}

// Node 0 has a demand of 2, and the poor line has to take in 3.
fn verdict_with_commitments(entering: Str, values: Str) -> Text {
  network = network_of("8 0", [(0, 1, "4 0.9"), (0, 1, "8 0.5 3")], demands: "2 0")
  verdict(network, entering, values)
}

test verdict_with_commitments {
  "3 3", "0.9 1" => "best"
  "4 2", "0.5 1" => "below_least(1)"
  "4 3", "0.9 1" => "below_demand(0)"
  "2 4", "0.9 1" => "should_carry_less(1)"
  "2 3", "0.9 1" => "wastes_value(0)"
}

test "a value can't be earned by taking back a least amount" {
  forced = network_of("0 5", [(1, 0, "9 0.5 4")], demands: "2 0")
  expect verdict(forced, "4", "0 1") == "best"
  expect verdict(forced, "4", "2 1") == "wrong_value(0)"
}

test "an edge with no limit is never full, so it can't be said to add value" {
  open = network_of("8 0", [(0, 1, "none 0.5")])
  expect verdict(open, "8", "0.5 1") == "best"
  expect verdict(open, "8", "0 1") == "should_carry_more(0)"
  expect verdict(open, "9", "0.5 1") == "overdrawn(0)"
}
