import ./samples { fractions, network_of }

// Node 0 has 6. Node 1 needs 4, by a line that halves, and an edge that loses everything needs 2.
fn verdict(weights: Str, entering: Str) -> Text {
  verdict_in_parts(weights, entering, entering.words().map(_ => "0").join(" "))
}

fn verdict_in_parts(weights: Str, fixed: Str, growing: Str) -> Text {
  network = network_of("6 0", [(0, 1, "9 0.5"), (0, 1, "3 0 2")], demands: "0 4")
  flow = Stretched { fixed: fractions(fixed), growing: fractions(growing) }
  found = certify(network, fractions(weights), flow) catch flaw { return "{flaw}" }
  "{found}"
}

// The weights "1 2" leave 3/5, so the flow has a supply of 10, and capacities of 15 and 5.
test verdict {
  "1 2", "8 2"     => "only 3/5 of the commitments can be kept"
  "3 6", "8 2"     => "only 3/5 of the commitments can be kept"
  "1", "8 2"       => "wrong_size"
  "1 2", "8"       => "wrong_size"
  "-1 2", "8 2"    => "negative_weight(0)"
  "0 0", "8 2"     => "nothing_is_short"
  "1 1", "8 2"     => "nothing_is_short"
  "1 2", "8.1 1.9" => "edge_not_kept(1)"
  "1 2", "0 5.1"   => "edge_not_kept(1)"
  "1 2", "-1 2"    => "edge_not_kept(0)"
  "1 2", "8.1 2"   => "node_not_kept(0)"
  "1 2", "7.9 2.1" => "node_not_kept(1)"
}

// The stretch is 5/3. Only the whole of an amount matters, so either part may be negative.
test verdict_in_parts {
  "1 2", "-2 2", "6 0"    => "only 3/5 of the commitments can be kept"
  "1 2", "13 -3", "-3 3"  => "only 3/5 of the commitments can be kept"
  "1 2", "8 2", "0 -0.01" => "edge_not_kept(1)"
  "1 2", "0 0.01", "0 3"  => "edge_not_kept(1)"
  "1 2", "0 0", "0 3.01"  => "edge_not_kept(1)"
  "1 2", "8 2", "0.01 0"  => "node_not_kept(0)"
  "1 2", "8 2", "-0.01 0" => "node_not_kept(1)"
}

test "weights that leave a share which can't be kept are refused" {
  // These leave 3/4.
  expect verdict("1 1.5", each("8 2", "6 2", "8 0")).contains("not_kept")
}

test "weights show nothing if an edge with no limit gains by them" {
  network = network_of("6 0", [(0, 1, "none 0.5")], demands: "0 4")
  expect share_left_by(network, fractions("1 2")) == Fraction(3, 4)
  expect certify(
    network,
    fractions("0 1"),
    Stretched.all_fixed(fractions("8")),
  ) fails :nothing_is_short
}
