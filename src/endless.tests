import ./samples { fractions, network_of }

// Node 0 doubles what it has by two loops, one of which has a capacity. Node 1 needs 3.
fn verdict(entering: Str, more: Str) -> Text {
  network = network_of("0 0", [(0, 0, "none 2"), (0, 0, "9 2"), (0, 1, "none 1")], demands: "0 3")
  check(network, NodeId(1), fractions(entering), fractions(more)) catch flaw { return "{flaw}" }
  "endless"
}

test verdict {
  "3 0 3", "1 0 1"  => "endless"
  "0 3 3", "5 0 2"  => "endless"
  "3 0", "1 0 1"    => "wrong_size"
  "3 0 3", "1 0"    => "wrong_size"
  "2 0 2", "1 0 1"  => "commitments_not_kept"
  "2 0 3", "1 0 1"  => "commitments_not_kept"
  "3 0 3", "0 1 1"  => "not_free(1)"
  "3 0 3", "1 0 -1" => "not_free(2)"
  "3 0 3", "1 0 2"  => "overdrawn(0)"
  "3 0 3", "1 0 0"  => "no_gain"
}
