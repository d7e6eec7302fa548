import ./best as bests
import ./network { Network, NodeId }
import ./samples { fractions, network_of }

// Each of these flows is a best one. The destination is node 0, and no other node is worth
// anything.
fn verdict(network: Network, entering: Str, prices: Str) -> Text {
  values = List.filled_by(network.supplies.size, node => Fraction(Int(node == 0)))
  found = bests.certify(network, NodeId(0), fractions(entering), values)
  check(found, fractions(prices)) catch waste { return "{waste}" }
  "no waste"
}

test "flow to a node that doesn't use it all is refused" {
  network = network_of("0 5 0", [(1, 2, "9 0.5"), (2, 0, "1 1")])
  expect verdict(network, "2 1", "1 0.5 1") == "no waste"
  expect verdict(network, "2.000000000000000000001 1", "1 0.5 1") == "unused(0)"
}

test "flow into an edge that loses everything is refused, even toward the destination" {
  expect verdict(network_of("0 5", [(1, 0, "9 0")]), "1", "1 1") == "unused(0)"
}

test "no prices can pass off a loop that loses or breaks even" {
  (way_back, supply) = each(("9 0.5", "0"), ("9 0.25", "0.5"))
  network = network_of("0 {supply} 0", [(1, 2, "9 2"), (2, 1, way_back)])
  price = each("0.25", "0.4", "0.5", "1", "2")
  expect verdict(network, "1 2", "1 1 {price}").starts_with("may_be_on_a_loop")
}

test "an edge from a node to itself has to gain too" {
  network = network_of("0 0", [(1, 1, "9 1")])
  expect verdict(network, "1", "1 1") == "may_be_on_a_loop_that_gains_nothing(0)"
}

test "a loop that gains passes, but only with prices that show it" {
  network = network_of("0 0 0", [(1, 2, "9 3"), (2, 1, "9 0.5"), (1, 0, "1 1")])
  expect verdict(network, "2 6 1", each("1 1 0.5", "1 1 1/3", "1 1 0.4")) == "no waste"
  expect verdict(network, "2 6 1", "1 1 1") == "may_be_on_a_loop_that_gains_nothing(1)"
  expect verdict(network, "2 6 1", each("1 1", "1 0 0", "-1 -1 -0.5")) == "wrong_prices"
}

test "only what's sent above a least amount, to a node with more than its demand, is refused" {
  network = network_of("0 9 0", [(1, 2, "9 0.5 4"), (1, 0, "9 0 1")], demands: "0 0 1")
  expect verdict(network, "4 1", "1 0.5 1") == "no waste"
  expect verdict(network, "5 1", "1 0.5 1") == "unused(0)"
  expect verdict(network, "4 2", "1 0.5 1") == "unused(1)"
}

test "a loop that loses may carry its least amount, and no more" {
  network = network_of("0 2", [(1, 1, "9 0.5 2")], demands: "0 1")
  expect verdict(network, "2", "1 1") == "no waste"

  richer = network_of("0 3", [(1, 1, "9 0.5 2")], demands: "0 1")
  expect verdict(richer, "4", "1 1") == "may_be_on_a_loop_that_gains_nothing(0)"
}
