import ./samples { network_of }

// Each well is the edges of its loop, and then its branches.
fn found_among(edges: [(Int, Int, Str)]) -> List<(List<Int>, List<Int>)> {
  find(network_of("0 0 0 0 0", edges)).map(well => {
    (well.cycle.map(edge => Int(edge)), well.branches.map(edge => Int(edge)))
  })
}

test "a loop is a well only if it gains and has no capacity" {
  expect found_among([(0, 1, "none 2"), (1, 0, each("none 0.5", "none 0", "9 2"))]).is_empty()
  expect found_among([(0, 1, "none 2"), (1, 0, "none 0.500000000000000000000000000001")])
    == [([0, 1], [])]
}

test "a well feeds what it reaches by edges that have no limit and don't lose everything" {
  edges = [(1, 2, "none 0.1"), (0, 1, "none 1"), (0, 0, "none 2"), (0, 3, "9 1"), (0, 3, "none 0")]
  expect found_among(edges + [(4, 0, "none 1")]) == [([2], [1, 0])]
}

test "a loop is given in the order that flow takes it" {
  expect found_among([(1, 2, "none 1"), (0, 1, "none 3"), (2, 0, "none 0.5")]) == [([0, 2, 1], [])]
}

test "separate wells are all found, and loops that overlap make just one" {
  edges = [(0, 0, "none 2"), (0, 0, "none 3"), (1, 2, "none 2"), (2, 1, "none 2"), (3, 4, "none 2")]
  expect found_among(edges).sorted() == [([0], []), ([2, 3], [])]
}
