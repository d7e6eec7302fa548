import ./best as bests
import ./network { NodeId }
import ./samples { fractions, network_of }

// Edge 0 makes a loop with 1, and another with 2. Each of the rest is a loop, but 5 is idle and 6
// breaks even.
fn loops_running() -> Best {
  network = network_of("0 0", [
    (0, 1, "2 2"),
    (1, 0, "1 1"),
    (1, 0, "3 0.75"),
    (0, 0, "1 3"),
    (0, 0, "1 5"),
    (0, 0, "0 7"),
    (0, 0, "1 1"),
  ])
  bests.certify(network, NodeId(0), fractions("2 1 3 1 1 0 1"), fractions("1 0.5"))
}

fn verdict(found: Best, list: [(List<Int>, Str)]) -> Text {
  loops = list.map(((edges, gain)) => {
    Loop { edges: edges.map(edge => EdgeId(edge)), gain: fractions(gain)[0] }
  })

  check(found, loops) catch mistake { return "{mistake}" }
  "right"
}

test "a loop that's described wrongly is refused" {
  wrong: (List<Int>, Str) = each(
    ([], "2"),         // It has no edges.
    ([9], "2"),        // There's no such edge.
    ([0], "2"),        // It doesn't come back.
    ([0, 3], "6"),     // Its edges don't meet.
    ([5], "7"),        // It carries nothing.
    ([6], "1"),        // It doesn't gain.
    ([0, 1], "1.5"),   // That's another loop's gain.
    ([1, 0], "2"),     // It begins with the wrong edge.
    ([0, 1, 3], "6"),  // It's two loops.
  )
  expect verdict(loops_running(), [wrong]) == "wrong_loop(0)"
}

// The same, without the edge that breaks even.
fn only_gaining_loops() -> Best {
  found = loops_running()
  bests.certify(found.network, NodeId(0), fractions("2 1 3 1 1 0 0"), found.values)
}

test "a loop may be left out only if it shares an edge with one that's listed" {
  found = only_gaining_loops()
  expect verdict(found, [([0, 1], "2"), ([0, 2], "1.5"), ([3], "3"), ([4], "5")]) == "right"
  expect verdict(found, [([0, 2], "1.5"), ([3], "3"), ([4], "5")]) == "right"
  expect verdict(found, [([0, 1], "2"), ([3], "3")]) == "loop_left_out(4)"
  expect verdict(found, [([3], "3"), ([4], "5")]).starts_with("loop_left_out")
}

test "the loops have to be in order, and each there once" {
  expect verdict(only_gaining_loops(), [([4], "5"), ([3], "3")]) == "out_of_order(1)"
  expect verdict(only_gaining_loops(), [([3], "3"), ([3], "3")]) == "out_of_order(1)"
}
