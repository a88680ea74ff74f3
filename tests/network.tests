import cascades { Problem, both_ways }
import ./helpers { edges_of, network_of }

test "names are sorted, and a node may be repeated with the same threshold" {
  expect network_of([("b", 1), ("a", 2), ("b", 1)], []).names == ["a", "b"]
  expect network_of([], []).names.is_empty()
}

test "a node can't have two thresholds" {
  expect network_of(
    [("b", 1), ("a", 1), ("b", 2), ("a", 1), ("a", 3)],
    [],
  ) fails :conflicting_thresholds("a")
}

test "a weight can't be negative" {
  expect network_of(
    [("a", 1), ("b", 1)],
    [("b", "a", -1), ("a", "a", 0), ("a", "b", -5)],
  ) fails :negative_weight("a", "b")
}

test "both ends of an edge have to be nodes" {
  expect network_of([("a", 1)], [("a", "x", 1)]) fails :unknown_node("x")
  expect network_of([("a", 1)], [("z", "a", 1), ("y", "a", 1)]) fails :unknown_node("y")
  expect network_of([("a", 1)], [("a", "y", 1), ("z", "x", 1)]) fails :unknown_node("x")
}

test "a problem says what's wrong" {
  problems: List<Problem<Text>> = [
    :conflicting_thresholds("a"),
    :negative_weight("a", "b"),
    :unknown_node("x"),
    :out_of_reach(["a", "b"]),
  ]

  expect problems.map(problem => "{problem}") == [
    "a has more than one threshold",
    "the edge from a to b has a negative weight",
    "there's no node called x",
    `these targets can't be reached: ["a", "b"]`,
  ]
}

expect both_ways(edges_of([("a", "b", 3)])) == edges_of([("a", "b", 3), ("b", "a", 3)])
