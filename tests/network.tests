import random

import cascades { Edge, Network, Node, Problem, both_ways }
import ./helpers { edges_of, network_of }

test "names are sorted, and a node may be repeated with the same threshold" {
  expect network_of([("b", 1), ("a", 2), ("b", 1)], []).names == ["a", "b"]
  expect network_of([], []).names.is_empty()
}

test "a node can't have two thresholds" {
  expect network_of(
    [("b", 1), ("a", 1), ("b", 2), ("a", 1), ("a", 3)],
    [],
  ) fails :conflicting_thresholds("a")
}

test "a weight can't be negative" {
  expect network_of(
    [("a", 1), ("b", 1)],
    [("b", "a", -1), ("a", "a", 0), ("a", "b", -5)],
  ) fails :negative_weight("a", "b")
}

test "both ends of an edge have to be nodes" {
  expect network_of([("a", 1)], [("a", "x", 1)]) fails :unknown_node("x")
  expect network_of([("a", 1)], [("z", "a", 1), ("y", "a", 1)]) fails :unknown_node("y")
  expect network_of([("a", 1)], [("a", "y", 1), ("z", "x", 1)]) fails :unknown_node("x")
}

// Every fault of the input, in the order that they should be reported.
fn faults_of(nodes: [Node<Int>], edges: [Edge<Int>]) -> List<Problem<Int>> {
  conflicts = nodes.filter(a => nodes.any(b => a.name == b.name and a.threshold != b.threshold))
  negative = edges.filter(edge => edge.weight < 0).map(edge => (edge.from, edge.to))
  ends = edges.map(edge => edge.from) + edges.map(edge => edge.to)
  unknown = ends.filter(name => not nodes.any(node => node.name == name))

  var faults = List<Problem<Int>>()
  for node in conflicts.sorted_by(each => each.name) {
    faults.push(:conflicting_thresholds(node.name))
  }

  for (from, to) in negative.sorted() { faults.push(:negative_weight(from, to)) }
  for name in unknown.sorted() { faults.push(:unknown_node(name)) }
  faults
}

test "a network is refused for the first of its faults, if it has any" (seed: u64) {
  var rng = random.new(seed)
  nodes =
    List.filled_by(rng.below(9), _ => Node { name: rng.below(4), threshold: rng.below(5) / 4 })
  edges = List.filled_by(rng.below(5), _ => Edge {
    from: rng.below(4),
    to: rng.below(4),
    weight: rng.between(-1, 3),
  })

  if faults_of(nodes, edges).first() is some(fault) {
    expect Network(nodes, edges) fails problem and problem == fault
  } else {
    expect Network(nodes, edges) succeeds
  }
}

test "a problem says what's wrong" {
  problems: List<Problem<Text>> = [
    :conflicting_thresholds("a"),
    :negative_weight("a", "b"),
    :unknown_node("x"),
    :out_of_reach(["a", "b"]),
  ]

  expect problems.map(problem => "{problem}") == [
    "a has more than one threshold",
    "the edge from a to b has a negative weight",
    "there's no node called x",
    `these targets can't be reached: ["a", "b"]`,
  ]
}

expect both_ways(edges_of([("a", "b", 3)])) == edges_of([("a", "b", 3), ("b", "a", 3)])
