import ./graph { Link }

test "a node has a share in the targets that it could help in time" {
  graph = Graph(
    [1, 1, 4, 0],
    [
      Link { from: 0, to: 1, weight: 9 },
      Link { from: 0, to: 3, weight: 1 },
      Link { from: 1, to: 1, weight: 1 },
      Link { from: 1, to: 2, weight: 1 },
    ],
  )

  expect influences(graph, [:not_a_target, :some_day, :by_round(2), :some_day], 5)
    == [1.25, 1.25, 1.0, 1.0]
  expect influences(graph, [:not_a_target, :some_day, :by_round(1), :some_day], 5)
    == [1.0, 1.25, 1.0, 1.0]
}
