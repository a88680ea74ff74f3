import random

import ./helpers { network_of }
import ./model { Sample, Scale }

test "a node switches in the first round when its threshold is met" {
  network = network_of(
    [("a", 9), ("b", 1), ("c", 3), ("d", 2)],
    [("a", "b", 1), ("a", "c", 2), ("b", "c", 1), ("c", "d", 1)],
  )

  expect network.spread(["a"]).rounds == [["a"], ["b"], ["c"]]
  expect network.spread(["b", "a", "b"]).rounds == [["a", "b"], ["c"]]
  expect network.spread([]).rounds == [[]]
}

test "a threshold of 0 or less is met in round 1, with no help" {
  network = network_of([("a", 0), ("b", Int.min_value()), ("c", 1)], [("a", "c", 1)])
  expect network.spread([]).rounds == [[], ["a", "b"], ["c"]]
  expect network.spread(["a"]).rounds == [["a"], ["b", "c"]]
}

test "nodes can't lift themselves or each other from nothing" {
  network = network_of([("a", 1), ("b", 1)], [("a", "a", 5), ("a", "b", 5), ("b", "a", 5)])
  expect network.spread([]).rounds == [[]]
}

test "edges go one way, and repeated ones add up" {
  network = network_of([("a", 1), ("b", 2)], [("a", "b", 1), ("a", "b", 1)])
  expect network.spread(["a"]).rounds == [["a"], ["b"]]
  expect network.spread(["b"]).rounds == [["b"]]
}

test "weights can add up to more than an Int holds" {
  most = Int.max_value()
  network = network_of(
    [("a", 1), ("b", 1), ("c", most)],
    [("a", "c", most - 1), ("b", "c", most), ("b", "c", most)],
  )

  expect network.spread(["a"]).rounds == [["a"]]
  expect network.spread(["a", "b"]).rounds == [["a", "b"], ["c"]]
}

test "a starter has to be a node" {
  expect network_of([("a", 1)], []).spread(["z", "a", "y"]) fails :unknown_node("y")
}

test "the rounds are the model's" (seed: u64) {
  var rng = random.new(seed)
  sample = Sample.draw(edit rng, 14, each(Scale.all))
  starters = sample.some_names(edit rng, 20)
  expect sample.network().spread(starters).rounds == sample.rounds(starters)
}

test "adding a starter never stops or delays anyone" (seed: u64) {
  var rng = random.new(seed)
  sample = Sample.draw(edit rng, 10, each(Scale.all))
  network = sample.network()
  starters = sample.some_names(edit rng, 20)
  before = network.spread(starters).rounds
  for extra in sample.names() {
    after = network.spread(starters + [extra]).rounds
    for round, names in before {
      expect Set.of(after.first_items(round + 1).flatten()).has_all(Set.of(names))
    }
  }
}

test "the order of the input doesn't change the outcome" (seed: u64) {
  var rng = random.new(seed)
  var sample = Sample.draw(edit rng, 14, each(Scale.all))
  var starters = sample.some_names(edit rng, 20)
  before = sample.network().spread(starters)
  rng.shuffle(edit sample.nodes)
  rng.shuffle(edit sample.edges)
  rng.shuffle(edit starters)
  expect "{sample.network().spread(starters)}" == "{before}"
}
