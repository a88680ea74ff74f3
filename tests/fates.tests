import random

import cascades { Switch }
import ./helpers { network_of }
import ./model { Sample, Scale }

test "each node says who tipped it, or how far short it fell" {
  network = network_of(
    [("a", 9), ("b", 1), ("c", 4), ("d", 5), ("e", 1), ("f", 0)],
    [
      ("a", "b", 1),
      ("a", "c", 2),
      ("b", "c", 1),
      ("b", "c", 1),
      ("f", "c", 0),  // This has no weight.
      ("c", "b", 7),  // This comes too late.
      ("c", "d", 2),
      ("e", "d", 3),  // This never comes.
    ],
  )

  fates = network.spread(["a"]).fates
  expect fates.keys() == ["a", "b", "c", "d", "e", "f"]
  expect fates["a"] == :started
  expect fates["b"] == :switched(Switch { round: 1, tipped_by: ["a"], helped_by: [] })
  expect fates["c"] == :switched(Switch { round: 2, tipped_by: ["b"], helped_by: ["a"] })
  expect fates["d"] == :fell_short(3)
  expect fates["e"] == :fell_short(1)
  expect fates["f"] == :switched(Switch { round: 1, tipped_by: [], helped_by: [] })
}

test "a shortfall is exact at the largest threshold" {
  most = Int.max_value()
  network = network_of([("a", 1), ("b", most)], [("a", "b", most - 1)])
  expect network.spread([]).fates["b"] == :fell_short(most)
  expect network.spread(["a"]).fates["b"] == :fell_short(1)
}

test "the fates are the model's" (seed: u64) {
  var rng = random.new(seed)
  sample = Sample.draw(edit rng, 14, each(Scale.all))
  starters = sample.some_names(edit rng, 20)
  rounds = sample.rounds(starters)
  fates = sample.network().spread(starters).fates
  expect fates == Map.of(sample.nodes, node => (node.name, sample.fate(rounds, node)))
}

test "those who tipped a node were needed, and were enough" (seed: u64) {
  var rng = random.new(seed)
  sample = Sample.draw(edit rng, 14, each(Scale.all))
  fates = sample.network().spread(sample.some_names(edit rng, 20)).fates
  for node in sample.nodes {
    :switched(switch) = fates[node.name] else continue
    expect sample.weight_from(switch.helped_by + switch.tipped_by, node.name) >= node.threshold
    expect node.threshold <= 0 or sample.weight_from(switch.helped_by, node.name) < node.threshold
  }
}
