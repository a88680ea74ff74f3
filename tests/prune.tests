import random

import ./helpers { network_of }
import ./model { Sample, Scale }

test "only the starters that are needed stay" {
  network = network_of(
    [("a", 1), ("b", 1), ("c", 1), ("gate", 2), ("idle", 1)],
    [("a", "gate", 1), ("b", "gate", 1), ("c", "gate", 1)],
  )

  expect network.prune(["idle", "a", "b", "a"], ["gate"]) == ["a", "b"]
  expect network.prune(["c", "a", "b"], ["gate"]) == ["b", "c"]
  expect network.prune(["a", "b", "c"], ["gate", "a"]) == ["a", "c"]
  expect network.prune(["a", "b"], []).is_empty()
}

test "of two starters that stand in for each other, one stays" {
  network = network_of([("a", 1), ("b", 1)], [("a", "b", 1), ("b", "a", 1)])
  expect network.prune(["a", "b"], ["a", "b"]) == ["b"]
}

test "targets that switch by themselves need no starters" {
  network = network_of([("a", 0), ("b", 1)], [("a", "b", 1)])
  expect network.prune(["a", "b"], ["b"]).is_empty()
  expect network.prune([], ["b"]).is_empty()
}

test "a set that misses some targets is refused, and they're named" {
  network = network_of([("a", 1), ("b", 1), ("c", 1)], [])
  expect network.prune(["b"], ["c", "b", "a", "c"]) fails :out_of_reach(["a", "c"])
  expect network.prune(["x"], ["a"]) fails :unknown_node("x")
  expect network.prune(["a"], ["x"]) fails :unknown_node("x")
  expect network.prune(["y"], ["x"]) fails :unknown_node("x")
  expect network.prune(["x"], ["y"]) fails :unknown_node("x")
}

test "pruning is the same as trying to drop each starter in turn" (seed: u64) {
  var rng = random.new(seed)
  sample = Sample.draw(edit rng, 12, each(Scale.all))
  starters = sample.some_names(edit rng, 80)
  targets = sample.some_names(edit rng, 40)
  missed = sample.missed(starters, targets)
  if not missed.is_empty() {
    expect sample.network().prune(starters, targets) fails :out_of_reach(named) and named == missed
    return
  }

  var kept = sample.names().filter(name => starters.has(name))
  for name in sample.names() {
    others = kept.filter(other => other != name)
    if sample.missed(others, targets).is_empty() { kept = others }
  }

  expect sample.network().prune(starters, targets) == kept
  expect sample.is_minimal(kept, targets)
}
