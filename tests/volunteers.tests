import random

import cascades { Network }
import ./helpers { all_by, chain_of_five, network_of }
import ./model { Sample, Scale }

// Any two of a, b and c switch t.
fn two_of_three() -> Network<Text> {
  network_of(
    [("a", 1), ("b", 1), ("c", 1), ("t", 2)],
    [("a", "t", 1), ("b", "t", 1), ("c", "t", 1)],
  )
}

test "a volunteer stays in place of someone who'd have to be persuaded" {
  network = two_of_three()
  expect network.prune(["a", "b", "c"], ["t"], volunteers: []) == ["b", "c"]
  expect network.prune(["a", "b", "c"], ["t"], volunteers: ["a"]) == ["a", "c"]
  expect network.prune(["a", "b", "c"], ["t"], volunteers: ["a", "b"]) == ["a", "b"]
}

test "a volunteer is a starter, however often it's listed in either list" {
  network = two_of_three()
  expect network.prune(["b", "c"], ["t"], volunteers: ["a"]) == ["a", "c"]
  expect network.prune(["c"], ["t"], volunteers: ["a"]) == ["a", "c"]
  expect network.prune(["c", "b", "b"], ["t"], volunteers: ["a", "a"]) == ["a", "c"]
  expect network.prune([], ["t"], volunteers: ["b", "a"]) == ["a", "b"]
}

test "two volunteers stay where one other would do" {
  expect two_of_three().prune(["t"], ["t"], volunteers: ["a", "b"]) == ["a", "b"]
}

test "a volunteer that isn't needed goes, once the others have been tried" {
  expect two_of_three().prune(["t"], ["t"], volunteers: ["a", "b", "c"]) == ["b", "c"]
  expect two_of_three().prune(["a"], [], volunteers: ["b"]).is_empty()
  expect chain_of_five().prune(["a"], ["a", "e"], volunteers: ["c"]) == ["a"]
}

test "a prune is refused as it would be for the starters and the volunteers together" {
  chain = chain_of_five()
  expect chain.prune(["a", "zz"], ["e"], volunteers: ["aa"]) fails :unknown_node("aa")
  expect chain.prune(["c"], ["a", "e"], volunteers: ["b"]) fails :out_of_reach(["a"])
}

test "pruning tries the others in turn, and then the volunteers" (seed: u64) {
  var rng = random.new(seed)
  sample = Sample.draw(edit rng, 16, each(Scale.all))
  network = sample.network()
  starters = sample.some_names(edit rng, 80)
  volunteers = sample.some_names(edit rng, each(20, 60))
  targets = sample.some_names(edit rng, 40)
  missed = sample.missed(starters + volunteers, targets)
  if not missed.is_empty() {
    expect network.prune(starters, targets, volunteers) fails :out_of_reach(named)
      and named == missed
    return
  }

  kept = network.prune(starters, targets, volunteers)
  expect kept == sample.pruned_on_time(starters, all_by(targets, none), volunteers)
  expect sample.is_minimal(kept, targets)
}
