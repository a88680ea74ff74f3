import random

import cascades { Edge, LateTarget, Network, Node }
import ./helpers { all_by, chain_of_five, network_of, targets_of }
import ./model { Sample, Scale }

// Any two of a, b and c switch t.
fn two_of_three() -> Network<Text> {
  network_of(
    [("a", 1), ("b", 1), ("c", 1), ("t", 2)],
    [("a", "t", 1), ("b", "t", 1), ("c", "t", 1)],
  )
}

test "a volunteer stays in place of someone who'd have to be persuaded" {
  network = two_of_three()
  expect network.prune(["a", "b", "c"], ["t"], volunteers: []) == ["b", "c"]
  expect network.prune(["a", "b", "c"], ["t"], volunteers: ["a"]) == ["a", "c"]
  expect network.prune(["a", "b", "c"], ["t"], volunteers: ["a", "b"]) == ["a", "b"]
}

test "a volunteer is a starter, however often it's listed in either list" {
  network = two_of_three()
  expect network.prune(["b", "c"], ["t"], volunteers: ["a"]) == ["a", "c"]
  expect network.prune(["c"], ["t"], volunteers: ["a"]) == ["a", "c"]
  expect network.prune(["c", "b", "b"], ["t"], volunteers: ["a", "a"]) == ["a", "c"]
  expect network.prune([], ["t"], volunteers: ["b", "a"]) == ["a", "b"]
}

test "two volunteers stay where one other would do" {
  expect two_of_three().prune(["t"], ["t"], volunteers: ["a", "b"]) == ["a", "b"]
}

test "a volunteer that isn't needed goes, once the others have been tried" {
  expect two_of_three().prune(["t"], ["t"], volunteers: ["a", "b", "c"]) == ["b", "c"]
  expect two_of_three().prune(["a"], [], volunteers: ["b"]).is_empty()
  expect chain_of_five().prune(["a"], ["a", "e"], volunteers: ["c"]) == ["a"]
}

test "a prune is refused as it would be for the starters and the volunteers together" {
  chain = chain_of_five()
  expect chain.prune(["a", "zz"], ["e"], volunteers: ["aa"]) fails :unknown_node("aa")
  expect chain.prune(["c"], ["a", "e"], volunteers: ["b"]) fails :out_of_reach(["a"])
}

test "pruning tries the others in turn, and then the volunteers" (seed: u64) {
  var rng = random.new(seed)
  sample = Sample.draw(edit rng, 16, each(Scale.all))
  network = sample.network()
  starters = sample.some_names(edit rng, 80)
  volunteers = sample.some_names(edit rng, each(20, 60))
  targets = sample.some_names(edit rng, 40)
  missed = sample.missed(starters + volunteers, targets)
  if not missed.is_empty() {
    expect network.prune(starters, targets, volunteers) fails :out_of_reach(named)
      and named == missed
    return
  }

  kept = network.prune(starters, targets, volunteers)
  expect kept == sample.pruned_on_time(starters, all_by(targets, none), volunteers)
  expect sample.is_minimal(kept, targets)
}

test "volunteers are favored in the same way with a deadline" {
  network = two_of_three()
  targets = targets_of([("t", 1)])
  expect network.prune_on_time(["a", "b", "c"], targets, volunteers: []) == ["b", "c"]
  expect network.prune_on_time(["a", "b", "c"], targets, volunteers: ["a"]) == ["a", "c"]
  expect network.prune_on_time(["a", "b", "c"], targets, volunteers: ["a", "b"]) == ["a", "b"]
  expect network.prune_on_time(["c", "b", "b"], targets, volunteers: ["a", "a"]) == ["a", "c"]
}

test "a volunteer changes who's needed to be on time, and may make the answer longer" {
  chain = chain_of_five()
  targets = all_by(chain.names, 2)
  expect chain.prune_on_time(chain.names, targets, volunteers: []) == ["a", "d"]
  expect chain.prune_on_time(chain.names, targets, volunteers: ["c"]) == ["a", "c"]
  expect chain.prune_on_time(chain.names, targets, volunteers: ["b"]) == ["a", "b", "e"]
}

test "a volunteer that no deadline needs goes, once the others have been tried" {
  chain = chain_of_five()
  expect chain.prune_on_time(chain.names, all_by(chain.names, 2), ["b", "c"]) == ["a", "c"]
  expect chain.prune_on_time(chain.names, all_by(chain.names, 4), ["c"]) == ["a"]
}

test "a prune for deadlines is refused as it would be for the starters and volunteers together" {
  chain = chain_of_five()
  expect chain.prune_on_time(["a", "zz"], targets_of([("e", none)]), ["aa"]) fails :unknown_node(
    "aa"
  )
  expect chain.prune_on_time(["a", "zz"], targets_of([("e", -1)]), ["aa"]) fails :negative_deadline(
    "e"
  )
  expect chain.prune_on_time(["c"], targets_of([("a", none), ("e", none)]), [
    "b",
  ]) fails :out_of_reach(["a"])

  targets = targets_of([("c", 1), ("d", 1), ("e", 2)])
  expect chain.prune_on_time(["a"], targets, volunteers: ["b"]) fails :too_late([
    LateTarget { name: "d", earliest_round: 2 },
    LateTarget { name: "e", earliest_round: 3 },
  ])
}

test "on a chain of 10,000, well placed volunteers leave only its head to persuade" {
  nodes = List.filled_by(10_000, name => Node<Int> { name, threshold: 1 })
  chain = Network(nodes, List.filled_by(9999, from => Edge<Int> { from, to: from + 1 }))
  targets = all_by(chain.names, 9)
  volunteers = List.filled_by(1000, at => 10 * at + 5)
  expect chain.prune_on_time(chain.names, targets, volunteers) == [0] + volunteers
  expect chain.prune_on_time(chain.names, targets) == List.filled_by(1000, at => 10 * at)
}

test "pruning for deadlines tries the others in turn, and then the volunteers" (seed: u64) {
  var rng = random.new(seed)
  sample = Sample.draw(edit rng, 30, each(Scale.all))
  network = sample.network()
  starters = sample.some_names(edit rng, each(70, 100))
  volunteers = sample.some_names(edit rng, rng.between(10, 70))
  targets = sample.some_targets(edit rng, each(15, 60))
  missed = sample.missed(starters + volunteers, targets.map(target => target.name))
  late = sample.too_late(starters + volunteers, targets)
  if not missed.is_empty() {
    expect network.prune_on_time(starters, targets, volunteers) fails :out_of_reach(named)
      and named == missed
  } else if not late.is_empty() {
    expect network.prune_on_time(starters, targets, volunteers) fails :too_late(named)
      and named == late
  } else {
    expect network.prune_on_time(starters, targets, volunteers)
      == sample.pruned_on_time(starters, targets, volunteers)
  }
}
