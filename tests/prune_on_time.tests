import random

import cascades { LateTarget }
import ./helpers { all_by, chain_of_five, targets_of }
import ./model { Sample, Scale }

test "a starter that would switch anyway stays if it saves time that's needed" {
  chain = chain_of_five()
  expect chain.prune_on_time(chain.names, all_by(chain.names, 2)) == ["a", "d"]
  expect chain.prune_on_time(chain.names, all_by(chain.names, 3)) == ["a", "e"]
  expect chain.prune_on_time(chain.names, all_by(chain.names, 4)) == ["a"]
  expect chain.prune_on_time(chain.names, []).is_empty()
}

test "a repeated target's earliest deadline counts, in any order" (seed: u64) {
  var rng = random.new(seed)
  var targets = targets_of([("e", 9), ("b", none), ("e", 1), ("e", none)])
  rng.shuffle(edit targets)
  chain = chain_of_five()
  expect chain.prune_on_time(chain.names, targets) == ["b", "e"]
}

test "a set that's too late is refused, with the rounds that the late targets could make" {
  targets = targets_of([("c", 1), ("d", 1), ("e", 2)])
  expect chain_of_five().prune_on_time(["a", "b"], targets) fails :too_late([
    LateTarget { name: "d", earliest_round: 2 },
    LateTarget { name: "e", earliest_round: 3 },
  ])
}

test "pruning reports a negative deadline, an unknown name or a missed target before a late one" {
  chain = chain_of_five()
  faulty = targets_of([("e", -2), ("c", -1), ("aa", 3)])
  expect chain.prune_on_time(["b"], faulty) fails :negative_deadline("c")
  expect chain.prune_on_time(["b"], targets_of([("aa", 3)])) fails :unknown_node("aa")
  missed = targets_of([("a", 5), ("e", 1)])
  expect chain.prune_on_time(["b", "x"], missed) fails :unknown_node("x")
  expect chain.prune_on_time(["b"], missed) fails :out_of_reach(["a"])
}

test "pruning for deadlines is the same as trying to drop each starter in turn" (seed: u64) {
  var rng = random.new(seed)
  sample = Sample.draw(edit rng, 30, each(Scale.all))
  network = sample.network()
  starters = sample.some_names(edit rng, each(70, 100))
  targets = sample.some_targets(edit rng, each(15, 60))
  missed = sample.missed(starters, targets.map(target => target.name))
  late = sample.too_late(starters, targets)
  if not missed.is_empty() {
    expect network.prune_on_time(starters, targets) fails :out_of_reach(named) and named == missed
  } else if not late.is_empty() {
    expect network.prune_on_time(starters, targets) fails :too_late(named) and named == late
  } else {
    expect network.prune_on_time(starters, targets) == sample.pruned_on_time(starters, targets)
  }
}
