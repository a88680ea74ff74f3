import random

import cascades { DeadlineProblem, LateTarget, Network, Verdict }
import ./helpers { chain_of_five, network_of, targets_of }
import ./model { Sample, Scale }

fn friends() -> Network<Text> {
  network_of(
    [("ann", 1), ("bo", 1), ("cy", 3), ("di", 4)],
    [("ann", "bo", 1), ("ann", "cy", 2), ("bo", "cy", 1), ("cy", "di", 1)],
  )
}

test "a check gives each target's round, and the weight that a late one lacked" {
  targets = targets_of([("di", 2), ("cy", 1), ("bo", 0), ("ann", 0)])
  expect friends().check_plan(["ann"], targets) == [
    Verdict<Text> { name: "ann", deadline: 0, round: 0, timing: :on_time },
    Verdict<Text> { name: "bo", deadline: 0, round: 1, timing: :late(none) },
    Verdict<Text> { name: "cy", deadline: 1, round: 2, timing: :late(1) },
    Verdict<Text> { name: "di", deadline: 2, round: none, timing: :late(4) },
  ]
}

test "with a later deadline or none, more weight counts" {
  deadlines: List<Int?> = [3, Int.max_value(), none]
  deadline = each(deadlines)
  expect friends().check_plan(["ann"], targets_of([("cy", 2), ("di", deadline)])) == [
    Verdict<Text> { name: "cy", deadline: 2, round: 2, timing: :on_time },
    Verdict<Text> { name: "di", deadline, round: none, timing: :late(3) },
  ]
}

test "a check is refused for a negative deadline, and then for an unknown name" {
  chain = chain_of_five()
  faulty = targets_of([("e", -2), ("c", -1), ("aa", 3)])
  expect chain.check_plan(["a"], faulty) fails :negative_deadline("c")
  expect chain.check_plan(["a"], targets_of([("aa", 3)])) fails :unknown_node("aa")
  expect chain.check_plan(["x"], targets_of([("y", 3)])) fails :unknown_node("x")
  expect chain.check_plan(["y"], targets_of([("x", 3)])) fails :unknown_node("x")
}

expect chain_of_five().check_plan(["a"], []).is_empty()

test "a problem with deadlines says what's wrong" {
  problems: List<DeadlineProblem<Text>> = [
    :negative_deadline("c"),
    :too_late([
      LateTarget { name: "d", earliest_round: 2 },
      LateTarget { name: "e", earliest_round: 3 },
    ]),
  ]

  expect problems.map(problem => "{problem}") == [
    "c has a negative deadline",
    "these targets can't be on time: d could make round 2, e could make round 3",
  ]
}

test "a check agrees with the model" (seed: u64) {
  var rng = random.new(seed)
  sample = Sample.draw(edit rng, 14, each(Scale.all))
  starters = sample.some_names(edit rng, 25)
  targets = sample.some_targets(edit rng, 70)
  expect sample.network().check_plan(starters, targets) == sample.verdicts(starters, targets)
}
