import random

import cascades { Edge, Network, Node, both_ways }
import ./helpers { network_of }
import ./model { Sample, Scale }

test "one node upstream is preferred to several that are nearer" {
  network = network_of(
    [("a", 1), ("b", 1), ("c", 1), ("d", 1), ("left", 1), ("right", 1), ("source", 1)],
    [
      ("source", "left", 1),
      ("source", "right", 1),
      ("left", "a", 1),
      ("left", "b", 1),
      ("right", "c", 1),
      ("right", "d", 1),
    ],
  )

  expect network.find_starters(["a", "b", "c", "d"]) == ["source"]
}

// In these two, nodes with no edges also take the network past the limit of the long way round.
test "the root of a large tree is enough for its leaves" {
  nodes = List.filled_by(each(8191, 20_001), name => Node { name, threshold: 1 })
  network = Network(nodes, List.filled_by(8190, i => Edge { from: i / 2, to: i + 1 }))
  expect network.find_starters(network.names[4095..8191]).size == 1
}

test "one candidate is enough if it tips a hub that has many targets" {
  nodes = List.filled_by(each(2502, 20_001), name => Node { name, threshold: 1 })
  network = Network(nodes, List.filled_by(2501, i => Edge { from: min(i, 1), to: i + 1 }))
  targets = network.names[2..2502]
  expect network.find_starters_among([0] + targets, targets).size == 1
}

fn gate() -> Network<Text> {
  network_of(
    [("a", 1), ("b", 1), ("gate", 2), ("x", 1), ("y", 1)],
    [("x", "gate", 1), ("y", "gate", 1), ("gate", "a", 1), ("gate", "b", 1)],
  )
}

test "one node downstream is preferred to the two that it needs, if it's a candidate" {
  expect gate().find_starters(["a", "b"]) == ["gate"]
  expect gate().find_starters_among(["y", "x", "a"], ["a", "b"]) == ["x", "y"]
}

test "targets that the candidates can't reach are named" {
  expect gate().find_starters_among(["x", "a"], ["gate", "b", "a"]) fails :out_of_reach([
    "b", "gate",
  ])
  expect gate().find_starters_among([], ["a"]) fails :out_of_reach(["a"])
}

test "targets and candidates have to be nodes" {
  expect gate().find_starters(["z"]) fails :unknown_node("z")
  expect gate().find_starters_among(["z"], ["a"]) fails :unknown_node("z")
  expect gate().find_starters_among(["z"], ["w"]) fails :unknown_node("w")
  expect gate().find_starters_among(["w"], ["z"]) fails :unknown_node("w")
}

test "no starters are proposed if none are needed" {
  expect gate().find_starters([]).is_empty()
  expect network_of([], []).find_starters([]).is_empty()
  expect network_of([("a", 0), ("b", 1)], [("a", "b", 1)]).find_starters(["b"]).is_empty()
}

test "the search copes with the largest weights and thresholds" {
  most = Int.max_value()
  network = network_of(
    [("a", most), ("b", most), ("c", most), ("d", Int.min_value())],
    [("b", "a", most), ("b", "a", most), ("b", "c", most - 1), ("d", "c", 1)],
  )

  expect network.find_starters(network.names) == ["b"]
}

test "the targets are started themselves if the search would use more nodes" {
  // The search likes 1 and 2, which each set off a crowd, but the target needs both of them.
  crowd = List.filled_by(200, i => i + 3)
  nodes = List.filled_by(203, name => Node { name, threshold: if name == 0 { 200 } else { 1 } })

  edges = crowd.map(name => Edge { from: 1 + name % 2, to: name })
    + crowd.map(name => Edge { from: name, to: 0 })

  network = Network(nodes, edges)
  expect network.find_starters([0]) == [0]
  expect network.find_starters_among(network.names[1..], [0]) == [1, 2]
}

test "a proposal reaches every target, and fails without any one member" (seed: u64) {
  var rng = random.new(seed)
  sample = Sample.draw(edit rng, 14, each(Scale.all))
  targets = sample.some_names(edit rng, 50)
  proposal = sample.network().find_starters(targets)
  expect sample.is_minimal(proposal, targets)
  expect proposal == sample.names().filter(name => proposal.has(name))
  expect proposal.size <= Set.of(targets).size
}

test "a proposal uses only candidates, and is refused only if they aren't enough" (seed: u64) {
  var rng = random.new(seed)
  sample = Sample.draw(edit rng, 14, each(Scale.all))
  network = sample.network()
  candidates = sample.some_names(edit rng, 70)
  targets = sample.some_names(edit rng, 30)
  missed = sample.missed(candidates, targets)
  if missed.is_empty() {
    proposal = network.find_starters_among(candidates, targets)
    expect proposal.all(name => candidates.has(name)) and sample.is_minimal(proposal, targets)
  } else {
    expect network.find_starters_among(candidates, targets) fails :out_of_reach(named)
      and named == missed
  }
}

test "the order of the input doesn't change a proposal" (seed: u64) {
  var rng = random.new(seed)
  var sample = Sample.draw(edit rng, 14, each(Scale.all))
  var targets = sample.some_names(edit rng, 50)
  var candidates = targets + sample.some_names(edit rng, 50)
  before = sample.network()
  proposal = before.find_starters_among(candidates, targets)
  pruned = before.prune(candidates, targets)
  rng.shuffle(edit sample.nodes)
  rng.shuffle(edit sample.edges)
  rng.shuffle(edit targets)
  rng.shuffle(edit candidates)
  after = sample.network()
  expect after.find_starters_among(candidates, targets) == proposal
  expect after.prune(candidates, targets) == pruned
}

// Whether some `count` of the names can be added to the starters so that every node switches.
fn can_reach_all(sample: Sample, starters: [Int], names: [Int], count: Int) -> Bool {
  if count == 0 { return sample.missed(starters, sample.names()).is_empty() }
  for at, name in names {
    if can_reach_all(sample, starters + [name], names[at + 1..], count - 1) { return true }
  }

  false
}

// Ten nodes that influence each other, and each need over half of their neighbors' weight. In a
// network like this, sets that can't be pruned come in many sizes.
fn majority_sample(edit rng: random.Rng) -> Sample {
  edges = both_ways(List.filled_by(20, _ => {
    Edge { from: rng.below(10), to: rng.below(10), weight: rng.between(1, 3) }
  }))

  nodes = List.filled_by(10, name => {
    Node { name, threshold: edges.filter(edge => edge.to == name).sum(edge => edge.weight) / 2 + 1 }
  })

  Sample { nodes, edges }
}

// This checks the picks of the search. Pruning alone is beaten on over 40 of these networks.
test "on small networks, nearly every proposal is as small as can be" {
  var rng = random.new(1), beaten = 0
  for _ in 0..100 {
    sample = majority_sample(edit rng)
    size = sample.network().find_starters(sample.names()).size
    if size > 0 and can_reach_all(sample, [], sample.names(), size - 1) { beaten += 1 }
  }

  expect beaten <= 5
}
