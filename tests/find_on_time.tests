import random

import cascades { Edge, LateTarget, Network, Node, Target, both_ways }
import ./helpers { all_by, chain_of_five, network_of, targets_of }
import ./model { Sample, Scale }

test "the usual proposal stands if it's on time" {
  deadlines: List<Int?> = [4, 1_000_000_000, Int.max_value(), none]
  chain = chain_of_five()
  expect chain.find_starters_on_time(all_by(chain.names, each(deadlines))) == ["a"]
  expect chain.find_starters_on_time([]).is_empty()
}

test "tighter deadlines take more starters" {
  chain = chain_of_five()
  proposal = chain.find_starters_on_time(all_by(chain.names, 2))
  expect proposal == ["a", "c"] or proposal == ["a", "d"]
  expect chain.find_starters_on_time(all_by(chain.names, 0)) == chain.names
}

test "candidates are refused only if they're too late even together" {
  chain = chain_of_five()
  expect chain.find_starters_on_time_among(["a", "b"], targets_of([("c", 1), ("e", none)])) == ["b"]

  tight = targets_of([("c", 1), ("d", 1), ("e", 2)])
  expect chain.find_starters_on_time_among(["a", "b"], tight) fails :too_late([
    LateTarget { name: "d", earliest_round: 2 },
    LateTarget { name: "e", earliest_round: 3 },
  ])
}

test "a search reports a negative deadline, an unknown name or a missed target before a late one" {
  chain = chain_of_five()
  faulty = targets_of([("e", -2), ("c", -1), ("aa", 3)])
  expect chain.find_starters_on_time(faulty) fails :negative_deadline("c")
  expect chain.find_starters_on_time_among(["b"], faulty) fails :negative_deadline("c")
  expect chain.find_starters_on_time(faulty[2..]) fails :unknown_node("aa")
  expect chain.find_starters_on_time_among(["b"], faulty[2..]) fails :unknown_node("aa")

  missed = targets_of([("a", 5), ("e", 1)])
  expect chain.find_starters_on_time_among(["b"], missed) fails :out_of_reach(["a"])
}

test "a node that would switch by itself is started if that saves a round that's needed" {
  network = network_of([("x", 0), ("y", 1)], [("x", "y", 1)])
  expect network.find_starters_on_time_among(["x"], targets_of([("y", 2)])).is_empty()
  expect network.find_starters_on_time_among(["x"], targets_of([("y", 1)])) == ["x"]
  expect network.find_starters_on_time_among([], targets_of([("y", 1)])) fails :too_late([
    LateTarget { name: "y", earliest_round: 2 },
  ])
}

test "a proposal for deadlines keeps every rule, or is refused as the model says" (seed: u64) {
  var rng = random.new(seed)
  sample = Sample.draw(edit rng, 20, each(Scale.all))
  network = sample.network()
  candidates = sample.some_names(edit rng, each(70, 100))
  targets = sample.some_targets(edit rng, each(15, 60))
  names = targets.map(target => target.name)
  missed = sample.missed(candidates, names)
  late = sample.too_late(candidates, targets)
  if not missed.is_empty() {
    expect network.find_starters_on_time_among(candidates, targets) fails :out_of_reach(named)
      and named == missed
  } else if not late.is_empty() {
    expect network.find_starters_on_time_among(candidates, targets) fails :too_late(named)
      and named == late
  } else {
    proposal = network.find_starters_on_time_among(candidates, targets)
    expect proposal.all(name => candidates.has(name)) and sample.is_on_time(proposal, targets)
    expect sample.pruned_on_time(proposal, targets) == proposal

    usual = network.find_starters_among(candidates, names)
    if sample.is_on_time(usual, targets) { expect proposal == usual }
    if names.all(name => candidates.has(name)) { expect proposal.size <= Set.of(names).size }
  }
}

// Returns the size of the proposal, once `spread` has shown that it's on time.
fn starters_needed(network: Network<Int>, names: [Int], deadline: Size) -> Size {
  proposal = network.find_starters_on_time(all_by(names, deadline))
  switched = network.spread(proposal).rounds.first_items(deadline + 1).flatten()
  expect Set.of(switched).has_all(Set.of(names))
  proposal.size
}

// Each node from 5 up needs both its half and its third.
fn halves_and_thirds() -> Network<Int> {
  edges =
    List.filled_by(995, i => i + 5).flat_map(to => [2, 3].map(part => Edge { from: to / part, to }))
  Network(List.filled_by(1000, name => Node { name, threshold: 2 }), edges)
}

test "starters that only help in combination are found" {
  network = halves_and_thirds()
  expect network.find_starters_on_time(all_by(network.names[900..], 8)) == [1, 2, 3, 4]
  expect starters_needed(network, network.names[900..], 4) <= 30
}

test "one early target costs no more than one more starter" {
  network = halves_and_thirds()
  targets = all_by(network.names, none) + [Target<Int> { name: 999, deadline: 3 }]
  expect network.find_starters_on_time(targets).size
    <= network.find_starters(network.names).size + 1
}

// Influence is mutual, and each node needs half of the weight into it.
fn half_needed(size: Size, one_way: [Edge<Int>]) -> Network<Int> {
  edges = both_ways(one_way)
  var weights = List.filled(size, 0)
  for edge in edges { weights[edge.to] += edge.weight }
  Network(List.filled_by(size, name => Node { name, threshold: weights[name].ceil_div(2) }), edges)
}

test "a cascade of 196 rounds is cut to 6 by at most 250 starters" {
  network = half_needed(1000, List.filled_by(999, i => i + 1).flat_map(to => {
    [to - 1, to / 2, to / 3, to / 5].map(from => Edge { from, to })
  }))

  usual = network.find_starters(network.names)
  expect usual.size == 102 and network.spread(usual).rounds.size == 197
  expect starters_needed(network, network.names, 6) <= 250
}

test "a chain gets the fewest starters that can be, however it's named" (seed: u64) {
  var rng = random.new(seed), names = List.filled_by(100, name => name)
  rng.shuffle(edit names)
  edges = List.filled_by(99, at => Edge { from: names[at], to: names[at + 1] })
  network = Network(names.map(name => Node { name, threshold: 1 }), edges)
  deadline = rng.below(20)
  expect starters_needed(network, names, deadline) == names.size.ceil_div(deadline + 1)
}

// Each newcomer meets four people, and is likelier to meet those who already know many. Going
// backward through the usual cascade leaves over 150 starters here.
test "the best connected nodes are started when time is short" {
  var rng = random.new(1), edges: List<Edge<Int>> = [Edge { from: 0, to: 1 }]
  for to in 2..1000 {
    for _ in 0..4 {
      known = edges[rng.below(edges.size)]
      edges.push(Edge { from: if rng.below(2) == 0 { known.from } else { known.to }, to })
    }
  }

  network = half_needed(1000, edges)
  expect starters_needed(network, network.names, 6) <= 90
}
