// A few targets never take more starters than everything does.

import random

import cascades { Edge, Network, Node, both_ways }
import ./helpers { network_of }
import ./model { Sample }

// Each of c, d, e and f needs both a and b. The loners have no edges.
fn pair_and_four(loners: [(Str, Int)] = []) -> Network<Text> {
  var nodes: List<(Str, Int)> = [("a", 1), ("b", 1)], edges = List<(Str, Str, Int)>()
  for name in ["c", "d", "e", "f"] {
    nodes.push((name, 2))
    edges.extend([("a", name, 1), ("b", name, 1)])
  }

  network_of(nodes + loners, edges)
}

test "two starters that only help together are preferred to three targets" {
  expect pair_and_four().find_starters(["d", "e", "f"]) == ["a", "b"]
  expect pair_and_four().find_starters(["f", "d", "e", "d"]) == ["a", "b"]
}

test "the long way round is only taken if it's strictly smaller" {
  expect pair_and_four().find_starters(["d", "e"]) == ["d", "e"]
  expect pair_and_four().find_starters(["d"]) == ["d"]
  expect pair_and_four().find_starters([]).is_empty()
}

test "a node that's out of reach only causes a refusal if it's a target" {
  network = pair_and_four([("g", 1)])
  candidates: List<Text> = ["a", "b", "c", "d", "e", "f"]
  expect network.find_starters_among(candidates, ["d", "g"]) fails :out_of_reach(["g"])
  expect network.find_starters_among(candidates, ["d", "e", "f"]) == ["a", "b"]
}

test "the long way round uses only candidates" {
  targets: List<Text> = ["d", "e", "f"]
  expect pair_and_four().find_starters_among(["a", "c", "d", "e", "f"], targets) == targets
}

// All but the first five skills need two earlier ones. Each node is listed `repeats` times.
fn skill_tree(size: Size, repeats: Size = 1) -> Network<Int> {
  var edges = List<Edge<Int>>()
  for to in 5..size {
    edges.extend([Edge { from: to / 2, to }, Edge { from: to / 3, to }])
  }

  Network(List.filled_by(repeats * size, at => Node { name: at % size, threshold: 2 }), edges)
}

fn hundred_from(first: Size) -> List<Int> { List.filled_by(100, at => first + at) }

test "the last hundred skills take no more starters than all thousand" {
  network = skill_tree(1000)
  expect network.find_starters(network.names) == [0, 1, 2, 3, 4]
  expect network.prune([0, 1, 2, 3, 4], hundred_from(900)) == [1, 2, 3, 4]
  expect network.find_starters(hundred_from(900)).size <= 4
}

test "the long way round is tried on 20,000 nodes, however often they're listed" {
  proposal = skill_tree(20_000).find_starters(hundred_from(19_900))
  expect proposal.size <= 4
  expect skill_tree(20_000, repeats: 2).find_starters(hundred_from(19_900)) == proposal
}

test "the long way round isn't tried on 20,001 nodes" {
  expect skill_tree(20_001).find_starters(hundred_from(19_900)) == hundred_from(19_900)
}

// Each skill but the first few needs two earlier ones.
fn draw_skills(edit rng: random.Rng, size: Size) -> Sample {
  var edges = List<Edge<Int>>()
  for to in rng.between(2, 5)..size {
    for _ in 0..2 { edges.push(Edge { from: rng.below(to), to }) }
  }

  Sample { nodes: List.filled_by(size, name => Node { name, threshold: 2 }), edges }
}

// Each person needs half of their neighbors.
fn draw_people(edit rng: random.Rng, size: Size) -> Sample {
  edges =
    both_ways(List.filled_by(4 * size, _ => Edge { from: rng.below(size), to: rng.below(size) }))

  nodes = List.filled_by(size, name => {
    Node { name, threshold: edges.count(edge => edge.to == name).ceil_div(2) }
  })

  Sample { nodes, edges }
}

type Shape = skills | people | small_weights | huge_weights

fn Shape.draw(self, edit rng: random.Rng) -> Sample {
  size = rng.between(6, 60)
  match self {
    :skills => draw_skills(edit rng, size)
    :people => draw_people(edit rng, size)
    :small_weights => Sample.draw(edit rng, size, :small)
    :huge_weights => Sample.draw(edit rng, size, :huge)
  }
}

test "no proposal is larger than the long way round leaves" (seed: u64) {
  var rng = random.new(seed)
  sample = each(Shape.all).draw(edit rng)
  network = sample.network()
  candidates = sample.some_names(edit rng, each(40, 80, 100))
  everything = sample.rounds(candidates).flatten()
  percent = rng.between(5, 95)
  targets = everything.filter(_ => rng.below(100) < percent)
  long_way = network.prune(network.find_starters_among(candidates, everything), targets)
  proposal = network.find_starters_among(candidates, targets)
  expect proposal.size <= long_way.size
  expect proposal.all(name => candidates.has(name)) and sample.is_minimal(proposal, targets)
}
