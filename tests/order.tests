// The order of the input never matters, on networks too large for the model.

import random

import cascades { Edge, Network, Node, Target }
import ./model { Scale }

data Input {
  nodes: List<Node<Text>>,
  edges: List<Edge<Text>>,
  candidates: List<Text>,
  targets: List<Text>,
}

// The names don't sort as their numbers do. One is empty, and others differ only in case, in how an
// accent is spelled, or after a long prefix.
fn name_of(number: Size) -> Text {
  stems: List<Text> = ["", "a", "A", "a ", "\u{e9}", "e\u{301}", "long/".repeat(8)]
  if number == 0 { "" } else { "{stems[number % stems.size]}{number / stems.size}" }
}

// Groups of nodes with no edges between them, so that a proposal needs some members from each.
fn Input.draw(
  edit rng: random.Rng,
  groups: Size,
  group_size: Size,
  degree: Size,
  scale: Scale,
) -> Input {
  names = List.filled_by(groups * group_size, number => name_of(number))
  nodes = names.map(name => Node<Text> { name, threshold: max(scale.threshold(edit rng), 1) })
  edges = List.filled_by(degree * names.size, _ => {
    first = rng.below(groups) * group_size
    Edge<Text> {
      from: names[first + rng.below(group_size)],
      to: names[first + rng.below(group_size)],
      weight: scale.weight(edit rng),
    }
  })

  targets = names.filter(_ => rng.below(2) == 0)
  Input { nodes, edges, candidates: targets + names.filter(_ => rng.below(2) == 0), targets }
}

fn Input.shuffle(edit self, edit rng: random.Rng) {
  rng.shuffle(edit @nodes)
  rng.shuffle(edit @edges)
  rng.shuffle(edit @candidates)
  rng.shuffle(edit @targets)
}

// They're printed, since `==` would ignore the order of the fates.
fn Input.answers(self) -> List<Text> {
  network = Network(@nodes, @edges)
  [
    "{network.spread(@targets)}",
    "{network.find_starters(@targets)}",
    "{network.find_starters_among(@candidates, @targets)}",
    "{network.prune(@candidates, @targets)}",
  ]
}

test "neither order nor repeats change an answer, with Text names" (seed: u64) {
  var rng = random.new(seed)
  var input = Input.draw(edit rng, 3, 20, 3, each(Scale.all))
  before = input.answers()
  input.nodes += copy input.nodes.first_items(9)
  input.candidates += copy input.candidates.first_items(9)
  input.targets += copy input.targets.first_items(9)
  input.shuffle(edit rng)
  expect input.answers() == before
}

// Some 1,500 candidates share a lookahead of 4 million links, so each is followed for about a
// third of its group's 8,000.
test "order doesn't change a proposal when the search reaches its lookahead limit" {
  set_time_limit(120s)
  var rng = random.new(1)
  var input = Input.draw(edit rng, 2, 1000, 8, each(Scale.all))
  before = input.answers()
  input.shuffle(edit rng)
  expect input.answers() == before
}

fn Input.timed_answers(
  self,
  targets: [Target<Text>],
) -> (List<cascades.Verdict<Text>>, List<List<Text>>) {
  network = Network(@nodes, @edges)
  sets: List<List<Text>> = [
    network.find_starters_on_time(targets),
    network.find_starters_on_time_among(@candidates, targets),
    network.prune_on_time(@candidates, targets),
  ]

  (network.check_plan(@candidates.filter(name => not @targets.has(name)), targets), sets)
}

test "neither order nor repeats change an answer about deadlines" (seed: u64) {
  var rng = random.new(seed)
  var input = Input.draw(edit rng, 3, 20, 3, each(Scale.all))
  var targets = (input.targets + input.targets.first_items(9)).map(name => {
    Target<Text> { name, deadline: if rng.below(4) == 0 { none } else { rng.below(4) } }
  })

  before = input.timed_answers(targets)
  input.candidates += copy input.candidates.first_items(9)
  targets += copy targets.first_items(9)
  input.shuffle(edit rng)
  rng.shuffle(edit targets)
  expect input.timed_answers(targets) == before
}
