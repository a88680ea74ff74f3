// A slow and obvious cascade, written from the words of the spec, and random networks to try it on.

import random

import cascades { Edge, Fate, LateTarget, Network, Node, Switch, Target, Timing, Verdict }

pub data Sample { nodes: List<Node<Int>>, edges: List<Edge<Int>> }

// How large the weights and thresholds are. Huge ones are within 1 of some thirds of the largest
// Int, so their sums overflow an Int, and still often tie with a threshold or miss it by 1.
pub type Scale = small | huge

pub fn Scale.weight(self, edit rng: random.Rng) -> Int {
  match self {
    :small => rng.below(4)
    :huge => max(rng.below(4) * (Int.max_value() / 3) + rng.between(-1, 1), 0)
  }
}

pub fn Scale.threshold(self, edit rng: random.Rng) -> Int {
  needs_nothing = rng.below(12) == 0
  match self {
    :small => if needs_nothing { -rng.below(2) } else { rng.between(1, 4) }
    :huge => if needs_nothing { Int.min_value() } else { max(@weight(edit rng), 1) }
  }
}

// A network of up to `max_size` nodes. Ties are common in it, and it has loops, repeated edges,
// weights of 0 and thresholds that need no weight.
pub fn Sample.draw(edit rng: random.Rng, max_size: Size, scale: Scale) -> Sample {
  size = rng.between(1, max_size)
  nodes = List.filled_by(size, i => Node { name: 7 * i - 20, threshold: scale.threshold(edit rng) })

  edges = List.filled_by(rng.below(4 * size), _ => Edge {
    from: nodes[rng.below(size)].name,
    to: nodes[rng.below(size)].name,
    weight: scale.weight(edit rng),
  })

  Sample { nodes, edges }
}

pub fn Sample.network(self) -> Network<Int> { Network(@nodes, @edges) }

pub fn Sample.names(self) -> List<Int> { @nodes.map(node => node.name) }

// Each name has about `percent` chances in 100 of being there, and a few are there twice.
pub fn Sample.some_names(self, edit rng: random.Rng, percent: Int) -> List<Int> {
  var names = @names().filter(_ => rng.below(100) < percent)
  names.append(names.filter(_ => rng.below(8) == 0))
  rng.shuffle(edit names)
  names
}

pub fn Sample.weight_from(self, sources: [Int], name: Int) -> i128 {
  @edges.filter(edge => edge.to == name and sources.has(edge.from)).sum(edge => i128(edge.weight))
}

pub fn Sample.rounds(self, starters: [Int]) -> List<List<Int>> {
  var rounds: List<List<Int>> = [@names().filter(name => starters.has(name))]
  loop {
    switched = rounds.flatten()
    next = @nodes.filter(node => {
      not switched.has(node.name) and @weight_from(switched, node.name) >= node.threshold
    })

    if next.is_empty() { return rounds }
    rounds.push(next.map(node => node.name))
  }
}

pub fn Sample.fate(self, rounds: [List<Int>], node: Node<Int>) -> Fate<Int> {
  round = rounds.find_where(names => names.has(node.name))
    else return :fell_short(Int(node.threshold - @weight_from(rounds.flatten(), node.name)))

  if round == 0 { return :started }
  neighbors = @names().filter(name => @weight_from([name], node.name) > 0)
  :switched(Switch {
    round,
    tipped_by: neighbors.filter(name => rounds[round - 1].has(name)),
    helped_by: neighbors.filter(name => rounds[..round - 1].flatten().has(name)),
  })
}

// The targets that don't switch, in order.
pub fn Sample.missed(self, starters: [Int], targets: [Int]) -> List<Int> {
  switched = @rounds(starters).flatten()
  @names().filter(name => targets.has(name) and not switched.has(name))
}

pub fn Sample.is_minimal(self, starters: [Int], targets: [Int]) -> Bool {
  @missed(starters, targets).is_empty() and starters.all(member => {
    not @missed(starters.filter(other => other != member), targets).is_empty()
  })
}

// Some are listed again with another deadline. Most deadlines are tight, and some are distant.
pub fn Sample.some_targets(self, edit rng: random.Rng, percent: Int) -> List<Target<Int>> {
  deadlines: List<Int?> = [
    none,
    none,
    0,
    1,
    1,
    2,
    2,
    3,
    4,
    @nodes.size - 1,
    @nodes.size,
    Int.max_value(),
  ]
  names = @some_names(edit rng, percent) + @some_names(edit rng, 10)
  names.map(name => Target { name, deadline: deadlines[rng.below(deadlines.size)] })
}

pub fn Sample.verdicts(self, starters: [Int], targets: [Target<Int>]) -> List<Verdict<Int>> {
  rounds = @rounds(starters)
  @nodes.filter(node => targets.any(target => target.name == node.name)).map(node => {
    listed = targets.filter(target => target.name == node.name)
    deadline = listed.filter_map(target => target.deadline).min()
    last = min(deadline else rounds.size, rounds.size)
    timing: Timing = if rounds.first_items(last + 1).flatten().has(node.name) {
      :on_time
    } else if last == 0 {
      :late(none)
    } else {
      :late(Int(node.threshold - @weight_from(rounds[..last].flatten(), node.name)))
    }

    round = rounds.find_where(names => names.has(node.name))
    Verdict { name: node.name, deadline, round, timing }
  })
}

pub fn Sample.is_on_time(self, starters: [Int], targets: [Target<Int>]) -> Bool {
  rounds = @rounds(starters)
  targets.all(target => {
    rounds.find_where(names => names.has(target.name)) is some(round)
      and round <= (target.deadline else round)
  })
}

// The targets that switch, but after their deadlines.
pub fn Sample.too_late(self, starters: [Int], targets: [Target<Int>]) -> List<LateTarget<Int>> {
  @verdicts(starters, targets).filter(verdict => verdict.timing is :late(_)).filter_map(verdict => {
    verdict.round.map(round => LateTarget { name: verdict.name, earliest_round: round })
  })
}

// Tries the others in order of name, and then the volunteers.
pub fn Sample.pruned_on_time(
  self,
  starters: [Int],
  targets: [Target<Int>],
  volunteers: [Int] = [],
) -> List<Int> {
  var kept = @names().filter(name => starters.has(name) or volunteers.has(name))
  for name in kept.sorted_by(each => (volunteers.has(each), each)) {
    others = kept.filter(other => other != name)
    if @is_on_time(others, targets) { kept = others }
  }

  kept
}
