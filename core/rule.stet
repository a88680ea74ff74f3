// The switching rule, in the words of the spec, and what follows from it. The claims of the other
// modules are stated in these terms. Nothing here is compiled.
//
// A set of nodes is a Bool for each node.

import ./graph { Graph }
import ./order { has_same_members }

pub spec fn is_in(set: [Bool], node: Int) -> Bool { 0 <= node < set.size and set[node] }

pub spec fn is_subset(part: [Bool], whole: [Bool]) -> Bool {
  every node in 0..part.size {
    if part[node] { is_in(whole, node) }
  }
}

pub spec fn holds_all(set: [Bool], nodes: [Size]) -> Bool {
  every node in nodes { is_in(set, node) }
}

// The weight that a node receives from the nodes of a set.
pub spec fn weight_from(graph: Graph, set: [Bool], node: Int) -> Int {
  opaque

  claim 0 <= result <= graph.links.size * Int.max_value()

  proof sum_bounds(
    graph.links,
    link => if link.to == node and is_in(set, link.from) { link.weight } else { 0 },
    0,
    Int.max_value(),
  )

  graph.links.sum(link => if link.to == node and is_in(set, link.from) { link.weight } else { 0 })
}

// The nodes that have switched by the end of a round. Round 0 is the starters. After that, a node
// switches if the weight from those that already have meets its threshold.
pub spec fn switched_by(graph: Graph, starters: [Size], round: Int) -> [Bool] {
  claim result.size == graph.thresholds.size

  nodes = range_list(0, graph.thresholds.size)
  if round <= 0 {
    return nodes.map(node => any starter in starters { starter == node })
  }

  before = switched_by(graph, starters, round - 1)
  nodes.map(node => before[node] or weight_from(graph, before, node) >= graph.thresholds[node])
}

// The nodes that ever switch. `outcome_is_final` shows that this many rounds are enough.
pub spec fn outcome(graph: Graph, starters: [Size]) -> [Bool] {
  switched_by(graph, starters, graph.thresholds.size)
}

pub spec fn reaches(graph: Graph, starters: [Size], targets: [Size]) -> Bool {
  holds_all(outcome(graph, starters), targets)
}

// Without any one of the members, they and the other starters miss a target.
pub spec fn are_all_needed(graph: Graph, others: [Size], members: [Size], targets: [Size]) -> Bool {
  every member in members {
    not reaches(graph, others + members.filter(each => each != member), targets)
  }
}

// Each member that isn't a volunteer is needed, even beside the volunteers that aren't members.
pub spec fn are_others_needed(
  graph: Graph,
  members: [Size],
  volunteers: [Size],
  targets: [Size],
) -> Bool {
  every member in members {
    volunteers.has(member)
      or not reaches(graph, volunteers + members.filter(each => each != member), targets)
  }
}

// No node outside the set has its threshold met by it.
pub spec fn is_settled(graph: Graph, set: [Bool]) -> Bool {
  every node in 0..graph.thresholds.size {
    if weight_from(graph, set, node) >= graph.thresholds[node] { is_in(set, node) }
  }
}

pub proof fn weight_grows(graph: Graph, part: [Bool], whole: [Bool], node: Int) {
  require is_subset(part, whole)
  claim weight_from(graph, part, node) <= weight_from(graph, whole, node)
}

// More starters never stop or delay a node, and a node that has switched stays that way.
pub proof fn more_starters_or_rounds(
  graph: Graph,
  few: [Size],
  many: [Size],
  early: Int,
  late: Int,
) {
  require every starter in few { many.has(starter) }, 0 <= early <= late
  claim is_subset(switched_by(graph, few, early), switched_by(graph, many, late))
  decreases late

  if early < late {
    more_starters_or_rounds(graph, few, many, early, late - 1)
  } else if early > 0 {
    more_starters_or_rounds(graph, few, many, early - 1, late - 1)
    spec small = switched_by(graph, few, early - 1)
    spec large = switched_by(graph, many, late - 1)
    prove every node in 0..small.size {
      weight_from(graph, small, node) <= weight_from(graph, large, node)
    }
  }
}

// A cascade never leaves a settled set that has its starters.
pub proof fn stays_within(graph: Graph, starters: [Size], round: Int, set: [Bool]) {
  require is_settled(graph, set)
  require every starter in starters {
    if starter < graph.thresholds.size { is_in(set, starter) }
  }

  claim is_subset(switched_by(graph, starters, round), set)
  decreases max(round, 0)

  if round > 0 {
    stays_within(graph, starters, round - 1, set)
    spec before = switched_by(graph, starters, round - 1)
    prove every node in 0..before.size {
      weight_from(graph, before, node) <= weight_from(graph, set, node)
    }
  }
}

proof fn count_grows(part: [Bool], whole: [Bool]) {
  require part.size == whole.size, is_subset(part, whole)
  claim part.count(each => each) <= whole.count(each => each)
  claim part == whole or part.count(each => each) < whole.count(each => each)

  if part.size > 0 { count_grows(part[..part.size - 1], whole[..whole.size - 1]) }
}

// Each round adds a node, until the cascade has settled.
proof fn settles_or_grows(graph: Graph, starters: [Size], round: Int) {
  require round >= 0
  claim is_settled(graph, switched_by(graph, starters, round))
    or switched_by(graph, starters, round + 1).count(each => each) > round
  decreases round

  spec now = switched_by(graph, starters, round)
  spec next = switched_by(graph, starters, round + 1)
  count_grows(now, next)
  if round > 0 {
    settles_or_grows(graph, starters, round - 1)
    spec before = switched_by(graph, starters, round - 1)
    prove if is_settled(graph, before) { now == before }
  }
}

// The outcome has the starters and all who switch in any round, and nobody else is about to switch.
pub proof fn outcome_is_final(graph: Graph, starters: [Size], round: Int) {
  claim is_settled(graph, outcome(graph, starters))
  claim every starter in starters {
    if starter < graph.thresholds.size { is_in(outcome(graph, starters), starter) }
  }

  claim is_subset(switched_by(graph, starters, round), outcome(graph, starters))

  settles_or_grows(graph, starters, graph.thresholds.size)
  more_starters_or_rounds(graph, starters, starters, 0, graph.thresholds.size)

  // Since the outcome is settled and has the starters, no later round can go beyond it.
  stays_within(graph, starters, round, outcome(graph, starters))
}

pub proof fn more_starters(graph: Graph, few: [Size], many: [Size], targets: [Size]) {
  require every starter in few { many.has(starter) }
  claim is_subset(outcome(graph, few), outcome(graph, many))
  claim if reaches(graph, few, targets) { reaches(graph, many, targets) }

  more_starters_or_rounds(graph, few, many, graph.thresholds.size, graph.thresholds.size)
}

pub proof fn order_is_ignored(graph: Graph, a: [Size], b: [Size]) {
  require has_same_members(a, b)
  claim outcome(graph, a) == outcome(graph, b)

  more_starters(graph, a, b, [])
  more_starters(graph, b, a, [])
}

pub proof fn minimal_in_any_order(graph: Graph, a: [Size], b: [Size], targets: [Size]) {
  require has_same_members(a, b), are_all_needed(graph, [], a, targets)
  claim reaches(graph, a, targets) == reaches(graph, b, targets)
  claim are_all_needed(graph, [], b, targets)

  order_is_ignored(graph, a, b)
  prove every member in b {
    not reaches(graph, b.filter(each => each != member), targets)
  } by {
    more_starters(
      graph,
      b.filter(each => each != member),
      a.filter(each => each != member),
      targets,
    )
  }
}
