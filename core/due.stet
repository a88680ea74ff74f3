// When each node has to have switched, and what it means for a starting set to be on time.

import ./graph { Graph }
import ./order { has_no_repeats, has_same_members, is_ascending }
import ./rule { are_all_needed, is_in, outcome, switched_by, weight_from }
import ./spread { is_schedule, switched_before }

// The last round in which a node may switch.
pub type Deadline = Int where it >= 0

// What's asked of one node. A list of these has one for each node of the graph.
pub type Due = not_a_target | some_day | by_round(Deadline)

pub fn Due.deadline(self) -> Deadline? {
  if self is :by_round(last) { last } else { none }
}

// Whether it's good enough to switch in this round, or never if that's none.
pub fn Due.allows(self, round: Size?) -> Bool {
  match self {
    :not_a_target => true
    :some_day => round is not none
    :by_round(last) => round is some(actual) and actual <= last
  }
}

// What's due once the node is also listed as a target with this deadline.
pub fn Due.tightened(self, deadline: Deadline?) -> Due {
  match (self, deadline) {
    (:by_round(known), some(last)) => :by_round(min(known, last))
    (:by_round(_), none) => self
    (_, some(last)) => :by_round(last)
    (_, none) => :some_day
  }
}

// Whether the rule switches this node by when it's due.
pub spec fn meets_due(graph: Graph, starters: [Size], node: Int, due: Due) -> Bool {
  match due {
    :not_a_target => true
    :some_day => is_in(outcome(graph, starters), node)
    :by_round(last) => is_in(switched_by(graph, starters, last), node)
  }
}

// A schedule shows whether a node is on time. A late one lacked some weight, unless it had to
// start.
pub proof fn read_due(graph: Graph, starters: [Size], rounds: [Size?], node: Size, due: Due) {
  require is_schedule(graph, starters, rounds), node < rounds.size
  claim meets_due(graph, starters, node, due) == due.allows(rounds[node])
  claim if not due.allows(rounds[node]) and due.deadline() != 0 {
    weight_from(graph, switched_before(rounds, due.deadline()), node) < graph.thresholds[node]
  }

  rule.outcome_is_final(graph, starters, 0)
  spread.read_schedule(graph, starters, rounds, due.deadline() else 0)
  spread.read_before(graph, starters, rounds, due.deadline())
}

pub spec fn is_on_time(graph: Graph, starters: [Size], dues: [Due]) -> Bool {
  every node, due in dues { meets_due(graph, starters, node, due) }
}

// Without any one of the members, they and the other starters leave a target late.
pub spec fn has_none_to_spare(graph: Graph, members: [Size], others: [Size], dues: [Due]) -> Bool {
  every member in members {
    not is_on_time(graph, members.filter(each => each != member) + others, dues)
  }
}

// Each member that isn't a volunteer is needed, even beside the volunteers that aren't members.
pub spec fn are_others_needed_in_time(
  graph: Graph,
  members: [Size],
  volunteers: [Size],
  dues: [Due],
) -> Bool {
  every member in members {
    volunteers.has(member)
      or not is_on_time(graph, members.filter(each => each != member) + volunteers, dues)
  }
}

// That stays true if the members are reordered, or some volunteers join them.
pub proof fn others_stay_needed(
  graph: Graph,
  before: [Size],
  after: [Size],
  volunteers: [Size],
  dues: [Due],
) {
  require are_others_needed_in_time(graph, before, volunteers, dues)
  require every member in after { before.has(member) or volunteers.has(member) }
  claim are_others_needed_in_time(graph, after, volunteers, dues)

  prove every member in after {
    volunteers.has(member)
      or not is_on_time(graph, after.filter(each => each != member) + volunteers, dues)
  } by {
    spec rest = after.filter(each => each != member) + volunteers
    more_starters_are_on_time(graph, rest, before.filter(each => each != member) + volunteers, dues)
  }
}

pub proof fn more_starters_are_on_time(graph: Graph, few: [Size], many: [Size], dues: [Due]) {
  require every starter in few { many.has(starter) }
  claim if is_on_time(graph, few, dues) { is_on_time(graph, many, dues) }

  prove every node, due in dues {
    if meets_due(graph, few, node, due) { meets_due(graph, many, node, due) }
  } by {
    spec last: Int = due.deadline() else graph.thresholds.size
    rule.more_starters_or_rounds(graph, few, many, last, last)
  }
}

pub proof fn read_dues(graph: Graph, starters: [Size], rounds: [Size?], dues: [Due]) {
  require is_schedule(graph, starters, rounds), dues.size == rounds.size
  claim every node, due in dues {
    meets_due(graph, starters, node, due) == due.allows(rounds[node])
  } by {
    read_due(graph, starters, rounds, node, due)
  }
}

// Whether these are just the nodes that are late in this schedule, in order.
pub spec fn lists_late(nodes: [Size], dues: [Due], rounds: [Size?]) -> Bool {
  dues.size == rounds.size and is_ascending(nodes) and every node: Size {
    nodes.has(node) == (node < dues.size and not dues[node].allows(rounds[node]))
  }
}

pub fn late_nodes(dues: [Due], rounds: [Size?]) -> List<Size> {
  require dues.size == rounds.size
  claim lists_late(result, dues, rounds)
  claim result.is_empty() == every node, due in dues { due.allows(rounds[node]) }

  var late = List<Size>()
  for node, due in dues {
    if not due.allows(rounds[node]) { late.push(node) }
  }

  late
}

// Whether these are just the nodes of which something is due, with no repeats.
pub spec fn lists_targets(targets: [Size], dues: [Due]) -> Bool {
  has_no_repeats(targets) and every node: Size {
    targets.has(node) == (node < dues.size and dues[node] is not :not_a_target)
  }
}

pub proof fn starting_the_late_is_enough(graph: Graph, few: [Size], many: [Size], dues: [Due]) {
  require dues.size == graph.thresholds.size, every starter in few { many.has(starter) }
  require every node, due in dues { meets_due(graph, few, node, due) or many.has(node) }
  claim is_on_time(graph, many, dues)

  prove every node, due in dues { meets_due(graph, many, node, due) } by {
    spec last: Int = due.deadline() else graph.thresholds.size
    rule.more_starters_or_rounds(graph, few, many, last, last)
    rule.more_starters_or_rounds(graph, many, many, 0, last)
  }
}

pub proof fn needed_at_all_is_needed_in_time(
  graph: Graph,
  members: [Size],
  targets: [Size],
  dues: [Due],
) {
  require lists_targets(targets, dues), are_all_needed(graph, [], members, targets)
  claim has_none_to_spare(graph, members, [], dues)

  prove every member in members {
    not is_on_time(graph, members.filter(each => each != member), dues)
  } by {
    spec rest = members.filter(each => each != member)
    prove every target in targets {
      if meets_due(graph, rest, target, dues[target]) { is_in(outcome(graph, rest), target) }
    } by {
      rule.outcome_is_final(graph, rest, dues[target].deadline() else 0)
    }
  }
}

pub proof fn minimal_in_any_order(graph: Graph, a: [Size], b: [Size], dues: [Due]) {
  require has_same_members(a, b), is_on_time(graph, a, dues), has_none_to_spare(graph, a, [], dues)
  claim is_on_time(graph, b, dues) and has_none_to_spare(graph, b, [], dues)

  more_starters_are_on_time(graph, a, b, dues)
  prove every member in b {
    not is_on_time(graph, b.filter(each => each != member), dues)
  } by {
    spec rest_of_a = a.filter(each => each != member)
    more_starters_are_on_time(graph, b.filter(each => each != member), rest_of_a, dues)
  }
}
