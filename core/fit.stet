// A list of rounds is the rule's schedule just if each node's round fits its neighbors'. So one can
// be mended a node at a time. Nothing here is compiled.

import ./due { Due, is_on_time }
import ./graph { Graph }
import ./rule { is_in, switched_by, weight_from }
import ./spread { comes_before, is_schedule, switched_before }

// The weight that a node receives from those that are listed for an earlier round than this.
pub spec fn weight_before(graph: Graph, rounds: [Size?], node: Size, round: Size) -> Int {
  opaque

  weight_from(graph, switched_before(rounds, round), node)
}

// Whether the node would switch in this round, if the others switched as they're listed.
pub spec fn is_ready(
  graph: Graph,
  starters: [Size],
  rounds: [Size?],
  node: Size,
  round: Size,
) -> Bool {
  if round == 0 { return starters.has(node) }
  node < graph.thresholds.size
    and weight_before(graph, rounds, node, round) >= graph.thresholds[node]
}

// Unless it has already switched, the node is listed for this round just if it's ready then.
pub spec fn fits(graph: Graph, starters: [Size], rounds: [Size?], node: Size, round: Size) -> Bool {
  node < rounds.size
    and (comes_before(rounds[node], round)
      or (rounds[node] == round) == is_ready(graph, starters, rounds, node, round))
}

// No cascade takes more rounds than there are nodes.
pub spec fn is_in_range(graph: Graph, rounds: [Size?]) -> Bool {
  rounds.size == graph.thresholds.size and every round in rounds { (round else 0) <= rounds.size }
}

pub spec fn fits_before(graph: Graph, starters: [Size], rounds: [Size?], end: Int) -> Bool {
  every node: Size {
    every round: Size {
      if node < rounds.size and round < end { fits(graph, starters, rounds, node, round) }
    }
  }
}

pub proof fn schedule_fits(graph: Graph, starters: [Size], rounds: [Size?]) {
  require is_schedule(graph, starters, rounds)
  claim is_in_range(graph, rounds) and fits_before(graph, starters, rounds, rounds.size + 1)

  prove every round: Size {
    every node: Size {
      if node < rounds.size { fits(graph, starters, rounds, node, round) }
    }
  } by {
    spread.read_schedule(graph, starters, rounds, round)
    spread.read_before(graph, starters, rounds, round)
  }
}

proof fn right_so_far(graph: Graph, starters: [Size], rounds: [Size?], last: Size) {
  require rounds.size == graph.thresholds.size, fits_before(graph, starters, rounds, last + 1)
  claim switched_before(rounds, last + 1) == switched_by(graph, starters, last)
  decreases last

  if last > 0 { right_so_far(graph, starters, rounds, last - 1) }
}

pub proof fn fit_is_schedule(graph: Graph, starters: [Size], rounds: [Size?]) {
  require is_in_range(graph, rounds), fits_before(graph, starters, rounds, rounds.size + 1)
  claim is_schedule(graph, starters, rounds)

  prove every node, first in rounds { spread.is_first_round(graph, starters, node, first) } by {
    right_so_far(graph, starters, rounds, first else rounds.size)
    right_so_far(graph, starters, rounds, max((first else 0) - 1, 0))
  }
}

// A missed deadline can be seen before the later rounds are right.
pub proof fn deadline_is_missed(
  graph: Graph,
  starters: [Size],
  rounds: [Size?],
  dues: [Due],
  node: Size,
  round: Size,
) {
  require rounds.size == graph.thresholds.size, dues.size == rounds.size, node < rounds.size
  require fits_before(graph, starters, rounds, round), not comes_before(rounds[node], round)
  require not is_ready(graph, starters, rounds, node, round)
  require dues[node] is :by_round(last) and last <= round
  claim not is_on_time(graph, starters, dues)

  if round > 0 { right_so_far(graph, starters, rounds, round - 1) }
  prove not is_in(switched_by(graph, starters, round), node)
}

// Moving one node only changes the weight that its own neighbors receive, and only between its old
// round and its new one.
pub proof fn one_node_moves(
  graph: Graph,
  a: [Size?],
  b: [Size?],
  moved: Size,
  node: Size,
  round: Size,
) {
  require a.size == graph.thresholds.size, b.size == a.size, moved < a.size
  require every other in 0..a.size { other == moved or a[other] == b[other] }
  claim if weight_before(graph, a, node, round) > weight_before(graph, b, node, round) {
    comes_before(a[moved], round)
      and not comes_before(b[moved], round)
      and any link in graph.outgoing[moved] { link.to == node }
  }

  if not comes_before(a[moved], round) or comes_before(b[moved], round) {
    rule.weight_grows(graph, switched_before(a, round), switched_before(b, round), node)
  } else if every link in graph.outgoing[moved] { link.to != node } {
    prove weight_from(graph, switched_before(a, round), node)
      == weight_from(graph, switched_before(b, round), node)
  }
}
