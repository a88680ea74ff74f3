// Runs a cascade one round at a time.

import ./graph { Graph, Link }
import ./order { has_same_members, is_ascending }
import ./rule { is_in, is_settled, outcome, switched_by, weight_from }
import ./tally { Tally }

// Whether this is the first round by which the rule has the node switched, or none if it never
// does.
pub spec fn is_first_round(graph: Graph, starters: [Size], node: Int, first: Size?) -> Bool {
  round = first else return not is_in(outcome(graph, starters), node)
  is_in(switched_by(graph, starters, round), node)
    and (round == 0 or not is_in(switched_by(graph, starters, round - 1), node))
}

// Whether `rounds` has the round in which the rule switches each node.
pub spec fn is_schedule(graph: Graph, starters: [Size], rounds: [Size?]) -> Bool {
  rounds.size == graph.thresholds.size
    and every node, first in rounds { is_first_round(graph, starters, node, first) }
}

// A schedule says who has switched by any round, and who ever does.
pub proof fn read_schedule(graph: Graph, starters: [Size], rounds: [Size?], round: Int) {
  require is_schedule(graph, starters, rounds), round >= 0
  claim every node in 0..rounds.size {
    is_in(switched_by(graph, starters, round), node)
      == switched_in_range(rounds, node, 0, round + 1)
  }

  claim outcome(graph, starters) == rounds.map(first => first is not none)

  prove every node in 0..rounds.size {
    is_in(switched_by(graph, starters, round), node)
        == switched_in_range(rounds, node, 0, round + 1)
      and is_in(outcome(graph, starters), node) == (rounds[node] is not none)
  } by {
    rule.outcome_is_final(graph, starters, round)
    if rounds[node] is some(first) and first > round {
      rule.more_starters_or_rounds(graph, starters, starters, round, first - 1)
    }
  }
}

pub proof fn schedule_ignores_order(graph: Graph, a: [Size], b: [Size], rounds: [Size?]) {
  require has_same_members(a, b), is_schedule(graph, a, rounds)
  claim is_schedule(graph, b, rounds)

  prove every round: Size { switched_by(graph, a, round) == switched_by(graph, b, round) } by {
    // Each list switches all that the other does.
    rule.more_starters_or_rounds(graph, a, b, round, round)
    rule.more_starters_or_rounds(graph, b, a, round, round)
  }
}

// Once a round has passed in which nobody switched, nobody ever does. Round 0 is the exception.
pub proof fn quiet_round_is_final(graph: Graph, starters: [Size], rounds: [Size?], round: Int) {
  require is_schedule(graph, starters, rounds), round > 0
  require every node in 0..rounds.size { not switched_in_range(rounds, node, round, round + 1) }
  claim every first in rounds { (first else 0) < round }

  spec before = switched_by(graph, starters, round - 1)
  read_schedule(graph, starters, rounds, round - 1)
  read_schedule(graph, starters, rounds, round)

  // A node whose threshold was met would have switched in this round.
  prove is_settled(graph, before)
  rule.more_starters_or_rounds(graph, starters, starters, 0, round - 1)
  rule.stays_within(graph, starters, graph.thresholds.size, before)
}

// Returns the round in which each node switches, if it does. Starters switch in round 0.
pub fn switch_rounds(graph: Graph, starters: [Size]) -> List<Size?> {
  proved require graph.has_all(starters)
  claim is_schedule(graph, starters, result)

  var tally = Tally(graph), rounds = List<Size?>.filled(graph.size(), none)
  var round: Size = 0, due = copy starters, due_next = graph.eager_nodes()
  loop {
    invariant if round == 0 {
      due == starters and tally.is_on.all(is_on => not is_on)
    } else {
      tally.is_on == switched_by(graph, starters, round - 1)
    }

    invariant every node in due { round == 0 or tally.is_met(node) }
    invariant every node in due_next { tally.is_met(node) }
    invariant every node in 0..graph.size() {
      if tally.is_met(node) {
        tally.is_on[node] or (if round == 0 { due_next } else { due }).has(node)
      }
    }

    invariant every node, first in rounds {
      tally.is_on[node] == (first is not none)
        and (first is none or is_first_round(graph, starters, node, first))
    }

    // Each round after round 0 has switched someone, or else it would have been the last.
    invariant round <= tally.is_on.count(is_on => is_on) + 1
    invariant round == 0 or due_next.is_empty()
    decreases Size.largest() - round

    spec before = tally
    spec now = switched_by(graph, starters, round)
    for at, node in due {
      invariant every each in 0..graph.size() {
        tally.is_on[each] == (before.is_on[each] or due[..at].has(each))
      }

      invariant every each in 0..graph.size() {
        if tally.is_met(each) { now[each] or due_next.has(each) }
      }

      invariant every each, first in rounds {
        tally.is_on[each] == (first is not none)
          and (first is none or is_first_round(graph, starters, each, first))
      }

      invariant tally.is_on.count(is_on => is_on)
        >= before.is_on.count(is_on => is_on)
          + if round > 0 and not due_next.is_empty() { 1 } else { 0 }

      if tally.is_on[node] { continue }
      tally.switch_on(node, edit due_next)
      rounds[node] = round
    }

    prove tally.is_on == now
    if due_next.is_empty() {
      proof rule.stays_within(graph, starters, graph.size(), now)
      return rounds
    }

    due = due_next.take()
    round += 1
  }
}

// Whether these are just the nodes that switch in any round, in order.
pub spec fn lists_switched(nodes: [Size], rounds: [Size?]) -> Bool {
  is_ascending(nodes) and every node: Size {
    nodes.has(node) == (node < rounds.size and rounds[node] is not none)
  }
}

pub fn switched_nodes(rounds: [Size?]) -> List<Size> {
  claim lists_switched(result, rounds)

  var switched = List<Size>()
  for node, round in rounds {
    if round is not none { switched.push(node) }
  }

  switched
}

pub spec fn gives_weight(graph: Graph, from: Int, to: Int) -> Bool {
  any link in graph.links { link.from == from and link.to == to and link.weight > 0 }
}

pub spec fn switched_in_range(rounds: [Size?], node: Int, first: Int, end: Int) -> Bool {
  rounds.get(node) is some(some(round)) and first <= round < end
}

// Returns the nodes that give this one some weight, and switched in `first` or later but before
// `end`. They're in order, with no repeats.
pub fn supporters(graph: Graph, rounds: [Size?], node: Size, first: Int, end: Int) -> List<Size> {
  require node < graph.size(), rounds.size == graph.size()
  claim every other: Size {
    result.has(other)
      == (gives_weight(graph, other, node) and switched_in_range(rounds, other, first, end))
  }

  claim is_ascending(result)

  spec links = graph.incoming[node]
  prove every j in 0..links.size {
    every i in 0..j { links[i].from <= links[j].from }
  }

  var found = List<Size>()
  for at, link in graph.incoming[node] {
    // The links are sorted, so a repeat can only be of the last node that was found.
    invariant every each in found { at > 0 and each <= links[at - 1].from }
    invariant every other: Size {
      found.has(other)
        == (switched_in_range(rounds, other, first, end)
          and any each in graph.incoming[node][..at] { each.from == other and each.weight > 0 })
    }

    is_in_time = rounds[link.from] is some(round) and first <= round < end
    if link.weight > 0 and is_in_time and found.last() != link.from { found.push(link.from) }
  }

  found
}

// Whether one round comes before another, where none stands for never.
pub spec fn comes_before(round: Size?, end: Int?) -> Bool {
  round is some(actual) and not (end is some(limit) and limit <= actual)
}

pub fn is_before(round: Size?, end: Int?) -> Bool {
  claim result == comes_before(round, end)

  actual = round else return false
  limit = end else return true
  actual < limit
}

// The nodes that switch before round `end`, or at all if that's none.
pub spec fn switched_before(rounds: [Size?], end: Int?) -> [Bool] {
  rounds.map(round => comes_before(round, end))
}

pub proof fn read_before(graph: Graph, starters: [Size], rounds: [Size?], end: Int?) {
  require is_schedule(graph, starters, rounds)
  claim switched_before(rounds, none) == outcome(graph, starters)
  claim if end is some(round) and round > 0 {
    switched_before(rounds, end) == switched_by(graph, starters, round - 1)
  }

  read_schedule(graph, starters, rounds, max((end else 0) - 1, 0))
}

// Returns how much more weight a node needed to switch by the deadline, or at all if there's none.
pub fn shortfall(graph: Graph, rounds: [Size?], node: Size, deadline: Int? = none) -> Int {
  spec set = switched_before(rounds, deadline)

  require node < graph.size(), rounds.size == graph.size()
  proved require weight_from(graph, set, node) < graph.thresholds[node]
  claim result == graph.thresholds[node] - weight_from(graph, set, node)

  var lacking = graph.thresholds[node]
  for at, link in graph.incoming[node] {
    invariant lacking == graph.thresholds[node] - weight_along(graph.incoming[node][..at], set)

    if is_before(rounds[link.from], deadline) { lacking -= link.weight }
  }

  lacking
}

pub spec fn weight_along(links: [Link], set: [Bool]) -> Int {
  links.sum(link => if is_in(set, link.from) { link.weight } else { 0 })
}
