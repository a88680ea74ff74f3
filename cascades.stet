// Works out how far a change spreads when each node switches once enough of its neighbors have, and
// finds small starting sets that reach a target.

pub module

must not panic

part deadlines, deadline_laws, deadline_reordering, deadline_terms
part proofs/deadlines, proofs/deadline_reordering, proofs/volunteers
part laws, meaning, naming, refusals, reordering, proofs/laws, proofs/reordering

import ./core/due {
  Due, are_others_needed_in_time, has_none_to_spare, is_on_time, lists_targets, meets_due,
  more_starters_are_on_time, read_due, read_dues,
}
import ./core/graph { Graph, Link }
import ./core/order { has_no_repeats, has_same_members, is_ascending, never_falls }
import ./core/propose { long_way_is_no_smaller, propose }
import ./core/prune { prune, prune_with_volunteers }
import ./core/rule {
  are_all_needed, are_others_needed, is_in, outcome, reaches, switched_by, weight_from,
}
import ./core/spread { gives_weight, is_schedule, shortfall, supporters, switch_rounds }
import ./core/timed_propose { propose_on_time }
import ./core/timed_prune { prune_on_time, prune_on_time_with_volunteers }

// A node switches once the weight from its switched neighbors is at least its threshold. Its name
// can be of any type that sorts and can be a Map's key, such as Text or Int.
pub data Node<Name: Owned> { name: Name, threshold: Int }

// Once `from` has switched, `weight` counts toward the threshold of `to`. An edge goes one way, and
// the weights of edges between the same two nodes add up.
pub data Edge<Name: Owned> { from: Name, to: Name, weight: Int = 1 }

// Why some input was refused. If several nodes or edges have the same fault, this names the one
// that sorts first.
pub type Problem<Name: Owned> =
  | conflicting_thresholds(Name)
  | negative_weight(Name, Name)
  | unknown_node(Name)
  // These targets stay as they are even if every node that's allowed to start does.
  | out_of_reach(List<Name>)

pub Problem<Name: Owned + Shown> is Shown {
  fn text(self) -> Text {
    match self {
      :conflicting_thresholds(name) => "{name} has more than one threshold"
      :negative_weight(from, to) => "the edge from {from} to {to} has a negative weight"
      :unknown_node(name) => "there's no node called {name}"
      :out_of_reach(targets) => "these targets can't be reached: {targets}"
    }
  }
}

// Nodes and the edges between them. It never changes, so build it once and ask it many questions.
pub type Network<Name: Key + Ordered + Copy + Owned> {
  // Every node's name, in order. A name's position here is its number in the graph.
  pub readonly names: List<Name>,
  numbers: Map<Name, Size>,
  graph: Graph,
}
  claim is_ascending(@names) and @names.size == @graph.thresholds.size
  claim @numbers.keys() == @names
  claim every number, name in @names { @numbers.get(name) == number }
  claim every name, number in @numbers { number < @names.size and @names[number] == name }

// Every node that an edge mentions has to be in `nodes`. A node may be listed twice, if it has the
// same threshold both times.
pub fn Network.new(nodes: [Node<Name>], edges: [Edge<Name>]) -> Network<Name> fails Problem<Name> {
  claim succeeds == is_valid_input(nodes, edges)
  claim if fails problem { is_first_fault(problem, nodes, edges) }
  claim if succeeds { result.is_built_from(nodes, edges) }

  distinct = distinct_nodes(nodes)
  names = distinct.map(node => node.name)
  var numbers = Map<Name, Size>()
  for number, name in names {
    invariant numbers.keys() == names[..number]
    invariant every known, at in numbers { at < number and names[at] == known }

    numbers[name] = number
  }

  prove every node in nodes {
    numbers.get(node.name) is some(number) and distinct[number] == node
  }

  prove every name: Name { numbers.has(name) == has_node(nodes, name) }
  graph = Graph(distinct.map(node => node.threshold), links_for(edges, numbers))
  Network { names, numbers, graph }
}

// How far a change spread.
pub data Outcome<Name: Key + Owned> {
  // Who switched in each round, in order of name. Round 0 is the starters, and is the only one that
  // can be empty.
  rounds: List<List<Name>>,
  // What became of every node, in order of name.
  fates: Map<Name, Fate<Name>>,
}

// A node that fell short holds how much more weight it needed, which is at least 1.
pub type Fate<Name: Owned> = started | switched(Switch<Name>) | fell_short(Int)

// When a node switched, and whose weight counted. `tipped_by` has the neighbors that switched in
// the round just before, and `helped_by` has the earlier ones, which weren't enough by themselves.
// Both are in order of name, and leave out a neighbor whose weight is 0.
pub data Switch<Name: Owned> { round: Size, tipped_by: List<Name>, helped_by: List<Name> }

// Switches the starters, and follows the change until it stops. A starter may be listed twice.
pub fn Network.spread(self, starters: [Name]) -> Outcome<Name> fails Problem<Name> {
  claim succeeds == @has_all(starters)
  claim if fails problem { @is_first_unknown(problem, starters) }
  claim if succeeds {
    every name in @names {
      result.fates.get(name) is some(fate) and @is_fate(starters, name, fate)
    }
  }

  claim if succeeds {
    every round: Size {
      every name: Name {
        (round < result.rounds.size and result.rounds[round].has(name))
          == @switches_in(starters, name, round)
      }
    }
  }

  claim if succeeds { is_tidy(result.rounds) and result.fates.keys() == @names }

  @check_names(starters)
  switched_in = switch_rounds(@graph, @numbers_of(starters))
  var fates = Map<Name, Fate<Name>>()
  for number, name in @names {
    invariant fates.keys() == @names[..number]

    fate = @fate_of(number, switched_in, starters)
    fates[name] = fate
  }

  prove every round: Size {
    every name: Name {
      @switches_in(starters, name, round) == (switched_in.get(@number(name)) == some(some(round)))
    }
  } by {
    spread.read_schedule(@graph, @numbered(starters), switched_in, round)
    spread.read_schedule(@graph, @numbered(starters), switched_in, max(round - 1, 0))
  }

  rounds = @names_by_round(switched_in)
  prove every round in 1..rounds.size { not rounds[round].is_empty() } by {
    if rounds[round].is_empty() {
      spec last = rounds[rounds.size - 1]
      prove switched_in.get(@number(last[0])) == some(some(rounds.size - 1))
      prove every number in 0..@names.size { switched_in[number] != some(round) } by {
        prove not rounds[round].has(@names[number])
      }

      spread.quiet_round_is_final(@graph, @numbered(starters), switched_in, round)
    }
  }

  Outcome { rounds, fates }
}

// Proposes a small starting set that reaches every target, in order of name. It fails without any
// one of its members, though it may not be the smallest such set. Any node may be chosen, even a
// target. On a network of up to 20,000 nodes, it's no larger than the proposal for all the nodes
// would be, once that was pruned for these targets.
pub fn Network.find_starters(self, targets: [Name]) -> List<Name> fails Problem<Name> {
  claim succeeds == @has_all(targets)
  claim if fails problem { @is_first_unknown(problem, targets) }
  claim if succeeds { @is_minimal(result, targets) and result.size <= targets.size }
  claim if succeeds { is_ascending(result) }

  proof rule.outcome_is_final(@graph, @numbered(@names), 0)
  @find_starters_among(@names, targets)
}

// Does the same, choosing only from the candidates. On up to 20,000 nodes, it's no larger than the
// pruned proposal for all that they reach.
pub fn Network.find_starters_among(self, candidates: [Name], targets: [Name]) -> List<Name>
    fails Problem<Name> {
  claim succeeds == (@has_all(candidates) and @reaches(candidates, targets))
  claim if fails problem { @is_refusal(problem, candidates, targets) }
  claim if succeeds {
    @is_minimal(result, targets) and result.all(name => candidates.has(name))
  }

  claim if succeeds and targets.all(name => candidates.has(name)) { result.size <= targets.size }
  claim if succeeds { is_ascending(result) }

  // This is all that the laws about a search need to know of the body.
  claim if succeeds {
    numbers = @sorted_numbers_of(candidates)
    rounds = switch_rounds(@graph, numbers)
    @numbered(result) == propose(@graph, numbers, @sorted_numbers_of(targets), rounds)
  }

  (allowed, goals, switched_in) = @checked_numbers(candidates, targets)
  proposal = propose(@graph, allowed, goals, switched_in)
  starters = @names_of(proposal)
  prove if targets.all(name => candidates.has(name)) {
    every goal in goals { allowed.has(goal) }
  }

  proof minimal_by_name(self, starters, targets, proposal, goals)
  starters
}

// Drops the starters that aren't needed to reach the targets, and returns the rest in order of
// name. Where there's a choice, it drops the one that sorts first, but it tries all the others
// before any volunteer. A volunteer is a starter, whether or not it's listed as one.
pub fn Network.prune(self, starters: [Name], targets: [Name], volunteers: [Name] = []) -> List<Name>
    fails Problem<Name> {
  spec everyone = starters + volunteers

  claim succeeds == (@has_all(everyone) and @reaches(everyone, targets))
  claim if fails problem { @is_refusal(problem, everyone, targets) }
  claim if succeeds {
    @is_minimal(result, targets) and result.all(name => everyone.has(name))
  }

  claim if succeeds { @are_worth_persuading(result, volunteers, targets) }
  claim if succeeds { is_ascending(result) }

  // These are all that the laws about pruning need to know of the body.
  claim if succeeds and volunteers.is_empty() {
    numbers = @sorted_numbers_of(starters)
    wanted = @sorted_numbers_of(targets)
    prune(@graph, numbers, wanted) returns _ and @numbered(result) == prune(@graph, numbers, wanted)
  }

  claim if succeeds { everyone.size <= Size.max_items() }
  claim if succeeds {
    numbers = @sorted_numbers_of(volunteers)
    rest = without(@sorted_numbers_of(everyone), numbers)
    @numbered(result) == prune_with_volunteers(@graph, rest, numbers, @sorted_numbers_of(targets))
  }

  (members, goals, _) = @checked_numbers(starters + volunteers, targets)
  willing = @sorted_numbers_of(volunteers)
  others = without(members, willing)
  proof rule.more_starters(@graph, members, others + willing, goals)
  kept = prune_with_volunteers(@graph, others, willing, goals)
  names = @names_of(kept)
  proof minimal_by_name(self, names, targets, kept, goals)
  proof worth_persuading_by_name(self, names, volunteers, targets, willing, goals)
  names
}

// Returns these edges and their opposites, for a network where influence is mutual.
pub fn both_ways<Name: Copy + Owned>(edges: [Edge<Name>]) -> List<Edge<Name>> {
  claim result.size == 2 * edges.size
  claim every at, edge in edges {
    opposite = result[edges.size + at]
    identical(result[at], edge)
      and identical(opposite.from, edge.to)
      and identical(opposite.to, edge.from)
      and opposite.weight == edge.weight
  }

  edges + edges.map(edge => Edge { from: edge.to, to: edge.from, weight: edge.weight })
}
