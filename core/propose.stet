import ./graph { Graph }
import ./greedy { pick_starters }
import ./order { has_no_repeats, is_ascending }
import ./prune { minimal_set_stays, prune }
import ./rule { are_all_needed, reaches }
import ./spread { is_schedule, lists_switched, switched_nodes }

// On a larger network, a search for a few targets shouldn't have to wait for one for everything.
const max_nodes_for_long_way = 20_000

// Returns a few of the candidates, in order, that reach the targets, but not without any one of
// them. All the candidates together have to reach the targets, and `rounds` has the round in which
// they switch each node.
pub fn propose(graph: Graph, candidates: [Size], targets: [Size], rounds: [Size?]) -> List<Size> {
  proved require graph.has_all(candidates), graph.has_all(targets)
  proved require is_schedule(graph, candidates, rounds)
  claim every member in result { candidates.has(member) }
  claim if reaches(graph, candidates, targets) { reaches(graph, result, targets) }
  claim if has_no_repeats(candidates) and has_no_repeats(targets) { is_ascending(result) }
  claim are_all_needed(graph, [], result, targets)
  claim if every target in targets { candidates.has(target) } { result.size <= targets.size }

  // The direct proposal only gives way to a smaller one, and never on a large network.
  claim if propose_directly(graph, candidates, targets) returns first {
    result == first or (result.size < first.size and graph.size() <= 20_000)
  }

  direct = propose_directly(graph, candidates, targets)
  if graph.size() > max_nodes_for_long_way { return direct }

  // A lone starter is known to be needed, so no set can be smaller.
  if direct.size <= 1 { return direct }

  // If the targets are everything, the long way round would be the same search again.
  everything = switched_nodes(rounds)
  if targets == everything { return direct }

  // The search rates one starter at a time, so it can overlook those that only help in combination.
  // A set that reaches everything often has them.
  for_everything = propose_directly(graph, candidates, everything)
  proof spread.read_schedule(graph, candidates, rounds, 0)
  prove if reaches(graph, candidates, targets) {
    every target in targets { everything.has(target) }
  }

  long_way = prune(graph, for_everything, targets)
  if long_way.size < direct.size { long_way } else { direct }
}

// Makes a proposal from a single search, for just these targets.
fn propose_directly(graph: Graph, candidates: [Size], targets: [Size]) -> List<Size> {
  proved require graph.has_all(candidates), graph.has_all(targets)
  claim every member in result { candidates.has(member) }
  claim if reaches(graph, candidates, targets) { reaches(graph, result, targets) }
  claim if has_no_repeats(candidates) and has_no_repeats(targets) { is_ascending(result) }
  claim are_all_needed(graph, [], result, targets)
  claim if every target in targets { candidates.has(target) } { result.size <= targets.size }

  ordered = worst_first(graph, candidates, targets)
  proof rule.more_starters(graph, candidates, ordered, targets)
  var proposal = prune(graph, ordered, targets)

  // Now and then the search does worse than just starting the targets.
  if proposal.size > targets.size and Set.of(candidates).has_all(Set.of(targets)) {
    proof rule.outcome_is_final(graph, targets, 0)
    proposal = prune(graph, targets, targets)
  }

  prove every member in proposal { candidates.has(member) }
  prove if has_no_repeats(candidates) and has_no_repeats(targets) { has_no_repeats(proposal) }
  spec unsorted = proposal
  proposal.sort()
  prove if has_no_repeats(unsorted) { has_no_repeats(proposal) }
  proof rule.minimal_in_any_order(graph, unsorted, proposal, targets)
  proposal
}

// The search's picks only set the order in which candidates are dropped: first those that weren't
// picked, and then the picks, from the last to the first. So bad picks can't make an answer wrong.
fn worst_first(graph: Graph, candidates: [Size], targets: [Size]) -> List<Size> {
  proved require graph.has_all(candidates), graph.has_all(targets)
  claim is_permutation(result, candidates)

  var ranks = List.filled(graph.size(), graph.size())
  for rank, node in pick_starters(graph, candidates, targets) { ranks[node] = rank }
  candidates.sorted_by(node => -ranks[node])
}

// No proposal is larger than the one for everything, once that's pruned for the same targets.
pub proof fn long_way_is_no_smaller(
  graph: Graph,
  candidates: [Size],
  targets: [Size],
  everything: [Size],
  rounds: [Size?],
) {
  require graph.size() <= 20_000, graph.has_all(candidates), graph.has_all(targets)
  require has_no_repeats(candidates), is_schedule(graph, candidates, rounds)
  require reaches(graph, candidates, targets)
  require graph.has_all(everything), lists_switched(everything, rounds)
  claim if propose(graph, candidates, targets, rounds) returns proposal
      and propose(graph, candidates, everything, rounds) returns for_everything
      and prune(graph, for_everything, targets) returns pruned {
    proposal.size <= pruned.size
  }

  if switched_nodes(rounds) returns listed { order.ascending_is_unique(listed, everything) }

  // A lone starter could only be beaten by none, which doesn't reach the targets.
  if propose(graph, candidates, targets, rounds) returns proposal and proposal.size == 1 {
    prove not reaches(graph, proposal.filter(each => each != proposal[0]), targets)
    prove not reaches(graph, [], targets)
  }

  spread.read_schedule(graph, candidates, rounds, 0)
  prove reaches(graph, candidates, everything)
  prove every target in targets { everything.has(target) }

  // If the targets are everything, `propose` doesn't prune again, and would gain nothing if it did.
  if propose(graph, candidates, targets, rounds) returns proposal
      and targets == everything
      and prune(graph, proposal, targets) returns pruned {
    minimal_set_stays(graph, proposal, targets, pruned)
  }
}
