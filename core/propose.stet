import ./graph { Graph }
import ./greedy { pick_starters }
import ./order { has_no_repeats }
import ./prune { prune }
import ./rule { are_all_needed, reaches }

// Returns a few of the candidates that reach the targets, but not without any one of them. All the
// candidates together have to reach the targets.
pub fn propose(graph: Graph, candidates: [Size], targets: [Size]) -> List<Size> {
  proved require graph.has_all(candidates), graph.has_all(targets)
  claim every member in result { candidates.has(member) }
  claim if reaches(graph, candidates, targets) { reaches(graph, result, targets) }
  claim if has_no_repeats(candidates) and has_no_repeats(targets) { has_no_repeats(result) }
  claim are_all_needed(graph, [], result, targets)
  claim if every target in targets { candidates.has(target) } { result.size <= targets.size }

  ordered = worst_first(graph, candidates, targets)
  proof rule.more_starters(graph, candidates, ordered, targets)
  proposal = prune(graph, ordered, targets)

  // Now and then the search does worse than just starting the targets.
  if proposal.size > targets.size and Set.of(candidates).has_all(Set.of(targets)) {
    proof rule.outcome_is_final(graph, targets, 0)
    return prune(graph, targets, targets)
  }

  proposal
}

// The search's picks only set the order in which candidates are dropped: first those that weren't
// picked, and then the picks, from the last to the first. So bad picks can't make an answer wrong.
fn worst_first(graph: Graph, candidates: [Size], targets: [Size]) -> List<Size> {
  proved require graph.has_all(candidates), graph.has_all(targets)
  claim is_permutation(result, candidates)

  var ranks = List.filled(graph.size(), graph.size())
  for rank, node in pick_starters(graph, candidates, targets) { ranks[node] = rank }
  candidates.sorted_by(node => -ranks[node])
}
