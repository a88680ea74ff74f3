// Proposes starters for targets that have deadlines. Each set that's tried is pruned from one
// that's on time, so the choice of what to try only decides how small the answer is.

import ./due {
  Due, has_none_to_spare, is_on_time, late_nodes, lists_late, lists_targets,
  more_starters_are_on_time,
}
import ./graph { Graph }
import ./influence { influences }
import ./order { has_no_repeats, is_ascending }
import ./rule { are_all_needed }
import ./spread { is_schedule, switch_rounds }
import ./timed_prune { pruned_in_order }

// A proposal has 10 s on a network of this size, where one prune can take 5 s.
const timed_size = 10_000

// Some of the candidates that are on time, but not without any one of them.
pub spec fn is_proposal(graph: Graph, candidates: [Size], dues: [Due], members: [Size]) -> Bool {
  (every member in members { candidates.has(member) })
    and is_on_time(graph, members, dues)
    and has_none_to_spare(graph, members, [], dues)
}

// `usual` is the proposal for the same targets without their deadlines.
pub fn propose_on_time(
  graph: Graph,
  candidates: [Size],
  targets: [Size],
  dues: [Due],
  usual: [Size],
) -> List<Size> {
  proved require graph.has_all(candidates),
    has_no_repeats(candidates),
    dues.size == graph.thresholds.size
  proved require lists_targets(targets, dues), is_on_time(graph, candidates, dues)
  proved require has_no_repeats(usual), every member in usual { candidates.has(member) }
  proved require are_all_needed(graph, [], usual, targets)
  proved require usual.size <= targets.size or any target in targets { not candidates.has(target) }
  claim is_proposal(graph, candidates, dues, result)
  claim if is_ascending(usual) { is_ascending(result) }
  claim if is_on_time(graph, usual, dues) { result == usual }
  claim if every target in targets { candidates.has(target) } { result.size <= targets.size }

  rounds = switch_rounds(graph, usual)
  proof due.read_dues(graph, usual, rounds, dues)
  late = late_nodes(dues, rounds)
  if late.is_empty() {
    proof due.needed_at_all_is_needed_in_time(graph, usual, targets, dues)
    return copy usual
  }

  last_missed = late.filter_map(node => dues[node].deadline()).max() else 0
  var best = search(graph, candidates, dues, rounds, last_missed)

  // Where few targets are late, or there are few at all, it may be best to start them.
  proof late_nodes_can_start(graph, usual, rounds, late, dues)
  best = no_larger_than(graph, candidates, dues, best, copy usual + late)
  proof due.starting_the_late_is_enough(graph, [], targets, dues)
  no_larger_than(graph, candidates, dues, best, targets)
}

// Prunes all the candidates in each of two orders, and returns the smaller set.
fn search(
  graph: Graph,
  candidates: [Size],
  dues: [Due],
  usual_rounds: [Size?],
  last_missed: Int,
) -> List<Size> {
  proved require graph.has_all(candidates), has_no_repeats(candidates)
  proved require dues.size == graph.thresholds.size, usual_rounds.size == graph.thresholds.size
  proved require is_on_time(graph, candidates, dues)
  claim is_proposal(graph, candidates, dues, result) and is_ascending(result)

  // When time is short, it's usually best to start the best connected nodes.
  influence = influences(graph, dues, last_missed)
  weakest_first = candidates.sorted_by(node => influence[node])
  proof more_starters_are_on_time(graph, candidates, weakest_first, dues)
  first = pruned_in_order(graph, weakest_first, dues)

  // At worst, a prune runs about one cascade for each node. There isn't time for two that are slow.
  if first.cascades > max(graph.size(), timed_size) / 3 { return first.kept }

  // Going backward through the usual cascade leaves starters just where it would fall behind.
  // That's better on chains and grids, and where starters only help in combination.
  latest_first = candidates.sorted_by(node => -(usual_rounds[node] else Size.largest()))
  proof more_starters_are_on_time(graph, candidates, latest_first, dues)
  second = pruned_in_order(graph, latest_first, dues)
  if second.kept.size < first.kept.size { second.kept } else { first.kept }
}

// Returns the proposal, unless the rival is a smaller set of candidates. Then it prunes that.
fn no_larger_than(
  graph: Graph,
  candidates: [Size],
  dues: [Due],
  take proposal: List<Size>,
  rival: [Size],
) -> List<Size> {
  proved require graph.has_all(candidates), dues.size == graph.thresholds.size
  proved require is_proposal(graph, candidates, dues, proposal)
  proved require has_no_repeats(rival), is_on_time(graph, rival, dues)
  claim is_proposal(graph, candidates, dues, result)
  claim if is_ascending(old proposal) { is_ascending(result) }
  claim if every member in rival { candidates.has(member) } { result.size <= rival.size }

  if proposal.size <= rival.size or not Set.of(candidates).has_all(Set.of(rival)) {
    return proposal
  }

  pruned_in_order(graph, rival, dues).kept
}

proof fn late_nodes_can_start(
  graph: Graph,
  starters: [Size],
  rounds: [Size?],
  late: [Size],
  dues: [Due],
) {
  require is_schedule(graph, starters, rounds), has_no_repeats(starters)
  require dues.size == rounds.size, lists_late(late, dues, rounds)
  claim has_no_repeats(starters + late) and is_on_time(graph, starters + late, dues)

  due.read_dues(graph, starters, rounds, dues)
  due.starting_the_late_is_enough(graph, starters, starters + late, dues)
  spread.read_schedule(graph, starters, rounds, 0)
}
