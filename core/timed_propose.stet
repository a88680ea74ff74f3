// Proposes starters for targets that have deadlines. Each set that's tried is pruned from one
// that's on time, so the choice of what to try only decides how small the answer is.

import ./due {
  Due, has_none_to_spare, is_on_time, late_nodes, lists_late, lists_targets,
  more_starters_are_on_time,
}
import ./graph { Graph }
import ./influence { influences }
import ./order { has_no_repeats, is_ascending }
import ./rule { are_all_needed }
import ./spread { is_schedule, switch_rounds }
import ./timed_prune { prune_on_time }

// Some of the candidates, in order, that are on time, but not without any one of them.
pub spec fn is_proposal(graph: Graph, candidates: [Size], dues: [Due], members: [Size]) -> Bool {
  is_ascending(members)
    and (every member in members { candidates.has(member) })
    and is_on_time(graph, members, dues)
    and has_none_to_spare(graph, members, [], dues)
}

// `usual` is the proposal for the same targets without their deadlines.
pub fn propose_on_time(
  graph: Graph,
  candidates: [Size],
  targets: [Size],
  dues: [Due],
  usual: [Size],
) -> List<Size> {
  proved require graph.has_all(candidates), is_ascending(candidates), dues.size == graph.size()
  proved require lists_targets(targets, dues), is_on_time(graph, candidates, dues)
  proved require is_ascending(usual), every member in usual { candidates.has(member) }
  proved require are_all_needed(graph, [], usual, targets)
  proved require usual.size <= targets.size or any target in targets { not candidates.has(target) }
  claim is_proposal(graph, candidates, dues, result)
  claim if is_on_time(graph, usual, dues) { result == usual }
  claim if every target in targets { candidates.has(target) } { result.size <= targets.size }

  rounds = switch_rounds(graph, usual)
  proof due.read_dues(graph, usual, rounds, dues)
  late = late_nodes(dues, rounds)
  if late.is_empty() {
    proof due.needed_at_all_is_needed_in_time(graph, usual, targets, dues)
    return copy usual
  }

  prove not dues[late[0]].allows(rounds[late[0]])

  // Going backward through the usual cascade leaves starters just where it would fall behind.
  latest_first = candidates.sorted_by(node => -(rounds[node] else Size.largest()))
  proof more_starters_are_on_time(graph, candidates, latest_first, dues)
  var best = pruned_in_order(graph, latest_first, dues)

  // With much less time than that cascade takes, it's often better to start well connected nodes.
  influence = influences(graph, dues, late.filter_map(node => dues[node].deadline()).max() else 0)
  weakest_first = candidates.sorted_by(node => influence[node])
  proof more_starters_are_on_time(graph, candidates, weakest_first, dues)
  strongest = pruned_in_order(graph, weakest_first, dues)
  if strongest.size < best.size { best = strongest }

  // Where few targets are late, or there are few at all, it may be best to start them.
  proof late_nodes_can_start(graph, usual, rounds, late, dues)
  best = no_larger_than(graph, candidates, dues, best, copy usual + late)
  proof due.starting_the_late_is_enough(graph, [], targets, dues)
  no_larger_than(graph, candidates, dues, best, targets)
}

// Returns the proposal, unless the rival is a smaller set of candidates. Then it prunes that.
fn no_larger_than(
  graph: Graph,
  candidates: [Size],
  dues: [Due],
  take proposal: List<Size>,
  rival: [Size],
) -> List<Size> {
  proved require graph.has_all(candidates), dues.size == graph.size()
  proved require is_proposal(graph, candidates, dues, proposal)
  proved require has_no_repeats(rival), is_on_time(graph, rival, dues)
  claim is_proposal(graph, candidates, dues, result)
  claim if every member in rival { candidates.has(member) } { result.size <= rival.size }

  if proposal.size <= rival.size or not Set.of(candidates).has_all(Set.of(rival)) {
    return proposal
  }

  pruned_in_order(graph, rival, dues)
}

// Prunes the members in the order that they're given, and sorts those that stay.
fn pruned_in_order(graph: Graph, members: [Size], dues: [Due]) -> List<Size> {
  proved require graph.has_all(members), has_no_repeats(members), dues.size == graph.size()
  proved require is_on_time(graph, members, dues)
  claim is_proposal(graph, members, dues, result) and result.size <= members.size

  var kept = prune_on_time(graph, members, dues)
  spec unsorted = kept
  kept.sort()
  prove has_no_repeats(kept)
  proof due.minimal_in_any_order(graph, unsorted, kept, dues)
  kept
}

proof fn late_nodes_can_start(
  graph: Graph,
  starters: [Size],
  rounds: [Size?],
  late: [Size],
  dues: [Due],
) {
  require is_schedule(graph, starters, rounds), has_no_repeats(starters)
  require dues.size == rounds.size, lists_late(late, dues, rounds)
  claim has_no_repeats(starters + late) and is_on_time(graph, starters + late, dues)

  due.read_dues(graph, starters, rounds, dues)
  due.starting_the_late_is_enough(graph, starters, starters + late, dues)
  spread.read_schedule(graph, starters, rounds, 0)
  prove every starter in starters { starter >= rounds.size or rounds[starter] == 0 }
  prove every starter in starters { not late.has(starter) }
}
