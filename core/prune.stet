// Drops the members of a starting set that its targets don't need.

import ./graph { Graph }
import ./order { has_no_repeats, is_ascending }
import ./rule { are_all_needed, are_others_needed, is_settled, is_subset, outcome, reaches }
import ./trial { Trial }

// How many more times the members can be halved, which limits the recursion's depth. No list has
// more than 2^48 items.
const max_halvings = 48

type Halvings = Int where 0 <= it <= max_halvings

// Returns some of `members` that reach the targets, but not without any one of them. All of
// `members` together have to reach the targets. Given a choice, it drops the earlier ones.
pub fn prune(graph: Graph, members: [Size], targets: [Size]) -> List<Size> {
  proved require graph.has_all(members), graph.has_all(targets)
  claim is_pruned(graph, [], members, targets, result)

  var trial = Trial(graph, targets)
  needed(edit trial, proof_only([]), members, max_halvings)
}

// Prunes the others beside all the volunteers, and then the volunteers beside the others that stay.
pub fn prune_with_volunteers(
  graph: Graph,
  others: [Size],
  volunteers: [Size],
  targets: [Size],
) -> List<Size> {
  proved require graph.has_all(others), graph.has_all(volunteers), graph.has_all(targets)
  proved require every other in others { not volunteers.has(other) }
  claim every member in result { others.has(member) or volunteers.has(member) }
  claim if reaches(graph, others + volunteers, targets) { reaches(graph, result, targets) }
  claim are_all_needed(graph, [], result, targets)
  claim are_others_needed(graph, result, volunteers, targets)
  claim if is_ascending(others) and is_ascending(volunteers) { is_ascending(result) }
  claim if volunteers.is_empty() {
    prune(graph, others, targets) returns _ and result == prune(graph, others, targets)
  }

  if volunteers.is_empty() { return prune(graph, others, targets) }

  var trial = Trial(graph, targets)
  persuaded = needed_beside(edit trial, proof_only([]), volunteers, others, max_halvings)
  helping = needed_beside(edit trial, proof_only([]), persuaded, volunteers, max_halvings)
  proof halves_are_pruned(graph, [], others, volunteers, targets, persuaded, helping)
  spec kept_others = persuaded
  var kept = persuaded + helping
  spec unsorted = kept
  kept.sort()
  proof rule.minimal_in_any_order(graph, unsorted, kept, targets)
  proof others_stay_needed(graph, kept_others, volunteers, targets, kept)
  kept
}

// Beside the `base` starters, `kept` does as well as all the members do, and has none to spare.
pub spec fn is_pruned(
  graph: Graph,
  base: [Size],
  members: [Size],
  targets: [Size],
  kept: [Size],
) -> Bool {
  kept.size <= members.size
    and (every member in kept { members.has(member) })
    and (not has_no_repeats(members) or has_no_repeats(kept))
    and (not is_ascending(members) or is_ascending(kept))
    and (not reaches(graph, base + members, targets) or reaches(graph, base + kept, targets))
    and are_all_needed(graph, base, kept, targets)
}

// Returns the members that are needed on top of the trial's own starters, and leaves the trial as
// it was. The answer is what you'd get by trying to drop each member in turn, but halving lets
// those tries share most of their work. This is Junker's QuickXplain.
fn needed(
  edit trial: Trial,
  base: ProofOnly<List<Size>>,
  members: [Size],
  halvings: Halvings,
) -> List<Size> {
  proved require trial.is_outcome_of(base), members.size <= 1 << halvings
  proved require trial.tally.graph.has_all(members)
  claim trial.is_like(old trial)
  claim is_pruned(trial.tally.graph, base, members, trial.targets, result)
  decreases 2 * halvings

  if trial.has_reached_targets() { return [] }
  if members.size <= 1 { return copy members }

  early = members[..members.size / 2]
  late = members[members.size / 2..]

  kept_early = needed_beside(edit trial, base, late, early, halvings - 1)
  kept_late = needed_beside(edit trial, base, kept_early, late, halvings - 1)
  proof halves_are_pruned(
    trial.tally.graph, base, early, late, trial.targets, kept_early, kept_late,
  )
  kept_early + kept_late
}

fn needed_beside(
  edit trial: Trial,
  base: ProofOnly<List<Size>>,
  others: [Size],
  members: [Size],
  halvings: Halvings,
) -> List<Size> {
  proved require trial.is_outcome_of(base), members.size <= 1 << halvings
  proved require trial.tally.graph.has_all(members), trial.tally.graph.has_all(others)
  claim trial.is_like(old trial)
  claim is_pruned(trial.tally.graph, base + others, members, trial.targets, result)
  decreases 2 * halvings + 1

  spec graph = trial.tally.graph
  switched = trial.start(others)
  prove trial.is_outcome_of(base + others) by {
    rule.outcome_is_final(graph, base, 0)
    rule.outcome_is_final(graph, base + others, 0)
    rule.stays_within(graph, base + others, graph.thresholds.size, trial.tally.is_on)
  }

  kept = needed(edit trial, proof_only(base + others), members, halvings)
  trial.undo(switched)
  kept
}

proof fn halves_are_pruned(
  graph: Graph,
  base: [Size],
  early: [Size],
  late: [Size],
  targets: [Size],
  kept_early: [Size],
  kept_late: [Size],
) {
  require is_pruned(graph, base + late, early, targets, kept_early)
  require is_pruned(graph, base + kept_early, late, targets, kept_late)
  claim is_pruned(graph, base, early + late, targets, kept_early + kept_late)

  spec kept = kept_early + kept_late
  rule.more_starters(graph, base + (early + late), base + late + early, targets)
  rule.more_starters(graph, base + late + kept_early, base + kept_early + late, targets)
  prove every member in kept {
    not reaches(graph, base + kept.filter(each => each != member), targets)
  } by {
    spec rest = base + kept.filter(each => each != member)

    // An early member was needed even beside all the late ones.
    spec other_early = kept_early.filter(each => each != member)
    rule.more_starters(graph, rest, base + late + other_early, targets)

    // A late member was needed beside the early ones that stayed.
    spec other_late = kept_late.filter(each => each != member)
    rule.more_starters(graph, rest, base + kept_early + other_late, targets)
  }
}

// It doesn't matter which volunteers stay, since the others were needed beside all of them.
proof fn others_stay_needed(
  graph: Graph,
  persuaded: [Size],
  volunteers: [Size],
  targets: [Size],
  kept: [Size],
) {
  require are_all_needed(graph, volunteers, persuaded, targets)
  require every member in kept { persuaded.has(member) or volunteers.has(member) }
  claim are_others_needed(graph, kept, volunteers, targets)

  prove every member in kept {
    volunteers.has(member)
      or not reaches(graph, volunteers + kept.filter(each => each != member), targets)
  } by {
    spec rest = volunteers + kept.filter(each => each != member)
    rule.more_starters(graph, rest, volunteers + persuaded.filter(each => each != member), targets)
  }
}

// Pruning drops nobody from a set that has nobody to spare.
pub proof fn minimal_set_stays(graph: Graph, members: [Size], targets: [Size], kept: [Size]) {
  require has_no_repeats(members), are_all_needed(graph, [], members, targets)
  require every member in kept { members.has(member) }, reaches(graph, kept, targets)
  claim members.size <= kept.size

  prove every member in members { kept.has(member) } by {
    rule.more_starters(graph, kept, members.filter(each => each != member), targets)
  }

  pigeonhole(members, member => member, kept)
}
