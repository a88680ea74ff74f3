// Drops the members of a starting set that its targets don't need.

import ./graph { Graph }
import ./trial { Trial }

// Returns some of `members` that reach the targets, but not without any one of them. All of
// `members` together have to reach the targets. Given a choice, it drops the earlier ones.
pub fn prune(graph: Graph, members: [Size], targets: [Size]) -> List<Size> {
  var trial = Trial(graph, targets)
  needed(edit trial, members)
}

// Returns the members that are needed on top of the trial's own starters, and leaves the trial as
// it was. The answer is what you'd get by trying to drop each member in turn, but halving lets
// those tries share most of their work. This is Junker's QuickXplain.
fn needed(edit trial: Trial, members: [Size]) -> List<Size> {
  if trial.has_reached_targets() { return [] }
  if members.size <= 1 { return copy members }

  early = members[..members.size / 2]
  late = members[members.size / 2..]
  kept_early = needed_beside(edit trial, late, early)
  kept_late = needed_beside(edit trial, kept_early, late)
  kept_early + kept_late
}

fn needed_beside(edit trial: Trial, others: [Size], members: [Size]) -> List<Size> {
  switched = trial.start(others)
  kept = needed(edit trial, members)
  trial.undo(switched)
  kept
}
