// The terms that the claims about deadlines use.

part of cascades

pub spec fn target_names<Name: Key + Copy + Owned>(targets: [Target<Name>]) -> [Name] {
  targets.map(target => target.name)
}

pub spec fn has_valid_deadlines<Name: Owned>(targets: [Target<Name>]) -> Bool {
  every target in targets { (target.deadline else 0) >= 0 }
}

// Whether the problem names the first in order of the targets that have a negative deadline.
pub spec fn is_first_negative_deadline<Name: Key + Ordered + Owned>(
  problem: DeadlineProblem<Name>,
  targets: [Target<Name>],
) -> Bool {
  problem is :negative_deadline(name)
    and (any target in targets { target.name == name and (target.deadline else 0) < 0 })
    and every target in targets { name <= target.name or (target.deadline else 0) >= 0 }
}

// Whether the node is listed with this deadline, and with no earlier one.
pub spec fn is_earliest_deadline<Name: Key + Owned>(
  targets: [Target<Name>],
  name: Name,
  deadline: Int?,
) -> Bool {
  (any target in targets { target.name == name and target.deadline == deadline })
    and every target in targets {
      if target.name == name and target.deadline is some(other) {
        deadline is some(last) and last <= other
      }
    }
}

spec fn Network.are_dues_of(self, dues: [Due], targets: [Target<Name>]) -> Bool {
  dues.size == @names.size and every number, due in dues {
    if due is :not_a_target {
      every target in targets { target.name != @names[number] }
    } else {
      is_earliest_deadline(targets, @names[number], due.deadline())
    }
  }
}

pub spec fn Network.is_on_time(self, starters: [Name], name: Name, deadline: Int?) -> Bool {
  last = deadline else return @ever_switches(starters, name)
  @is_switched(starters, name, last)
}

// Whether the round and the timing are what the rule says, for the verdict's own name and deadline.
pub spec fn Network.is_verdict(self, starters: [Name], verdict: Verdict<Name>) -> Bool {
  has_right_round = match verdict.round {
    some(round) => @switches_in(starters, verdict.name, round)
    none => not @ever_switches(starters, verdict.name)
  }

  is_on_time = @is_on_time(starters, verdict.name, verdict.deadline)
  node = @number(verdict.name)
  early_enough = match verdict.deadline {
    some(last) => switched_by(@graph, @numbered(starters), last - 1)
    none => outcome(@graph, @numbered(starters))
  }

  has_right_round and match verdict.timing {
    :on_time => is_on_time
    :late(none) => not is_on_time and verdict.deadline == 0
    :late(some(lacking)) => not is_on_time
      and verdict.deadline != 0
      and lacking > 0
      and @graph.thresholds.get(node) is some(threshold)
      and lacking == threshold - weight_from(@graph, early_enough, node)
  }
}

pub spec fn Network.are_on_time(self, starters: [Name], targets: [Target<Name>]) -> Bool {
  every target in targets { @is_on_time(starters, target.name, target.deadline) }
}

// Whether every target is on time, but not without any one of the starters.
pub spec fn Network.is_minimal_on_time(self, starters: [Name], targets: [Target<Name>]) -> Bool {
  @are_on_time(starters, targets) and every member in starters {
    not @are_on_time(starters.filter(other => other != member), targets)
  }
}

// Whether each starter that has to be persuaded is one without whom the volunteers and the other
// starters would leave a target late.
pub spec fn Network.are_worth_persuading_on_time(
  self,
  starters: [Name],
  volunteers: [Name],
  targets: [Target<Name>],
) -> Bool {
  every member in starters {
    volunteers.has(member)
      or not @are_on_time(volunteers + starters.filter(other => other != member), targets)
  }
}

// A negative deadline is reported first. Otherwise every target is in reach, and the problem lists
// just those that are late when all the allowed nodes start, with the rounds that they then make.
pub spec fn Network.is_deadline_refusal(
  self,
  problem: DeadlineProblem<Name>,
  allowed: [Name],
  targets: [Target<Name>],
) -> Bool {
  :too_late(late) = problem else return is_first_negative_deadline(problem, targets)
  has_valid_deadlines(targets)
    and @has_all(allowed)
    and @reaches(allowed, target_names(targets))
    and @are_late_targets(late, allowed, targets)
}

// Whether these are all the late targets and no others, in order, each with its round.
pub spec fn Network.are_late_targets(
  self,
  late: [LateTarget<Name>],
  starters: [Name],
  targets: [Target<Name>],
) -> Bool {
  is_ascending(late.map(each => each.name))
    and (every each in late { @switches_in(starters, each.name, each.earliest_round) })
    and (every each in late { @is_late_target(starters, targets, each.name) })
    and every target in targets {
      @is_on_time(starters, target.name, target.deadline)
        or any each in late { each.name == target.name }
    }
}

pub spec fn Network.is_late_target(
  self,
  starters: [Name],
  targets: [Target<Name>],
  name: Name,
) -> Bool {
  any target in targets {
    target.name == name and not @is_on_time(starters, name, target.deadline)
  }
}
