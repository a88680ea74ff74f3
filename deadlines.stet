// The calls for targets that have to switch by a given round.

part of cascades

// The deadline is the last round in which the node may switch, so with 0 it has to be a starter.
// With none, it only has to switch some day. If a node is listed twice, the earlier deadline
// counts.
pub data Target<Name: Owned> { name: Name, deadline: Int? = none }

// Why some deadlines were refused. The calls that take deadlines can fail with a Problem too.
pub type DeadlineProblem<Name: Owned> =
  // Of the targets with a negative deadline, this one sorts first.
  | negative_deadline(Name)
  // These targets are late even if every node that's allowed to start does.
  | too_late(List<LateTarget<Name>>)

pub data LateTarget<Name: Owned> { name: Name, earliest_round: Size }

pub DeadlineProblem<Name: Owned + Shown> is Shown {
  fn text(self) -> Text {
    match self {
      :negative_deadline(name) => "{name} has a negative deadline"
      :too_late(targets) => {
        rounds = targets.map(late => "{late.name} could make round {late.earliest_round}")
        "these targets can't be on time: {rounds.join(", ")}"
      }
    }
  }
}

// How one target fares under a plan. `round` is none if it never switches.
pub data Verdict<Name: Owned> { name: Name, deadline: Int?, round: Size?, timing: Timing }

// A late target holds the weight that it lacked, which is at least 1: its threshold, less the
// weight from neighbors that switched before the deadline's round, or ever if it has no deadline.
// With a deadline of 0 it holds none, since no weight would help.
pub type Timing = on_time | late(Int?)

// Says how each distinct target fares if these nodes start, in order of name. A plan that misses
// some targets isn't refused.
pub fn Network.check_plan(self, starters: [Name], targets: [Target<Name>]) -> List<Verdict<Name>>
    fails Problem<Name> | DeadlineProblem<Name> {
  spec names = target_names(targets)

  claim succeeds == (has_valid_deadlines(targets) and @has_all(starters) and @has_all(names))
  claim if fails DeadlineProblem(problem) { is_first_negative_deadline(problem, targets) }
  claim if fails Problem(problem) {
    has_valid_deadlines(targets) and @is_first_unknown(problem, starters + names)
  }

  claim if succeeds {
    listed = result.map(verdict => verdict.name)
    is_ascending(listed) and has_same_members(listed, names)
  }

  claim if succeeds {
    every verdict in result {
      is_earliest_deadline(targets, verdict.name, verdict.deadline)
        and @is_verdict(starters, verdict)
    }
  }

  check_deadlines(targets)
  wanted = targets.map(target => target.name)
  @check_names(starters + wanted)
  dues = @dues_of(targets)
  switched_in = switch_rounds(@graph, @numbers_of(starters))
  goals = @sorted_numbers_of(wanted)
  var verdicts = List<Verdict<Name>>()
  for at, goal in goals {
    invariant verdicts.size == at
    invariant every each, verdict in verdicts {
      verdict.name == @names[goals[each]] and verdict.deadline == dues[goals[each]].deadline()
    }

    invariant every verdict in verdicts { @is_verdict(starters, verdict) }

    verdicts.push(@verdict_of(goal, dues[goal], switched_in, starters))
  }

  verdicts
}

// Proposes a small starting set with which every target is on time, in order of name. Some target
// is late without any one of its members, and it has no more members than there are distinct
// targets. If the proposal of `find_starters` is on time, it's that. Otherwise the long way round
// sets no limit on its size, and a later deadline isn't promised a smaller set.
pub fn Network.find_starters_on_time(self, targets: [Target<Name>]) -> List<Name>
    fails Problem<Name> | DeadlineProblem<Name> {
  spec names = target_names(targets)

  claim succeeds == (has_valid_deadlines(targets) and @has_all(names))
  claim if fails DeadlineProblem(problem) { is_first_negative_deadline(problem, targets) }
  claim if fails Problem(problem) {
    has_valid_deadlines(targets) and @is_first_unknown(problem, names)
  }

  claim if succeeds {
    @is_minimal_on_time(result, targets) and is_ascending(result)
  }

  claim if succeeds { result.size <= @sorted_numbers_of(names).size }

  claim if succeeds and @find_starters(names) returns first {
    if @are_on_time(first, targets) { result == first }
  }

  proof everyone_is_on_time(self, targets)
  @find_starters_on_time_among(@names, targets)
}

// Does the same, choosing only from the candidates. The limit on its size only holds if every
// target is a candidate.
pub fn Network.find_starters_on_time_among(
  self,
  candidates: [Name],
  targets: [Target<Name>],
) -> List<Name> fails Problem<Name> | DeadlineProblem<Name> {
  spec names = target_names(targets)

  claim succeeds == (@has_all(candidates) and @are_on_time(candidates, targets))
  claim if fails DeadlineProblem(problem) { @is_deadline_refusal(problem, candidates, targets) }
  claim if fails Problem(problem) {
    has_valid_deadlines(targets) and @is_refusal(problem, candidates, names)
  }

  claim if succeeds {
    @is_minimal_on_time(result, targets) and result.all(name => candidates.has(name))
  }

  claim if succeeds { is_ascending(result) and @has_all(names) }
  claim if succeeds and names.all(name => candidates.has(name)) {
    result.size <= @sorted_numbers_of(names).size
  }

  claim if succeeds and @find_starters_among(candidates, names) returns first {
    if @are_on_time(first, targets) { result == first }
  }

  // This is all that the law about order needs to know of the body.
  claim if succeeds {
    numbers = @sorted_numbers_of(candidates)
    wanted_numbers = @sorted_numbers_of(names)
    first = propose(@graph, numbers, wanted_numbers, switch_rounds(@graph, numbers))
    @numbered(result) == propose_on_time(@graph, numbers, wanted_numbers, @dues_of(targets), first)
  }

  (allowed, dues) = @checked_dues(candidates, targets)
  wanted = targets.map(target => target.name)
  goals = @sorted_numbers_of(wanted)
  proof goals_are_listed(self, targets, dues, goals)
  usual = @find_starters_among(candidates, wanted)
  starters = @names_of(propose_on_time(@graph, allowed, goals, dues, @numbers_of(usual)))
  prove if names.all(name => candidates.has(name)) {
    every goal in goals { allowed.has(goal) }
  }

  proof minimal_on_time_by_name(self, starters, targets, dues)
  proof on_time_by_name(self, usual, targets, dues)
  proof same_names(self, starters, usual)
  starters
}

// Tries each starter in order of name, and drops it if every target is still on time. Returns the
// rest in order of name. As in `prune`, volunteers are starters that are tried after all the
// others.
pub fn Network.prune_on_time(
  self,
  starters: [Name],
  targets: [Target<Name>],
  volunteers: [Name] = [],
) -> List<Name> fails Problem<Name> | DeadlineProblem<Name> {
  spec everyone = starters + volunteers

  claim succeeds == (@has_all(everyone) and @are_on_time(everyone, targets))
  claim if fails DeadlineProblem(problem) { @is_deadline_refusal(problem, everyone, targets) }
  claim if fails Problem(problem) {
    has_valid_deadlines(targets) and @is_refusal(problem, everyone, target_names(targets))
  }

  claim if fails Problem(_) {
    not (@has_all(everyone) and @reaches(everyone, target_names(targets)))
  }

  claim if succeeds {
    @is_minimal_on_time(result, targets) and result.all(name => everyone.has(name))
  }

  claim if succeeds { @are_worth_persuading_on_time(result, volunteers, targets) }
  claim if succeeds { is_ascending(result) }

  // With no volunteers, it's the plain prune in order of name.
  claim if succeeds and volunteers.is_empty() {
    @numbered(result) == prune_on_time(@graph, @sorted_numbers_of(starters), @dues_of(targets)).kept
  }

  // These are all that the law about order needs to know of the body.
  claim if succeeds { everyone.size <= Size.max_items() }
  claim if succeeds {
    numbers = @sorted_numbers_of(volunteers)
    rest = without(@sorted_numbers_of(everyone), numbers)
    @numbered(result) == prune_on_time_with_volunteers(@graph, rest, numbers, @dues_of(targets))
  }

  (members, dues) = @checked_dues(starters + volunteers, targets)
  willing = @sorted_numbers_of(volunteers)
  others = without(members, willing)
  proof more_starters_are_on_time(@graph, members, others + willing, dues)
  names = @names_of(prune_on_time_with_volunteers(@graph, others, willing, dues))
  proof minimal_on_time_by_name(self, names, targets, dues)
  proof worth_persuading_on_time_by_name(self, names, volunteers, targets, willing, dues)
  names
}

// Returns the starters' numbers and what's due of each node, if those starters are on time.
fn Network.checked_dues(self, starters: [Name], targets: [Target<Name>]) -> (List<Size>, List<Due>)
    fails Problem<Name> | DeadlineProblem<Name> {
  claim succeeds == (@has_all(starters) and @are_on_time(starters, targets))
  claim if fails DeadlineProblem(problem) { @is_deadline_refusal(problem, starters, targets) }
  claim if fails Problem(problem) {
    has_valid_deadlines(targets) and @is_refusal(problem, starters, target_names(targets))
  }

  claim if succeeds {
    has_valid_deadlines(targets) and @has_all(target_names(targets))
  }

  claim if succeeds {
    result.0 == @sorted_numbers_of(starters) and result.1 == @dues_of(targets)
  }

  claim if succeeds {
    @are_dues_of(result.1, targets) and is_on_time(@graph, result.0, result.1)
  }

  proof on_time_is_valid(self, starters, targets)
  check_deadlines(targets)
  (members, _, switched_in) = @checked_numbers(starters, targets.map(target => target.name))
  dues = @dues_of(targets)
  proof spread.schedule_ignores_order(@graph, members, @numbered(starters), switched_in)
  proof on_time_by_name(self, starters, targets, dues)
  proof more_starters_are_on_time(@graph, @numbered(starters), members, dues)
  late = @late_targets(switched_in, dues)
  proof late_targets_are_right(self, starters, targets, switched_in, dues, late)
  if not late.is_empty() { fail DeadlineProblem<Name>.too_late(late) }
  (members, dues)
}

// Returns the nodes that switch, but only after their deadlines.
fn Network.late_targets(self, switched_in: [Size?], dues: [Due]) -> List<LateTarget<Name>> {
  require switched_in.size == @names.size, dues.size == @names.size
  claim @lists_late(result, switched_in, dues, @names.size)

  var late = List<LateTarget<Name>>()
  for number, name in @names {
    if switched_in[number] is some(round) and not dues[number].allows(round) {
      late.push(LateTarget { name, earliest_round: round })
    }
  }

  late
}

fn check_deadlines<Name: Key + Ordered + Copy + Owned>(targets: [Target<Name>])
    fails DeadlineProblem<Name> {
  claim succeeds == has_valid_deadlines(targets)
  claim if fails problem { is_first_negative_deadline(problem, targets) }

  negative = targets.filter(target => target.deadline is some(last) and last < 0)
  if negative.map(target => target.name).min() is some(name) { fail :negative_deadline(name) }
}

// Returns what's due of each node, which keeps no trace of the targets' order or repeats.
fn Network.dues_of(self, targets: [Target<Name>]) -> List<Due> {
  proved require has_valid_deadlines(targets), @has_all(target_names(targets))
  claim @are_dues_of(result, targets)

  var dues = List.filled(@names.size, Due.not_a_target)
  for target in targets {
    number = @numbers[target.name]
    dues[number] = dues[number].tightened(target.deadline)
  }

  dues
}

// Only the claims use `starters`.
fn Network.verdict_of(
  self,
  number: Size,
  due: Due,
  switched_in: [Size?],
  starters: [Name],
) -> Verdict<Name> {
  proved require number < @names.size, is_schedule(@graph, @numbered(starters), switched_in)
  proved require due is not :not_a_target
  claim result.name == @names[number] and result.deadline == due.deadline()
  claim @is_verdict(starters, result)

  round = switched_in[number]
  deadline = due.deadline()
  proof read_due(@graph, @numbered(starters), switched_in, number, due)
  proof spread.read_before(@graph, @numbered(starters), switched_in, deadline)
  timing: Timing = if due.allows(round) {
    :on_time
  } else if deadline == 0 {
    :late(none)
  } else {
    :late(shortfall(@graph, switched_in, number, deadline))
  }

  Verdict { name: @names[number], deadline, round, timing }
}
