// The lemmas behind deadline_reordering.stet.

part of cascades

proof fn same_earliest_deadline<Name: Key + Ordered + Copy + Owned>(
  targets_a: [Target<Name>],
  targets_b: [Target<Name>],
  name: Name,
  a: Int?,
  b: Int?,
) {
  require has_same_members(targets_a, targets_b)
  require is_earliest_deadline(targets_a, name, a), is_earliest_deadline(targets_b, name, b)
  claim a == b
}

proof fn same_dues<Name: Key + Ordered + Copy + Owned>(
  network: Network<Name>,
  targets_a: [Target<Name>],
  targets_b: [Target<Name>],
) {
  require has_same_members(targets_a, targets_b)
  claim every a: List<Due> {
    every b: List<Due> {
      if network.are_dues_of(a, targets_a) and network.are_dues_of(b, targets_b) { a == b }
    }
  }
}

proof fn same_round_and_timing<Name: Key + Ordered + Copy + Owned>(
  network: Network<Name>,
  starters_a: [Name],
  starters_b: [Name],
  a: Verdict<Name>,
  b: Verdict<Name>,
) {
  require has_same_members(starters_a, starters_b), a.name == b.name, a.deadline == b.deadline
  require network.is_verdict(starters_a, a), network.is_verdict(starters_b, b)
  claim identical(a, b)

  same_switches(network, starters_a, starters_b)
  same_switches_by(network, starters_a, starters_b, (a.deadline else 0) - 1)
  only_one_round(network, starters_a, a)
  only_one_round(network, starters_b, b)
  prove a.round == b.round
}

// A deadline may be too large for `same_switches`.
proof fn same_switches_by<Name: Key + Ordered + Copy + Owned>(
  network: Network<Name>,
  a: [Name],
  b: [Name],
  round: Int,
) {
  require has_same_members(a, b)
  claim switched_by(network.graph, network.numbered(a), round)
    == switched_by(network.graph, network.numbered(b), round)

  spec last = max(round, 0)
  rule.more_starters_or_rounds(network.graph, network.numbered(b), network.numbered(a), last, last)
}

proof fn same_late_targets<Name: Key + Ordered + Copy + Owned>(
  network: Network<Name>,
  starters: [Name],
  targets: [Target<Name>],
  a: [LateTarget<Name>],
  b: [LateTarget<Name>],
) {
  require network.are_late_targets(a, starters, targets),
    network.are_late_targets(b, starters, targets)
  claim identical(a, b)

  order.ascending_is_unique(a.map(each => each.name), b.map(each => each.name))
  prove every at in 0..a.size { identical(a[at], b[at]) } by {
    spec members = network.numbered(starters)
    spec early = min(a[at].earliest_round, b[at].earliest_round)
    spec late = max(a[at].earliest_round, b[at].earliest_round)
    if early < late {
      rule.more_starters_or_rounds(network.graph, members, members, early, late - 1)
    }
  }
}

// Two sets are both on time or neither is, and only one problem with the deadlines fits.
proof fn same_deadline_refusal<Name: Key + Ordered + Copy + Owned>(
  network: Network<Name>,
  starters_a: [Name],
  starters_b: [Name],
  targets_a: [Target<Name>],
  targets_b: [Target<Name>],
) {
  require has_same_members(starters_a, starters_b), has_same_members(targets_a, targets_b)
  claim has_same_members(target_names(targets_a), target_names(targets_b))
  claim has_valid_deadlines(targets_a) == has_valid_deadlines(targets_b)
  claim network.are_on_time(starters_a, targets_a) == network.are_on_time(starters_b, targets_b)
  claim every a: DeadlineProblem<Name> {
    every b: DeadlineProblem<Name> {
      if network.is_deadline_refusal(a, starters_a, targets_a)
          and network.is_deadline_refusal(b, starters_b, targets_b) {
        a == b
      }
    }
  } by {
    if a is :too_late(late_a) and b is :too_late(late_b) {
      same_late_targets(network, starters_a, targets_a, late_a, late_b)
    }
  }

  prove every target in targets_a {
    network.is_on_time(starters_a, target.name, target.deadline)
      == network.is_on_time(starters_b, target.name, target.deadline)
  } by {
    same_switches_by(network, starters_a, starters_b, target.deadline else network.names.size)
  }
}
