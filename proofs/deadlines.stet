// The lemmas that carry facts about deadlines between names and numbers.

part of cascades

// A node meets its earliest deadline just if it meets every one that it's listed with.
proof fn late_by_name<Name: Key + Ordered + Copy + Owned>(
  network: Network<Name>,
  starters: [Name],
  targets: [Target<Name>],
  dues: [Due],
  number: Size,
) {
  require network.are_dues_of(dues, targets), number < dues.size
  claim network.is_late_target(starters, targets, network.names[number])
    == not meets_due(network.graph, network.numbered(starters), number, dues[number])

  spec members = network.numbered(starters)
  spec name = network.names[number]
  if meets_due(network.graph, members, number, dues[number]) {
    prove every target in targets {
      if target.name == name { network.is_on_time(starters, name, target.deadline) }
    } by {
      spec earliest: Int = dues[number].deadline() else 0
      rule.outcome_is_final(network.graph, members, earliest)
      rule.more_starters_or_rounds(
        network.graph,
        members,
        members,
        earliest,
        target.deadline else earliest,
      )
    }
  }
}

proof fn on_time_by_name<Name: Key + Ordered + Copy + Owned>(
  network: Network<Name>,
  starters: [Name],
  targets: [Target<Name>],
  dues: [Due],
) {
  require network.are_dues_of(dues, targets), network.has_all(target_names(targets))
  claim network.are_on_time(starters, targets)
    == is_on_time(network.graph, network.numbered(starters), dues)

  if is_on_time(network.graph, network.numbered(starters), dues) {
    prove every target in targets {
      network.is_on_time(starters, target.name, target.deadline)
    } by {
      late_by_name(network, starters, targets, dues, network.number(target.name))
    }
  }
}

proof fn on_time_is_valid<Name: Key + Ordered + Copy + Owned>(
  network: Network<Name>,
  starters: [Name],
  targets: [Target<Name>],
) {
  claim if network.are_on_time(starters, targets) {
    has_valid_deadlines(targets) and network.reaches(starters, target_names(targets))
  }

  if network.are_on_time(starters, targets) {
    prove every target in targets { network.ever_switches(starters, target.name) } by {
      rule.outcome_is_final(network.graph, network.numbered(starters), target.deadline else 0)
    }
  }
}

proof fn minimal_on_time_by_name<Name: Key + Ordered + Copy + Owned>(
  network: Network<Name>,
  starters: [Name],
  targets: [Target<Name>],
  dues: [Due],
) {
  require network.are_dues_of(dues, targets), network.has_all(target_names(targets))
  require network.has_all(starters), is_on_time(network.graph, network.numbered(starters), dues)
  require has_none_to_spare(network.graph, network.numbered(starters), [], dues)
  claim network.is_minimal_on_time(starters, targets)

  on_time_by_name(network, starters, targets, dues)
  prove every member in starters {
    not network.are_on_time(starters.filter(other => other != member), targets)
  } by {
    spec members = network.numbered(starters)
    spec others = starters.filter(other => other != member)
    spec number = network.number(member)
    prove every each in network.numbered(others) { each != number and members.has(each) } by {
      prove every other in others { members.has(network.number(other)) }
    }

    spec rest = members.filter(each => each != number)
    more_starters_are_on_time(network.graph, network.numbered(others), rest + [], dues)
  }
}

// Whether these are just the nodes before number `end` that switch too late, in order.
spec fn Network.lists_late(
  self,
  late: [LateTarget<Name>],
  rounds: [Size?],
  dues: [Due],
  end: Int,
) -> Bool {
  0 <= end <= rounds.size
    and dues.size == rounds.size
    and (every j in 0..late.size {
      every i in 0..j { @number(late[i].name) < @number(late[j].name) }
    })
    and (every each in late {
      number = @number(each.name)
      number < end
        and rounds[number] == each.earliest_round
        and not dues[number].allows(rounds[number])
    })
    and every number in 0..end {
      rounds[number] is none
        or dues[number].allows(rounds[number])
        or any each in late { @number(each.name) == number }
    }
}

proof fn late_targets_are_right<Name: Key + Ordered + Copy + Owned>(
  network: Network<Name>,
  starters: [Name],
  targets: [Target<Name>],
  rounds: [Size?],
  dues: [Due],
  late: [LateTarget<Name>],
) {
  require network.are_dues_of(dues, targets), network.reaches(starters, target_names(targets))
  require is_schedule(network.graph, network.numbered(starters), rounds)
  require network.lists_late(late, rounds, dues, network.names.size)
  claim network.are_late_targets(late, starters, targets)
  claim late.is_empty() == network.are_on_time(starters, targets)

  read_dues(network.graph, network.numbered(starters), rounds, dues)
  prove every each in late { network.is_late_target(starters, targets, each.name) } by {
    late_by_name(network, starters, targets, dues, network.number(each.name))
  }

  prove every target in targets {
    network.is_on_time(starters, target.name, target.deadline)
      or any each in late { each.name == target.name }
  }
}

proof fn goals_are_listed<Name: Key + Ordered + Copy + Owned>(
  network: Network<Name>,
  targets: [Target<Name>],
  dues: [Due],
  goals: [Size],
) {
  require network.are_dues_of(dues, targets), is_ascending(goals)
  require every number: Size {
    goals.has(number)
      == (number < network.names.size and target_names(targets).has(network.names[number]))
  }

  claim lists_targets(goals, dues)
}

// If every node starts, no valid target is missed or late.
proof fn everyone_is_on_time<Name: Key + Ordered + Copy + Owned>(
  network: Network<Name>,
  targets: [Target<Name>],
) {
  claim every name in network.names { network.ever_switches(network.names, name) }
  claim if has_valid_deadlines(targets) and network.has_all(target_names(targets)) {
    network.are_on_time(network.names, targets)
  }

  spec all = network.numbered(network.names)
  rule.outcome_is_final(network.graph, all, 0)
  if has_valid_deadlines(targets) and network.has_all(target_names(targets)) {
    prove every target in targets {
      network.is_on_time(network.names, target.name, target.deadline)
    } by {
      rule.more_starters_or_rounds(network.graph, all, all, 0, target.deadline else 0)
    }
  }
}

proof fn same_names<Name: Key + Ordered + Copy + Owned>(
  network: Network<Name>,
  a: [Name],
  b: [Name],
) {
  require network.has_all(a), network.has_all(b)
  claim if network.numbered(a) == network.numbered(b) { a == b }
}

proof fn only_one_round<Name: Key + Ordered + Copy + Owned>(
  network: Network<Name>,
  starters: [Name],
  verdict: Verdict<Name>,
) {
  require network.is_verdict(starters, verdict)
  claim every round: Size {
    (verdict.round == round) == network.switches_in(starters, verdict.name, round)
  } by {
    spec members = network.numbered(starters)
    rule.outcome_is_final(network.graph, members, round)
    if verdict.round is some(own) and own != round {
      rule.more_starters_or_rounds(
        network.graph,
        members,
        members,
        min(own, round),
        max(own, round) - 1,
      )
    }
  }
}

proof fn same_shortfall<Name: Key + Ordered + Copy + Owned>(
  network: Network<Name>,
  starters: [Name],
  verdict: Verdict<Name>,
  fate: Fate<Name>,
) {
  require network.is_verdict(starters, verdict), network.is_fate(starters, verdict.name, fate)
  claim if verdict.deadline is none and verdict.timing is :late(lacking) {
    fate is :fell_short(weight) and lacking == weight
  }

  spec round: Int = if fate is :switched(switch) { switch.round } else { 0 }
  rule.outcome_is_final(network.graph, network.numbered(starters), round)
}
