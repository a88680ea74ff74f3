// The lemmas that carry facts about volunteers between names and numbers.

part of cascades

// Leaving out a name leaves out its number.
proof fn rest_by_number<Name: Key + Ordered + Copy + Owned>(
  network: Network<Name>,
  starters: [Name],
  volunteers: [Name],
  member: Name,
) {
  require network.has_all(starters), starters.has(member)
  claim every each in network.numbered(volunteers + starters.filter(other => other != member)) {
    network.numbered(volunteers).has(each)
      or (each != network.number(member) and network.numbered(starters).has(each))
  }

  prove every name in volunteers + starters.filter(other => other != member) {
    network.numbered(volunteers).has(network.number(name))
      or (network.number(name) != network.number(member)
        and network.numbered(starters).has(network.number(name)))
  }
}

proof fn worth_persuading_by_name<Name: Key + Ordered + Copy + Owned>(
  network: Network<Name>,
  starters: [Name],
  volunteers: [Name],
  targets: [Name],
  willing: [Size],
  goals: [Size],
) {
  require network.has_all(starters), has_same_members(network.numbered(volunteers), willing)
  require has_same_members(network.numbered(targets), goals)
  require are_others_needed(network.graph, network.numbered(starters), willing, goals)
  claim network.are_worth_persuading(starters, volunteers, targets)

  prove every member in starters {
    volunteers.has(member)
      or not network.reaches(volunteers + starters.filter(other => other != member), targets)
  } by {
    spec rest = network.numbered(volunteers + starters.filter(other => other != member))
    spec number = network.number(member)
    spec others = network.numbered(starters).filter(each => each != number)
    prove network.numbered(starters).has(number)
    prove volunteers.has(member) == willing.has(number)
    rest_by_number(network, starters, volunteers, member)
    rule.more_starters(network.graph, rest, willing + others, goals)
  }
}

proof fn worth_persuading_on_time_by_name<Name: Key + Ordered + Copy + Owned>(
  network: Network<Name>,
  starters: [Name],
  volunteers: [Name],
  targets: [Target<Name>],
  willing: [Size],
  dues: [Due],
) {
  require network.has_all(starters), has_same_members(network.numbered(volunteers), willing)
  require network.are_dues_of(dues, targets), network.has_all(target_names(targets))
  require are_others_needed_in_time(network.graph, network.numbered(starters), willing, dues)
  claim network.are_worth_persuading_on_time(starters, volunteers, targets)

  prove every member in starters {
    volunteers.has(member)
      or not network.are_on_time(volunteers + starters.filter(other => other != member), targets)
  } by {
    spec rest = volunteers + starters.filter(other => other != member)
    spec number = network.number(member)
    spec others = network.numbered(starters).filter(each => each != number)
    prove volunteers.has(member) == willing.has(number)
    rest_by_number(network, starters, volunteers, member)
    on_time_by_name(network, rest, targets, dues)
    more_starters_are_on_time(network.graph, network.numbered(rest), others + willing, dues)
  }
}
