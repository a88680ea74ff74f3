// The lemmas behind laws.stet.

part of cascades

// A list of all that the candidates reach, in any order, stands for the nodes in their schedule.
proof fn everything_by_number<Name: Key + Ordered + Copy + Owned>(
  network: Network<Name>,
  candidates: [Name],
  everything: [Name],
  allowed: [Size],
  rounds: [Size?],
) {
  require every name: Name {
    everything.has(name) == network.ever_switches(candidates, name)
  }

  require has_same_members(network.numbered(candidates), allowed)
  require is_schedule(network.graph, allowed, rounds)
  require network.has_all(everything)
  claim spread.lists_switched(network.sorted_numbers_of(everything), rounds)

  rule.order_is_ignored(network.graph, network.numbered(candidates), allowed)
  spread.read_schedule(network.graph, allowed, rounds, 0)
}

proof fn numbers_are_sorted<Name: Key + Ordered + Copy + Owned>(
  network: Network<Name>,
  names: [Name],
) {
  require network.has_all(names), is_ascending(names)
  claim network.sorted_numbers_of(names) == network.numbered(names)

  if network.sorted_numbers_of(names) returns numbers {
    order.ascending_is_unique(numbers, network.numbered(names))
  }
}

proof fn everything_covers_targets<Name: Key + Ordered + Copy + Owned>(
  network: Network<Name>,
  candidates: [Name],
  targets: [Name],
  everything: [Name],
) {
  require every name: Name {
    everything.has(name) == network.ever_switches(candidates, name)
  }

  claim network.reaches(candidates, everything) and network.has_all(everything)
  claim if network.reaches(candidates, targets) {
    every target in targets { everything.has(target) }
  }
}

proof fn fewer_targets<Name: Key + Ordered + Copy + Owned>(
  network: Network<Name>,
  starters: [Name],
  few: [Name],
  many: [Name],
) {
  require network.reaches(starters, many), every target in few { many.has(target) }
  claim network.reaches(starters, few)
}

// Applies `long_way_is_no_smaller` to the numbers that the calls work with.
proof fn long_way_by_number<Name: Key + Ordered + Copy + Owned>(
  network: Network<Name>,
  candidates: [Name],
  targets: [Name],
  everything: [Name],
) {
  require network.names.size <= 20_000, network.reaches(candidates, targets)
  require network.has_all(candidates), network.has_all(targets), network.has_all(everything)
  require every name: Name {
    everything.has(name) == network.ever_switches(candidates, name)
  }

  spec allowed = network.sorted_numbers_of(candidates)
  spec goals = network.sorted_numbers_of(targets)
  spec all_goals = network.sorted_numbers_of(everything)

  claim if switch_rounds(network.graph, allowed) returns rounds
      and propose(network.graph, allowed, goals, rounds) returns proposal
      and propose(network.graph, allowed, all_goals, rounds) returns for_everything
      and prune(network.graph, for_everything, goals) returns pruned {
    proposal.size <= pruned.size <= for_everything.size
  }

  rule.order_is_ignored(network.graph, network.numbered(candidates), allowed)
  prove has_same_members(network.numbered(targets), goals)
  if switch_rounds(network.graph, allowed) returns rounds {
    everything_by_number(network, candidates, everything, allowed, rounds)
    long_way_is_no_smaller(network.graph, allowed, goals, all_goals, rounds)
  }
}
