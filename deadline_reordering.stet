// As in reordering.stet, each call that takes deadlines gives the very same answer, or the same
// refusal, if its lists are reordered or have repeats.

part of cascades

pub proof fn check_ignores_order<Name: Key + Ordered + Copy + Owned>(
  network: Network<Name>,
  starters_a: [Name],
  starters_b: [Name],
  targets_a: [Target<Name>],
  targets_b: [Target<Name>],
) {
  require has_same_members(starters_a, starters_b), has_same_members(targets_a, targets_b)
  claim if network.check_plan(starters_a, targets_a) returns a
      and network.check_plan(starters_b, targets_b) returns b {
    identical(a, b)
  }

  claim if network.check_plan(starters_a, targets_a) fails Problem(a)
      and network.check_plan(starters_b, targets_b) fails other {
    other is Problem(b) and a == b
  }

  claim if network.check_plan(starters_a, targets_a) fails DeadlineProblem(a)
      and network.check_plan(starters_b, targets_b) fails DeadlineProblem(b) {
    a == b
  }

  claim not (network.check_plan(starters_a, targets_a) returns _
    and network.check_plan(starters_b, targets_b) fails _)

  same_deadline_refusal(network, starters_a, starters_b, targets_a, targets_b)
  if network.check_plan(starters_a, targets_a) returns a
      and network.check_plan(starters_b, targets_b) returns b {
    order.ascending_is_unique(a.map(verdict => verdict.name), b.map(verdict => verdict.name))
    prove every at in 0..a.size { identical(a[at], b[at]) } by {
      same_earliest_deadline(targets_a, targets_b, a[at].name, a[at].deadline, b[at].deadline)
      same_round_and_timing(network, starters_a, starters_b, a[at], b[at])
    }
  }
}

pub proof fn timed_search_among_ignores_order<Name: Key + Ordered + Copy + Owned>(
  network: Network<Name>,
  candidates_a: [Name],
  candidates_b: [Name],
  targets_a: [Target<Name>],
  targets_b: [Target<Name>],
) {
  require has_same_members(candidates_a, candidates_b), has_same_members(targets_a, targets_b)
  claim if network.find_starters_on_time_among(candidates_a, targets_a) returns a
      and network.find_starters_on_time_among(candidates_b, targets_b) returns b {
    identical(a, b)
  }

  claim if network.find_starters_on_time_among(candidates_a, targets_a) fails Problem(a)
      and network.find_starters_on_time_among(candidates_b, targets_b) fails other {
    other is Problem(b) and a == b
  }

  claim if network.find_starters_on_time_among(candidates_a, targets_a) fails DeadlineProblem(a)
      and network.find_starters_on_time_among(candidates_b, targets_b) fails DeadlineProblem(b) {
    a == b
  }

  claim not (network.find_starters_on_time_among(candidates_a, targets_a) returns _
    and network.find_starters_on_time_among(candidates_b, targets_b) fails _)

  same_deadline_refusal(network, candidates_a, candidates_b, targets_a, targets_b)
  same_verdict(
    network,
    candidates_a,
    candidates_b,
    target_names(targets_a),
    target_names(targets_b),
  )
  same_numbers(network, candidates_a, candidates_b)
  same_dues(network, targets_a, targets_b)
  same_numbers(network, target_names(targets_a), target_names(targets_b))
}

pub proof fn timed_search_ignores_order<Name: Key + Ordered + Copy + Owned>(
  network: Network<Name>,
  targets_a: [Target<Name>],
  targets_b: [Target<Name>],
) {
  require has_same_members(targets_a, targets_b)
  claim if network.find_starters_on_time(targets_a) returns a
      and network.find_starters_on_time(targets_b) returns b {
    identical(a, b)
  }

  claim if network.find_starters_on_time(targets_a) fails Problem(a)
      and network.find_starters_on_time(targets_b) fails other {
    other is Problem(b) and a == b
  }

  claim if network.find_starters_on_time(targets_a) fails DeadlineProblem(a)
      and network.find_starters_on_time(targets_b) fails DeadlineProblem(b) {
    a == b
  }

  claim not (network.find_starters_on_time(targets_a) returns _
    and network.find_starters_on_time(targets_b) fails _)

  timed_search_among_ignores_order(network, network.names, network.names, targets_a, targets_b)
}

// Nor does it matter whether a volunteer is also listed as a starter.
pub proof fn timed_prune_ignores_order<Name: Key + Ordered + Copy + Owned>(
  network: Network<Name>,
  starters_a: [Name],
  starters_b: [Name],
  targets_a: [Target<Name>],
  targets_b: [Target<Name>],
  volunteers_a: [Name],
  volunteers_b: [Name],
) {
  spec everyone_a = starters_a + volunteers_a
  spec everyone_b = starters_b + volunteers_b

  require has_same_members(everyone_a, everyone_b), has_same_members(targets_a, targets_b)
  require has_same_members(volunteers_a, volunteers_b)

  claim if network.prune_on_time(starters_a, targets_a, volunteers_a) returns a
      and network.prune_on_time(starters_b, targets_b, volunteers_b) returns b {
    identical(a, b)
  }

  claim if network.prune_on_time(starters_a, targets_a, volunteers_a) fails Problem(a)
      and network.prune_on_time(starters_b, targets_b, volunteers_b) fails other {
    other is Problem(b) and a == b
  }

  claim if network.prune_on_time(starters_a, targets_a, volunteers_a) fails DeadlineProblem(a)
      and network.prune_on_time(starters_b, targets_b, volunteers_b) fails DeadlineProblem(b) {
    a == b
  }

  claim not (network.prune_on_time(starters_a, targets_a, volunteers_a) returns _
    and network.prune_on_time(starters_b, targets_b, volunteers_b) fails _)

  same_deadline_refusal(network, everyone_a, everyone_b, targets_a, targets_b)
  same_verdict(network, everyone_a, everyone_b, target_names(targets_a), target_names(targets_b))
  same_numbers(network, volunteers_a, volunteers_b)
  same_dues(network, targets_a, targets_b)

  // Two lists may be too long to join, but then the call doesn't return.
  if max(everyone_a.size, everyone_b.size) <= Size.max_items() {
    same_numbers(network, everyone_a, everyone_b)
  }
}
