// Input order never matters, and nor does repeating a node or a name. Reordered nodes and edges
// build the very same network, and each call on a network gives the very same answer, or the same
// refusal, for reordered names. These laws call the real functions.

part of cascades

pub proof fn building_ignores_order<Name: Key + Ordered + Copy + Owned>(
  nodes_a: [Node<Name>],
  nodes_b: [Node<Name>],
  edges_a: [Edge<Name>],
  edges_b: [Edge<Name>],
) {
  require has_same_members(nodes_a, nodes_b), is_permutation(edges_a, edges_b)
  claim if Network(nodes_a, edges_a) returns a { identical(Network(nodes_b, edges_b), a) }
  claim if Network(nodes_a, edges_a) fails a { Network(nodes_b, edges_b) fails b and a == b }

  if Network(nodes_a, edges_a) returns a and Network(nodes_b, edges_b) returns b {
    same_network(a, b, nodes_a, nodes_b, edges_a, edges_b)
  }
}

pub proof fn spread_ignores_order<Name: Key + Ordered + Copy + Owned>(
  network: Network<Name>,
  starters_a: [Name],
  starters_b: [Name],
) {
  require has_same_members(starters_a, starters_b)
  claim if network.spread(starters_a) returns a and network.spread(starters_b) returns b {
    identical(a, b)
  }

  claim if network.spread(starters_a) fails a and network.spread(starters_b) fails b { a == b }
  claim not (network.spread(starters_a) returns _ and network.spread(starters_b) fails _)

  // The claims of `spread` leave it only one outcome to return.
  maps_go_by_entries()
  same_switches(network, starters_a, starters_b)
  if network.spread(starters_a) returns a and network.spread(starters_b) returns b {
    same_rounds(a.rounds, b.rounds)
    prove every name in network.names { identical(a.fates[name], b.fates[name]) } by {
      same_fate(network, starters_a, starters_b, name, a.fates[name], b.fates[name])
    }

    prove identical(a.fates.entry_list(), b.fates.entry_list())
  }
}

pub proof fn search_among_ignores_order<Name: Key + Ordered + Copy + Owned>(
  network: Network<Name>,
  candidates_a: [Name],
  candidates_b: [Name],
  targets_a: [Name],
  targets_b: [Name],
) {
  require has_same_members(candidates_a, candidates_b), has_same_members(targets_a, targets_b)
  claim if network.find_starters_among(candidates_a, targets_a) returns a
      and network.find_starters_among(candidates_b, targets_b) returns b {
    identical(a, b)
  }

  claim if network.find_starters_among(candidates_a, targets_a) fails a
      and network.find_starters_among(candidates_b, targets_b) fails b {
    a == b
  }

  claim not (network.find_starters_among(candidates_a, targets_a) returns _
    and network.find_starters_among(candidates_b, targets_b) fails _)

  // The search is given the same numbers, so it doesn't matter what it does with them.
  same_numbers(network, candidates_a, candidates_b)
  same_numbers(network, targets_a, targets_b)
  same_verdict(network, candidates_a, candidates_b, targets_a, targets_b)
}

pub proof fn search_ignores_order<Name: Key + Ordered + Copy + Owned>(
  network: Network<Name>,
  targets_a: [Name],
  targets_b: [Name],
) {
  require has_same_members(targets_a, targets_b)
  claim if network.find_starters(targets_a) returns a
      and network.find_starters(targets_b) returns b {
    identical(a, b)
  }

  claim if network.find_starters(targets_a) fails a and network.find_starters(targets_b) fails b {
    a == b
  }

  claim not (network.find_starters(targets_a) returns _
    and network.find_starters(targets_b) fails _)

  search_among_ignores_order(network, network.names, network.names, targets_a, targets_b)
}

// Nor does it matter whether a volunteer is also listed as a starter.
pub proof fn prune_ignores_order<Name: Key + Ordered + Copy + Owned>(
  network: Network<Name>,
  starters_a: [Name],
  starters_b: [Name],
  targets_a: [Name],
  targets_b: [Name],
  volunteers_a: [Name],
  volunteers_b: [Name],
) {
  spec everyone_a = starters_a + volunteers_a
  spec everyone_b = starters_b + volunteers_b

  require has_same_members(everyone_a, everyone_b), has_same_members(targets_a, targets_b)
  require has_same_members(volunteers_a, volunteers_b)

  claim if network.prune(starters_a, targets_a, volunteers_a) returns a
      and network.prune(starters_b, targets_b, volunteers_b) returns b {
    identical(a, b)
  }

  claim if network.prune(starters_a, targets_a, volunteers_a) fails a
      and network.prune(starters_b, targets_b, volunteers_b) fails b {
    a == b
  }

  claim not (network.prune(starters_a, targets_a, volunteers_a) returns _
    and network.prune(starters_b, targets_b, volunteers_b) fails _)

  same_numbers(network, volunteers_a, volunteers_b)
  same_numbers(network, targets_a, targets_b)
  same_verdict(network, everyone_a, everyone_b, targets_a, targets_b)

  // Two lists may be too long to join, but then the call doesn't return.
  if max(everyone_a.size, everyone_b.size) <= Size.max_items() {
    same_numbers(network, everyone_a, everyone_b)
  }
}
