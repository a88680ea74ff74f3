// The lemmas behind reordering.stet.

part of cascades

proof fn same_network<Name: Key + Ordered + Copy + Owned>(
  a: Network<Name>,
  b: Network<Name>,
  nodes_a: [Node<Name>],
  nodes_b: [Node<Name>],
  edges_a: [Edge<Name>],
  edges_b: [Edge<Name>],
) {
  require a.is_built_from(nodes_a, edges_a), b.is_built_from(nodes_b, edges_b)
  require has_same_members(nodes_a, nodes_b), is_permutation(edges_a, edges_b)
  claim identical(a, b)

  maps_go_by_entries()
  prove every name in a.names { b.names.has(name) }
  prove every name in b.names { a.names.has(name) }

  order.ascending_is_unique(a.names, b.names)
  prove identical(a.numbers.entry_list(), b.numbers.entry_list())
  graph.same_graph(a.graph, b.graph)
}

proof fn same_numbers<Name: Key + Ordered + Copy + Owned>(
  network: Network<Name>,
  names_a: [Name],
  names_b: [Name],
) {
  require has_same_members(names_a, names_b)
  claim network.has_all(names_a) == network.has_all(names_b)
  claim if network.has_all(names_a) {
    network.sorted_numbers_of(names_a) == network.sorted_numbers_of(names_b)
  }

  if network.has_all(names_a)
      and network.sorted_numbers_of(names_a) returns a
      and network.sorted_numbers_of(names_b) returns b {
    order.ascending_is_unique(a, b)
  }
}

proof fn same_switches<Name: Key + Ordered + Copy + Owned>(
  network: Network<Name>,
  a: [Name],
  b: [Name],
) {
  require has_same_members(a, b)
  claim every round: Size {
    switched_by(network.graph, network.numbered(a), round)
      == switched_by(network.graph, network.numbered(b), round)
  } by {
    rule.more_starters_or_rounds(
      network.graph,
      network.numbered(a),
      network.numbered(b),
      round,
      round,
    )
    rule.more_starters_or_rounds(
      network.graph,
      network.numbered(b),
      network.numbered(a),
      round,
      round,
    )
  }
}

// Two searches are both refused or neither is, and only one problem fits.
proof fn same_verdict<Name: Key + Ordered + Copy + Owned>(
  network: Network<Name>,
  starters_a: [Name],
  starters_b: [Name],
  targets_a: [Name],
  targets_b: [Name],
) {
  require has_same_members(starters_a, starters_b), has_same_members(targets_a, targets_b)
  claim network.reaches(starters_a, targets_a) == network.reaches(starters_b, targets_b)
  claim every a: Problem<Name> {
    every b: Problem<Name> {
      if network.is_refusal(a, starters_a, targets_a)
          and network.is_refusal(b, starters_b, targets_b) {
        a == b
      }
    }
  } by {
    if a is :out_of_reach(missed_a) and b is :out_of_reach(missed_b) {
      order.ascending_is_unique(missed_a, missed_b)
    }
  }

  rule.order_is_ignored(network.graph, network.numbered(starters_a), network.numbered(starters_b))
  prove has_same_members(starters_a + targets_a, starters_b + targets_b)
}

proof fn same_rounds<Name: Key + Ordered + Copy + Owned>(a: [List<Name>], b: [List<Name>]) {
  require is_tidy(a), is_tidy(b)
  require every round: Size {
    every name: Name {
      (round < a.size and a[round].has(name)) == (round < b.size and b[round].has(name))
    }
  }

  claim identical(a, b)

  // Someone switches in a's last round, so b has that round too.
  prove if a.size > 1 { a[a.size - 1].has(a[a.size - 1][0]) }

  // The same goes for b's last round.
  prove if b.size > 1 { b[b.size - 1].has(b[b.size - 1][0]) }

  // So neither is longer.
  prove a.size == b.size
  prove every round in 0..a.size { identical(a[round], b[round]) } by {
    order.ascending_is_unique(a[round], b[round])
  }
}

proof fn same_fate<Name: Key + Ordered + Copy + Owned>(
  network: Network<Name>,
  starters_a: [Name],
  starters_b: [Name],
  name: Name,
  a: Fate<Name>,
  b: Fate<Name>,
) {
  require has_same_members(starters_a, starters_b)
  require network.is_fate(starters_a, name, a), network.is_fate(starters_b, name, b)
  claim identical(a, b)

  same_switches(network, starters_a, starters_b)
  spec starters = network.numbered(starters_a)
  spec round_a: Int = if a is :switched(switch) { switch.round } else { 0 }
  spec round_b: Int = if b is :switched(switch) { switch.round } else { 0 }
  rule.outcome_is_final(network.graph, starters, max(round_a, round_b))
  if round_a != round_b {
    rule.more_starters_or_rounds(
      network.graph,
      starters,
      starters,
      min(round_a, round_b),
      max(round_a, round_b) - 1,
    )
  } else if a is :switched(switch_a) and b is :switched(switch_b) {
    order.ascending_is_unique(switch_a.tipped_by, switch_b.tipped_by)
    order.ascending_is_unique(switch_a.helped_by, switch_b.helped_by)
  }
}
