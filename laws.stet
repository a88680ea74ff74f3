// The spec's promises, stated of the caller's own nodes, edges and starters.

part of cascades

// A node switches in the first round when the weight from already switched neighbors meets its
// threshold. `spread` claims to report just the rounds that `is_switched` gives.
pub proof fn follows_the_rule<Name: Key + Ordered + Copy + Owned>(
  network: Network<Name>,
  nodes: [Node<Name>],
  edges: [Edge<Name>],
  starters: [Name],
  node: Node<Name>,
  round: Int,
) {
  require network.is_built_from(nodes, edges), nodes.has(node), round >= 0

  spec weight = edges.sum(edge => weight_given(network, starters, edge, node.name, round))

  claim network.is_switched(starters, node.name, 0) == starters.has(node.name)
  claim network.is_switched(starters, node.name, round + 1)
    == (network.is_switched(starters, node.name, round) or weight >= node.threshold)

  spec set = switched_by(network.graph, network.numbered(starters), round)
  spec number = network.number(node.name)
  prove network.names.has(node.name)
  prove weight_from(network.graph, set, number) == weight
}

spec fn weight_given<Name: Key + Ordered + Copy + Owned>(
  network: Network<Name>,
  starters: [Name],
  edge: Edge<Name>,
  to: Name,
  round: Int,
) -> Int {
  if edge.to == to and network.is_switched(starters, edge.from, round) { edge.weight } else { 0 }
}

// Adding starters never shrinks the outcome, and never makes a node switch later.
pub proof fn more_starters_never_hurt<Name: Key + Ordered + Copy + Owned>(
  network: Network<Name>,
  few: [Name],
  many: [Name],
  name: Name,
  round: Int,
) {
  require every starter in few { many.has(starter) }
  claim if network.is_switched(few, name, round) { network.is_switched(many, name, round) }

  if round >= 0 {
    rule.more_starters_or_rounds(
      network.graph,
      network.numbered(few),
      network.numbered(many),
      round,
      round,
    )
  }
}

// The searches claim that their sets `reach` the targets. That means just what a caller would
// check: spreading from the set leaves no target short.
pub proof fn reaching_is_what_spread_shows<Name: Key + Ordered + Copy + Owned>(
  network: Network<Name>,
  starters: [Name],
  targets: [Name],
) {
  claim if network.spread(starters) returns shown {
    network.reaches(starters, targets) == every target in targets {
      shown.fates.get(target) is some(fate) and fate is not :fell_short(_)
    }
  }

  if network.spread(starters) returns shown {
    prove every target in targets {
      network.ever_switches(starters, target)
        == (shown.fates.get(target) is some(fate) and fate is not :fell_short(_))
    } by {
      spec round: Int = if shown.fates.get(target) is some(:switched(switch)) {
        switch.round
      } else {
        0
      }

      rule.outcome_is_final(network.graph, network.numbered(starters), round)
    }
  }
}

// The long way round is to ask for everything that the candidates reach, and then prune that
// proposal for the real targets. On up to 20,000 nodes, neither step beats asking for the targets.
pub proof fn search_among_matches_long_way<Name: Key + Ordered + Copy + Owned>(
  network: Network<Name>,
  candidates: [Name],
  targets: [Name],
  everything: [Name],
) {
  require network.names.size <= 20_000
  require every name: Name {
    everything.has(name) == network.ever_switches(candidates, name)
  }

  claim if network.find_starters_among(candidates, targets) returns proposal
      and network.find_starters_among(candidates, everything) returns for_everything
      and network.prune(for_everything, targets) returns pruned {
    proposal.size <= pruned.size <= for_everything.size
  }

  // Neither step is refused, unless the targets are.
  claim if network.find_starters_among(candidates, targets) returns _ {
    not (network.find_starters_among(candidates, everything) fails _)
  }

  claim if network.find_starters_among(candidates, targets) returns _
      and network.find_starters_among(candidates, everything) returns for_everything {
    not (network.prune(for_everything, targets) fails _)
  }

  everything_covers_targets(network, candidates, targets, everything)
  if network.find_starters_among(candidates, targets) returns _
      and network.find_starters_among(candidates, everything) returns for_everything {
    numbers_are_sorted(network, for_everything)
    fewer_targets(network, for_everything, targets, everything)
    long_way_by_number(network, candidates, targets, everything)

    // That lemma is about calls that return, and these did, inside the two searches.
    spec allowed = network.sorted_numbers_of(candidates)
    spec goals = network.sorted_numbers_of(targets)
    spec all_goals = network.sorted_numbers_of(everything)
    prove switch_rounds(network.graph, allowed) returns _
    spec rounds = switch_rounds(network.graph, allowed)
    prove propose(network.graph, allowed, goals, rounds) returns _
    prove propose(network.graph, allowed, all_goals, rounds) returns _
  }
}

// The same goes for `find_starters`, where every node is a candidate.
pub proof fn search_matches_long_way<Name: Key + Ordered + Copy + Owned>(
  network: Network<Name>,
  targets: [Name],
) {
  require network.names.size <= 20_000
  claim if network.find_starters(targets) returns proposal
      and network.find_starters(network.names) returns for_everything
      and network.prune(for_everything, targets) returns pruned {
    proposal.size <= pruned.size <= for_everything.size
  }

  search_among_matches_long_way(network, network.names, targets, network.names)
}

// The order of the nodes, the edges and the starters doesn't change who switches in which round.
// reordering.stet shows that it doesn't change any call's answer either.
pub proof fn input_order_is_ignored<Name: Key + Ordered + Copy + Owned>(
  a: Network<Name>,
  b: Network<Name>,
  nodes_a: [Node<Name>],
  nodes_b: [Node<Name>],
  edges_a: [Edge<Name>],
  edges_b: [Edge<Name>],
  starters_a: [Name],
  starters_b: [Name],
  round: Int,
) {
  require a.is_built_from(nodes_a, edges_a), b.is_built_from(nodes_b, edges_b), round >= 0
  require is_permutation(nodes_a, nodes_b),
    is_permutation(edges_a, edges_b),
    is_permutation(starters_a, starters_b)
  claim every node in nodes_a {
    a.is_switched(starters_a, node.name, round) == b.is_switched(starters_b, node.name, round)
  }

  decreases round

  spec before = max(round - 1, 0)
  if round > 0 {
    input_order_is_ignored(a, b, nodes_a, nodes_b, edges_a, edges_b, starters_a, starters_b, before)
  }

  prove every node in nodes_a {
    a.is_switched(starters_a, node.name, round) == b.is_switched(starters_b, node.name, round)
  } by {
    follows_the_rule(a, nodes_a, edges_a, starters_a, node, before)
    follows_the_rule(b, nodes_b, edges_b, starters_b, node, before)
    if round > 0 {
      prove every edge in edges_a { has_node(nodes_a, edge.from) }
      sum_same(
        edges_a,
        edge => weight_given(a, starters_a, edge, node.name, before),
        edge => weight_given(b, starters_b, edge, node.name, before),
      )
    }
  }
}
