// This file is only here for its proofs. A generic function is proved for the types that it's
// called with, so these call each one with Text names and with Int names.

// These cover the whole package. In cascades.stet, either would make `stet add` warn of some guards
// that are proved.
must terminate
must be proved

import ./cascades { Edge, Network, Node, Target, both_ways }

pub fn use_text_names(nodes: [Node<Text>], edges: [Edge<Text>], some_names: [Text]) {
  use_all(nodes, edges, some_names)
}

pub fn use_int_names(nodes: [Node<Int>], edges: [Edge<Int>], some_names: [Int]) {
  use_all(nodes, edges, some_names)
}

fn use_all<Name: Key + Ordered + Copy + Owned>(
  nodes: [Node<Name>],
  edges: [Edge<Name>],
  names: [Name],
) {
  network = Network(nodes, edges)
  _ = both_ways(edges)
  _ = network.spread(names)
  _ = network.find_starters(names)
  _ = network.prune(names, names)
  targets = names.map(name => Target<Name> { name, deadline: 1 })
  _ = network.check_plan(names, targets)
  _ = network.find_starters_on_time(targets)
  _ = network.prune_on_time(names, targets)

  // These steps prove nothing new, but they have the laws proved for this type of name too. Each
  // needs a comment, or `stet prove --prune` removes it.
  proof cascades.input_order_is_ignored(
    network,
    network,
    nodes,
    nodes,
    edges,
    edges,
    names,
    names,
    0,
  )

  // What reaching a target means.
  proof cascades.reaching_is_what_spread_shows(network, names, names)

  // The order of nodes and edges.
  proof cascades.building_ignores_order(nodes, nodes, edges, edges)

  // The order of starters.
  proof cascades.spread_ignores_order(network, names, names)

  // The order of a search's input. This uses the law of `find_starters_among` too.
  proof cascades.search_ignores_order(network, names, names)

  // The order of a prune's input.
  proof cascades.prune_ignores_order(network, names, names, names, names, names, names)

  // The order of a check's input.
  proof cascades.check_ignores_order(network, names, names, targets, targets)

  // The order of a search's input, with deadlines. This uses the law for candidates too.
  proof cascades.timed_search_ignores_order(network, targets, targets)

  // The order of a prune's input, with deadlines.
  proof cascades.timed_prune_ignores_order(network, names, names, targets, targets, names, names)

  // A check and a spread.
  proof cascades.check_agrees_with_spread(network, names, targets)
  if names.first() is some(name) {
    // Adding starters.
    proof cascades.more_starters_never_hurt(network, [], names, name, 0)

    // Adding starters, with deadlines.
    proof cascades.more_starters_are_never_late(network, [], names, name, 1)

    // What being on time means.
    proof cascades.on_time_is_what_spread_shows(network, names, name, 1)
  }

  if network.names.size <= 20_000 {
    // The long way round. This uses the law of `find_starters_among` too.
    proof cascades.search_matches_long_way(network, names)
  }
}
