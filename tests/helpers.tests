import cascades { Edge, Network, Node, Target }

pub fn nodes_of(nodes: [(Str, Int)]) -> List<Node<Text>> {
  nodes.map(((name, threshold)) => Node<Text> { name, threshold })
}

pub fn edges_of(edges: [(Str, Str, Int)]) -> List<Edge<Text>> {
  edges.map(((from, to, weight)) => Edge<Text> { from, to, weight })
}

pub fn network_of(nodes: [(Str, Int)], edges: [(Str, Str, Int)]) -> Network<Text> {
  Network(nodes_of(nodes), edges_of(edges))
}

pub fn targets_of(targets: [(Str, Int?)]) -> List<Target<Text>> {
  targets.map(((name, deadline)) => Target<Text> { name, deadline })
}

// a → b → c → d → e
pub fn chain_of_five() -> Network<Text> {
  network_of(
    [("a", 1), ("b", 1), ("c", 1), ("d", 1), ("e", 1)],
    [("a", "b", 1), ("b", "c", 1), ("c", "d", 1), ("d", "e", 1)],
  )
}

pub fn all_by<Name: Copy + Owned>(names: [Name], deadline: Int?) -> List<Target<Name>> {
  names.map(name => Target<Name> { name, deadline })
}
