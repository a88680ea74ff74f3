import cascades { Edge, Network, Node }

pub fn nodes_of(nodes: [(Str, Int)]) -> List<Node<Text>> {
  nodes.map(((name, threshold)) => Node<Text> { name, threshold })
}

pub fn edges_of(edges: [(Str, Str, Int)]) -> List<Edge<Text>> {
  edges.map(((from, to, weight)) => Edge<Text> { from, to, weight })
}

pub fn network_of(nodes: [(Str, Int)], edges: [(Str, Str, Int)]) -> Network<Text> {
  Network(nodes_of(nodes), edges_of(edges))
}
