// A network whose nodes are numbered from 0. The algorithms work on this, and never see names.

pub type Weight = Int where it >= 0

pub data Link { from: Size, to: Size, weight: Weight }

pub Link is Ordered

pub type Graph {
  pub readonly thresholds: List<Int>,
  pub readonly links: ProofOnly<List<Link>>,
  pub readonly outgoing: List<List<Link>>,
  pub readonly incoming: List<List<Link>>,
}
  claim @outgoing.size == @thresholds.size and @incoming.size == @thresholds.size
  // This is why sums of weights fit in an i128.
  claim @links.size <= Size.max_items()
  claim every link in @links { link.from < @thresholds.size and link.to < @thresholds.size }
  claim every j in 0..@links.size {
    every i in 0..j { @links[i] <= @links[j] }
  }

  claim every node, links in @outgoing { links == @links.filter(link => link.from == node) }
  claim every node, links in @incoming { links == @links.filter(link => link.to == node) }

pub fn Graph.new(take thresholds: List<Int>, take links: List<Link>) -> Graph {
  proved require every link in links { link.from < thresholds.size and link.to < thresholds.size }
  claim result.thresholds == old thresholds and is_permutation(result.links, old links)

  // With the links sorted, nothing that reads the graph can depend on the order that they came in.
  links.sort()
  var outgoing = List.filled(thresholds.size, List<Link>())
  var incoming = List.filled(thresholds.size, List<Link>())
  for link in links {
    outgoing[link.from].push(link)
    incoming[link.to].push(link)
  }

  Graph { thresholds, links: proof_only(links), outgoing, incoming }
}

pub fn Graph.size(self) -> Size { @thresholds.size }

pub spec fn Graph.has_all(self, nodes: [Size]) -> Bool {
  every node in nodes { node < @thresholds.size }
}

// The nodes whose thresholds are met before anyone has switched.
pub fn Graph.eager_nodes(self) -> List<Size> {
  claim every node in result { node < @size() and @thresholds[node] <= 0 }
  claim every node, threshold in @thresholds {
    if threshold <= 0 { result.has(node) }
  }

  var eager = List<Size>()
  for node, threshold in @thresholds {
    if threshold <= 0 { eager.push(node) }
  }

  eager
}

// A graph keeps no trace of the order that its links came in.
pub proof fn same_graph(a: Graph, b: Graph) {
  require a.thresholds == b.thresholds, is_permutation(a.links, b.links)
  claim identical(a, b)

  permutation_sorted(a.links, b.links, (x, y) => x < y)
}
