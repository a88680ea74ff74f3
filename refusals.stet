// The terms in which the package claims which Problem a call fails with, and which nodes it names.

part of cascades

// Two thresholds for a node are reported first, then a negative weight, and then an edge's unknown
// end. Of several faults of that kind, it's the one that sorts first.
pub spec fn is_first_fault<Name: Key + Ordered + Owned>(
  problem: Problem<Name>,
  nodes: [Node<Name>],
  edges: [Edge<Name>],
) -> Bool {
  match problem {
    :conflicting_thresholds(name) => is_first_conflict(name, nodes)
    :negative_weight(from, to) =>
      has_one_threshold_each(nodes) and is_first_negative(from, to, edges)
    :unknown_node(name) => has_one_threshold_each(nodes)
      and (every edge in edges { edge.weight >= 0 })
      and is_first_loose_end(name, nodes, edges)
    :out_of_reach(_) => false
  }
}

spec fn is_first_conflict<Name: Key + Ordered + Owned>(name: Name, nodes: [Node<Name>]) -> Bool {
  has_two_thresholds(nodes, name) and every node in nodes {
    if node.name < name { not has_two_thresholds(nodes, node.name) }
  }
}

spec fn has_two_thresholds<Name: Key + Owned>(nodes: [Node<Name>], name: Name) -> Bool {
  any a in nodes {
    any b in nodes {
      a.name == name and b.name == name and a.threshold != b.threshold
    }
  }
}

spec fn is_first_negative<Name: Key + Ordered + Owned>(
  from: Name,
  to: Name,
  edges: [Edge<Name>],
) -> Bool {
  (any edge in edges { edge.weight < 0 and edge.from == from and edge.to == to })
    and every edge in edges {
      if edge.weight < 0 { from < edge.from or (from == edge.from and to <= edge.to) }
    }
}

spec fn is_first_loose_end<Name: Key + Ordered + Owned>(
  name: Name,
  nodes: [Node<Name>],
  edges: [Edge<Name>],
) -> Bool {
  not has_node(nodes, name)
    and (any edge in edges { edge.from == name or edge.to == name })
    and every edge in edges {
      (name <= edge.from or has_node(nodes, edge.from))
        and (name <= edge.to or has_node(nodes, edge.to))
    }
}

// Whether the problem names the first in order of these names that isn't a node's.
pub spec fn Network.is_first_unknown(self, problem: Problem<Name>, names: [Name]) -> Bool {
  problem is :unknown_node(name)
    and names.has(name)
    and not @names.has(name)
    and every other in names { name <= other or @names.has(other) }
}

// An unknown name is reported first. Otherwise the problem lists just the targets that are missed.
pub spec fn Network.is_refusal(
  self,
  problem: Problem<Name>,
  starters: [Name],
  targets: [Name],
) -> Bool {
  :out_of_reach(missed) = problem else return @is_first_unknown(problem, starters + targets)
  @has_all(starters + targets) and is_ascending(missed) and every name: Name {
    missed.has(name) == (targets.has(name) and not @ever_switches(starters, name))
  }
}
