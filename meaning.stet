// The terms that the package's claims use. They restate core/rule.stet for nodes that have names.

part of cascades

pub spec fn Network.has_all(self, names: [Name]) -> Bool {
  every name in names { @names.has(name) }
}

// Each node has one threshold, and each edge joins two nodes and has no negative weight.
pub spec fn is_valid_input<Name: Key + Owned>(nodes: [Node<Name>], edges: [Edge<Name>]) -> Bool {
  has_one_threshold_each(nodes) and every edge in edges {
    edge.weight >= 0 and has_node(nodes, edge.from) and has_node(nodes, edge.to)
  }
}

spec fn has_one_threshold_each<Name: Key + Owned>(nodes: [Node<Name>]) -> Bool {
  every a in nodes {
    every b in nodes {
      if a.name == b.name { a.threshold == b.threshold }
    }
  }
}

spec fn has_node<Name: Key + Owned>(nodes: [Node<Name>], name: Name) -> Bool {
  any node in nodes { node.name == name }
}

// Whether the network has just these nodes and edges.
pub spec fn Network.is_built_from(self, nodes: [Node<Name>], edges: [Edge<Name>]) -> Bool {
  (every name in @names { has_node(nodes, name) })
    and (every node in nodes { @graph.thresholds.get(@number(node.name)) == node.threshold })
    and (every edge in edges { is_linkable(edge, @numbers) })
    and is_permutation(@graph.links, edges.map(edge => link_for(edge, @numbers)))
}

spec fn is_linkable<Name: Key + Owned>(edge: Edge<Name>, numbers: Map<Name, Size>) -> Bool {
  edge.weight >= 0 and numbers.has(edge.from) and numbers.has(edge.to)
}

// This only means something for an edge that's linkable.
spec fn link_for<Name: Key + Owned>(edge: Edge<Name>, numbers: Map<Name, Size>) -> Link {
  Link {
    from: numbers.get(edge.from) else 0,
    to: numbers.get(edge.to) else 0,
    weight: max(edge.weight, 0),
  }
}

// A name that isn't a node's gets a number that isn't either.
spec fn Network.number(self, name: Name) -> Size { @numbers.get(name) else @names.size }

spec fn Network.numbered(self, names: [Name]) -> [Size] {
  claim every name in @names { result.has(@number(name)) == names.has(name) }

  names.map(name => @number(name))
}

// Whether the rule has this node switched by the end of this round.
pub spec fn Network.is_switched(self, starters: [Name], name: Name, round: Int) -> Bool {
  round >= 0 and is_in(switched_by(@graph, @numbered(starters), round), @number(name))
}

pub spec fn Network.switches_in(self, starters: [Name], name: Name, round: Int) -> Bool {
  @is_switched(starters, name, round) and not @is_switched(starters, name, round - 1)
}

pub spec fn Network.ever_switches(self, starters: [Name], name: Name) -> Bool {
  is_in(outcome(@graph, @numbered(starters)), @number(name))
}

// Whether every target switches sooner or later.
pub spec fn Network.reaches(self, starters: [Name], targets: [Name]) -> Bool {
  reaches(@graph, @numbered(starters), @numbered(targets))
}

// Whether the starters reach the targets, but not without any one of them.
pub spec fn Network.is_minimal(self, starters: [Name], targets: [Name]) -> Bool {
  @reaches(starters, targets) and every member in starters {
    not @reaches(starters.filter(other => other != member), targets)
  }
}

// Whether each starter that has to be persuaded is one whom the volunteers and the other starters
// couldn't do without.
pub spec fn Network.are_worth_persuading(
  self,
  starters: [Name],
  volunteers: [Name],
  targets: [Name],
) -> Bool {
  every member in starters {
    volunteers.has(member)
      or not @reaches(volunteers + starters.filter(other => other != member), targets)
  }
}

// There's a round 0, no other round is empty, and each is in order with no repeats.
pub spec fn is_tidy<Name: Key + Ordered + Owned>(rounds: [List<Name>]) -> Bool {
  not rounds.is_empty() and every round, names in rounds {
    is_ascending(names) and (round == 0 or not names.is_empty())
  }
}

// Whether this is what the rule says becomes of the node.
pub spec fn Network.is_fate(self, starters: [Name], name: Name, fate: Fate<Name>) -> Bool {
  node = @number(name)
  ever = outcome(@graph, @numbered(starters))
  match fate {
    :started => @switches_in(starters, name, 0)
    :switched(Switch { round, tipped_by, helped_by }) => round > 0
      and @switches_in(starters, name, round)
      and is_ascending(tipped_by)
      and is_ascending(helped_by)
      and every other: Name {
        is_neighbor = gives_weight(@graph, @number(other), node)
        tipped_by.has(other) == (is_neighbor and @switches_in(starters, other, round - 1))
          and helped_by.has(other) == (is_neighbor and @is_switched(starters, other, round - 2))
      }
    :fell_short(lacking) => not is_in(ever, node)
      and lacking > 0
      and @graph.thresholds.get(node) is some(threshold)
      and lacking == threshold - weight_from(@graph, ever, node)
  }
}

proof fn minimal_by_name<Name: Key + Ordered + Copy + Owned>(
  network: Network<Name>,
  starters: [Name],
  targets: [Name],
  members: [Size],
  goals: [Size],
) {
  require network.has_all(starters)
  require has_same_members(network.numbered(starters), members)
  require has_same_members(network.numbered(targets), goals)
  require reaches(network.graph, members, goals), are_all_needed(network.graph, [], members, goals)
  claim network.is_minimal(starters, targets)

  rule.order_is_ignored(network.graph, network.numbered(starters), members)
  prove every member in starters {
    not network.reaches(starters.filter(other => other != member), targets)
  } by {
    spec rest = network.numbered(starters.filter(other => other != member))
    spec number = network.number(member)
    prove members.has(number)
    prove every each in rest { each != number and members.has(each) } by {
      spec others = starters.filter(other => other != member)
      prove every other in others { members.has(network.number(other)) }
    }

    rule.more_starters(network.graph, rest, members.filter(each => each != number), goals)
  }
}
