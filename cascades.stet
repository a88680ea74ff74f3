// Works out how far a change spreads when each node switches once enough of its neighbors have, and
// finds small starting sets that reach a target.

pub module

import ./core/graph { Graph, Link }
import ./core/propose { propose }
import ./core/prune { prune }
import ./core/spread { shortfall, supporters, switch_rounds }

// A node switches once the weight from its switched neighbors is at least its threshold. Its name
// can be of any type that sorts and can be a Map's key, such as Text or Int.
pub data Node<Name: Owned> { name: Name, threshold: Int }

// Once `from` has switched, `weight` counts toward the threshold of `to`. An edge goes one way, and
// the weights of edges between the same two nodes add up.
pub data Edge<Name: Owned> { from: Name, to: Name, weight: Int = 1 }

// Why some input was refused. If several nodes or edges have the same fault, this names the one
// that sorts first.
pub type Problem<Name: Owned> =
  | conflicting_thresholds(Name)
  | negative_weight(Name, Name)
  | unknown_node(Name)
  // These targets stay as they are even if every node that's allowed to start does.
  | out_of_reach(List<Name>)

pub Problem<Name: Owned + Shown> is Shown {
  fn text(self) -> Text {
    match self {
      :conflicting_thresholds(name) => "{name} has more than one threshold"
      :negative_weight(from, to) => "the edge from {from} to {to} has a negative weight"
      :unknown_node(name) => "there's no node called {name}"
      :out_of_reach(targets) => "these targets can't be reached: {targets}"
    }
  }
}

// Nodes and the edges between them. It never changes, so build it once and ask it many questions.
pub type Network<Name: Key + Ordered + Copy + Owned> {
  // Every node's name, in order. A name's position here is its number in the graph.
  pub readonly names: List<Name>,
  numbers: Map<Name, Size>,
  graph: Graph,
}

// Every node that an edge mentions has to be in `nodes`. A node may be listed twice, if it has the
// same threshold both times.
pub fn Network.new(nodes: [Node<Name>], edges: [Edge<Name>]) -> Network<Name> fails Problem<Name> {
  distinct = distinct_nodes(nodes)
  names = distinct.map(node => node.name)
  var numbers = Map<Name, Size>()
  for number, name in names { numbers[name] = number }

  graph = Graph(distinct.map(node => node.threshold), links_for(edges, numbers))
  Network { names, numbers, graph }
}

// How far a change spread.
pub data Outcome<Name: Key + Owned> {
  // Who switched in each round, in order of name. Round 0 is the starters, and is the only one that
  // can be empty.
  rounds: List<List<Name>>,
  // What became of every node, in order of name.
  fates: Map<Name, Fate<Name>>,
}

// A node that fell short holds how much more weight it needed, which is at least 1.
pub type Fate<Name: Owned> = started | switched(Switch<Name>) | fell_short(Int)

// When a node switched, and whose weight counted. `tipped_by` has the neighbors that switched in
// the round just before, and `helped_by` has the earlier ones, which weren't enough by themselves.
// Both are in order of name, and leave out a neighbor whose weight is 0.
pub data Switch<Name: Owned> { round: Size, tipped_by: List<Name>, helped_by: List<Name> }

// Switches the starters, and follows the change until it stops. A starter may be listed twice.
pub fn Network.spread(self, starters: [Name]) -> Outcome<Name> fails Problem<Name> {
  switched_in = switch_rounds(@graph, @numbers_of(starters))
  var outcome = Outcome<Name> { rounds: [[]], fates: Map() }
  for number, name in @names {
    outcome.fates[name] = @fate_of(number, switched_in)
    if switched_in[number] is some(round) {
      outcome.rounds.grow_to(round + 1, [])
      outcome.rounds[round].push(name)
    }
  }

  outcome
}

fn Network.fate_of(self, number: Size, switched_in: [Size?]) -> Fate<Name> {
  match switched_in[number] {
    none => :fell_short(shortfall(@graph, switched_in, number))
    some(0) => :started
    some(round) => :switched(Switch {
      round,
      tipped_by: @names_of(supporters(@graph, switched_in, number, round - 1, round)),
      helped_by: @names_of(supporters(@graph, switched_in, number, 0, round - 1)),
    })
  }
}

// Proposes a small starting set that reaches every target, in order of name. It fails without any
// one of its members, though it may not be the smallest such set. Any node may be chosen, even a
// target.
pub fn Network.find_starters(self, targets: [Name]) -> List<Name> fails Problem<Name> {
  @find_starters_among(@names, targets)
}

// Does the same, choosing only from the candidates.
pub fn Network.find_starters_among(self, candidates: [Name], targets: [Name]) -> List<Name>
    fails Problem<Name> {
  allowed = @numbers_of(candidates)
  goals = @numbers_of(targets)
  @check_reach(allowed, goals)
  @names_of(propose(@graph, allowed, goals).sorted())
}

// Drops the starters that aren't needed to reach the targets, and returns the rest in order of
// name. Where there's a choice, it drops the one that sorts first.
pub fn Network.prune(self, starters: [Name], targets: [Name]) -> List<Name> fails Problem<Name> {
  members = @numbers_of(starters)
  goals = @numbers_of(targets)
  @check_reach(members, goals)
  @names_of(prune(@graph, members, goals))
}

fn Network.check_reach(self, starters: [Size], targets: [Size]) fails Problem<Name> {
  switched_in = switch_rounds(@graph, starters)
  missed = targets.filter(target => switched_in[target] is none)
  if not missed.is_empty() { fail :out_of_reach(@names_of(missed)) }
}

fn Network.names_of(self, numbers: [Size]) -> List<Name> { numbers.map(number => @names[number]) }

// Returns the numbers of these nodes, in order and without repeats.
fn Network.numbers_of(self, names: [Name]) -> List<Size> fails Problem<Name> {
  if names.filter(name => not @numbers.has(name)).min() is some(name) { fail :unknown_node(name) }
  var numbers = names.map(name => @numbers[name])
  numbers.sort()
  numbers.dedup()
  numbers
}

// Returns each node once, in order of name.
fn distinct_nodes<Name: Ordered + Copy + Owned>(nodes: [Node<Name>]) -> List<Node<Name>>
    fails Problem<Name> {
  var distinct = List<Node<Name>>()
  for node in nodes.sorted_by(node => node.name) {
    if distinct.last() is some(last) and last.name == node.name {
      if last.threshold != node.threshold { fail :conflicting_thresholds(node.name) }
    } else {
      distinct.push(node)
    }
  }

  distinct
}

fn links_for<Name: Key + Ordered + Copy + Owned>(
  edges: [Edge<Name>],
  numbers: Map<Name, Size>,
) -> List<Link> fails Problem<Name> {
  // With a negative weight, adding a starter could stop a node from switching.
  negative = edges.filter(edge => edge.weight < 0).map(edge => (edge.from, edge.to))
  if negative.min() is some((from, to)) { fail :negative_weight(from, to) }

  var links = List<Link>(), unknown = List<Name>()
  for edge in edges {
    match (numbers.get(edge.from), numbers.get(edge.to)) {
      (some(from), some(to)) => links.push(Link { from, to, weight: edge.weight })
      (none, some(_)) => unknown.push(edge.from)
      (some(_), none) => unknown.push(edge.to)
      (none, none) => unknown.extend([edge.from, edge.to])
    }
  }

  if unknown.min() is some(name) { fail :unknown_node(name) }
  links
}

// Returns these edges and their opposites, for a network where influence is mutual.
pub fn both_ways<Name: Copy + Owned>(edges: [Edge<Name>]) -> List<Edge<Name>> {
  edges + edges.map(edge => Edge { from: edge.to, to: edge.from, weight: edge.weight })
}
