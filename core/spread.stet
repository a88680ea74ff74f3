// Runs a cascade one round at a time.

import ./graph { Graph }
import ./tally { Tally }

// Returns the round in which each node switches, if it does. Starters switch in round 0.
pub fn switch_rounds(graph: Graph, starters: [Size]) -> List<Size?> {
  var tally = Tally(graph), rounds = List<Size?>.filled(graph.size(), none)
  var round: Size = 0, due = copy starters, due_next = graph.eager_nodes()
  loop {
    for node in due {
      if tally.is_on[node] { continue }
      tally.switch_on(node, edit due_next)
      rounds[node] = round
    }

    if due_next.is_empty() { return rounds }
    due = due_next.take()
    round += 1
  }
}

// Returns the nodes that give this one some weight, and switched in `first` or later but before
// `end`. They're in order, with no repeats.
pub fn supporters(graph: Graph, rounds: [Size?], node: Size, first: Int, end: Int) -> List<Size> {
  var found = List<Size>()
  for link in graph.incoming[node] {
    is_in_time = rounds[link.from] is some(round) and first <= round < end
    if link.weight > 0 and is_in_time and found.last() != link.from { found.push(link.from) }
  }

  found
}

// Returns how much more weight a node needed, if it never switched.
pub fn shortfall(graph: Graph, rounds: [Size?], node: Size) -> Int {
  var lacking = graph.thresholds[node]
  for link in graph.incoming[node] {
    if rounds[link.from] is not none { lacking -= link.weight }
  }

  lacking
}
