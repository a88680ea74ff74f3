// Runs a cascade one round at a time.

import ./graph { Graph }
import ./tally { Tally }

// Returns the round in which each node switches, if it does. Starters switch in round 0.
pub fn switch_rounds(graph: Graph, starters: [Size]) -> List<Size?> {
  var tally = Tally(graph), rounds = List<Size?>.filled(graph.size(), none)
  var round: Size = 0, due = copy starters, due_next = graph.eager_nodes()
  loop {
    for node in due {
      if tally.is_on[node] { continue }
      tally.switch_on(node, edit due_next)
      rounds[node] = round
    }

    if due_next.is_empty() { return rounds }
    due = due_next.take()
    round += 1
  }
}
