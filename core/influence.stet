// Estimates how much each node would do for the targets in a few rounds, if it started. This only
// decides how small a proposal is. No rule depends on it.

import ./due { Due }
import ./graph { Graph }

// Each round takes a pass over the links, so this keeps a distant deadline from costing more time.
const max_rounds = 32

// A node counts 1 for itself if it's a target, and has a share in the influence of each neighbor
// from the next round on. That's the share of the neighbor's threshold that it meets.
pub fn influences(graph: Graph, dues: [Due], last_round: Int) -> List<F64> {
  require dues.size == graph.size()
  claim result.size == graph.size()

  var later = List.filled(graph.size(), 0.0)
  for round in reverse 0..min(last_round, max_rounds) + 1 {
    var now =
      dues.map(due => if due is not :not_a_target and due.allows(round) { 1.0 } else { 0.0 })
    for node, threshold in graph.thresholds {
      // Such a node switches in round 1 without any help.
      if threshold <= 0 { continue }
      worth_of_weight = later[node] / F64(threshold)
      for link in graph.incoming[node] {
        if link.from != node {
          now[link.from] += F64(min(link.weight, threshold)) * worth_of_weight
        }
      }
    }

    later = now
  }

  later
}
