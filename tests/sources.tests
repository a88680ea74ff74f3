// However large the network, the search finds a node that sets off all the rest.

import random

import cascades { Edge, Network, Node }
import ./model { Sample }

// Node 0 sets off every other, since each of those needs only some earlier ones. The first nodes
// may be a long chain, and then the network widens, slowly or all at once.
fn draw_network(edit rng: random.Rng, size: Size, rename: fn(Int) -> Int) -> Sample {
  chain = if rng.below(2) == 0 { 0 } else { rng.below(size / 4) }
  fan = 2 << rng.below(12)
  most_parents = rng.between(1, 3)
  var nodes: List<Node<Int>> = [Node { name: rename(0), threshold: 1 }], edges = List<Edge<Int>>()
  for node in 1..size {
    nearest = if node <= chain { node - 1 } else { chain + (node - chain - 1) / fan }
    parents = List.filled_by(rng.between(1, most_parents), _ => max(nearest - rng.below(3), 0))
    nodes.push(Node { name: rename(node), threshold: rng.between(1, parents.size) })
    for parent in parents { edges.push(Edge { from: rename(parent), to: rename(node) }) }
  }

  Sample { nodes, edges }
}

test "a candidate that sets off the whole network is enough" (seed: u64) {
  set_time_limit(120s)
  var rng = random.new(seed)
  size = rng.between(3000, 5000)

  // Ties go by name, so the source's name may sort first or last.
  sign = if rng.below(2) == 0 { 1 } else { -1 }
  sample = draw_network(edit rng, size, node => sign * node)
  targets = List.filled_by(size / 2, at => sign * (size - 1 - at))
  percent = rng.between(0, 100)
  others = sample.names().filter(_ => rng.below(100) < percent)

  // Nodes with no edges take it past 20,000, where the long way round can't hide a poor search.
  loners = List.filled_by(each(0, 20_000), at => Node { name: size + at, threshold: 1 })
  network = Network(sample.nodes + loners, sample.edges)
  expect network.find_starters(targets).size == 1
  expect network.find_starters_among([0] + others + targets, targets).size == 1
}
