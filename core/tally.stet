import ./graph { Graph }

// Which nodes have switched, and the weight that each node receives from them.
pub type Tally {
  pub readonly graph: read Graph,
  pub readonly is_on: List<Bool>,
  // These are wider than a weight, so that no number of weights can overflow one.
  pub readonly received: List<i128>,
}

pub fn Tally.new(graph: Graph) -> Tally {
  Tally { graph, is_on: List.filled(graph.size(), false), received: List.filled(graph.size(), 0) }
}

// Adds to `ready` each neighbor that this brings up to its threshold, but doesn't switch those.
pub fn Tally.switch_on(edit self, node: Size, edit ready: List<Size>) {
  require node < @is_on.size and not @is_on[node]

  @is_on[node] = true
  for link in @graph.outgoing[node] {
    before = @received[link.to]
    @received[link.to] = before + link.weight
    if before < @graph.thresholds[link.to] <= @received[link.to] { ready.push(link.to) }
  }
}

pub fn Tally.switch_off(edit self, node: Size) {
  require node < @is_on.size and @is_on[node]

  @is_on[node] = false
  for link in @graph.outgoing[node] { @received[link.to] -= link.weight }
}
