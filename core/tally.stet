import ./graph { Graph, Link }
import ./rule { weight_from }

// Which nodes have switched, and the weight that each node receives from them.
pub type Tally {
  pub readonly graph: read Graph,
  pub readonly is_on: List<Bool>,
  // These are wider than a weight, so that no number of weights can overflow one.
  pub readonly received: List<i128>,
}
  claim @is_on.size == @graph.thresholds.size and @received.size == @graph.thresholds.size
  claim every node in 0..@received.size { @received[node] == weight_from(@graph, @is_on, node) }

pub spec fn Tally.is_met(self, node: Int) -> Bool {
  0 <= node < @received.size and @received[node] >= @graph.thresholds[node]
}

pub fn Tally.new(graph: Graph) -> Tally {
  claim identical(result.graph, graph)
  claim every node in 0..graph.size() { not result.is_on[node] and result.received[node] == 0 }

  Tally { graph, is_on: List.filled(graph.size(), false), received: List.filled(graph.size(), 0) }
}

// Adds to `ready` each neighbor that this brings up to its threshold, but doesn't switch those.
pub fn Tally.switch_on(edit self, node: Size, edit ready: List<Size>) {
  require node < @is_on.size and not @is_on[node]
  claim identical(@graph, old @graph) and @is_on == (old @is_on).with_item_at(node, true)
  claim every other in 0..@received.size { @received[other] >= (old @received)[other] }
  claim every other: Size {
    ready.has(other)
      == ((old ready).has(other) or (@is_met(other) and not (old self).is_met(other)))
  }

  proof one_more_source(@graph, @is_on, node)
  @is_on[node] = true
  spec links = @graph.outgoing[node]
  for at, link in @graph.outgoing[node] {
    invariant every to in 0..@received.size {
      @received[to] == (old @received)[to] + weight_to(links[..at], to)
    }

    before = @received[link.to]
    @received[link.to] = before + link.weight
    if before < @graph.thresholds[link.to] <= @received[link.to] { ready.push(link.to) }
  }
}

pub fn Tally.switch_off(edit self, node: Size) {
  require node < @is_on.size and @is_on[node]
  claim identical(@graph, old @graph) and @is_on == (old @is_on).with_item_at(node, false)

  @is_on[node] = false
  proof one_more_source(@graph, @is_on, node)
  prove @is_on.with_item_at(node, true) == old @is_on
  spec links = @graph.outgoing[node]
  for at, link in @graph.outgoing[node] {
    invariant every to in 0..@received.size {
      @received[to] == (old @received)[to] - weight_to(links[..at], to)
    }

    @received[link.to] -= link.weight
  }
}

spec fn weight_to(links: [Link], node: Int) -> Int {
  claim 0 <= result <= links.size * Int.max_value()

  proof sum_bounds(links, link => if link.to == node { link.weight } else { 0 }, 0, Int.max_value())

  links.sum(link => if link.to == node { link.weight } else { 0 })
}

// Adding a node to a set adds the weights of its outgoing links.
proof fn one_more_source(graph: Graph, set: [Bool], source: Size) {
  require set.size == graph.thresholds.size, source < set.size, not set[source]
  claim every node in 0..set.size {
    weight_from(graph, set.with_item_at(source, true), node)
      == weight_from(graph, set, node) + weight_to(graph.outgoing[source], node)
  }
}
