// Lists that are in order and have no repeats. Nothing here is compiled.

pub spec fn is_ascending<Item: Exact + Ordered>(items: [Item]) -> Bool {
  every j in 0..items.size {
    every i in 0..j { items[i] < items[j] }
  }
}

pub spec fn has_no_repeats(nodes: [Size]) -> Bool {
  every j in 0..nodes.size {
    every i in 0..j { nodes[i] != nodes[j] }
  }
}
