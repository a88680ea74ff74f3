// Lists that are in order and have no repeats. Nothing here is compiled.

pub spec fn is_ascending<Item: Exact + Ordered>(items: [Item]) -> Bool {
  every j in 0..items.size {
    every i in 0..j { items[i] < items[j] }
  }
}

pub spec fn has_no_repeats(nodes: [Size]) -> Bool {
  every j in 0..nodes.size {
    every i in 0..j { nodes[i] != nodes[j] }
  }
}

pub spec fn has_same_members<Item: Exact + Equal>(a: [Item], b: [Item]) -> Bool {
  (every item in a { b.has(item) }) and (every item in b { a.has(item) })
}

pub proof fn ascending_is_unique<Item: Exact + Equal + Ordered>(a: [Item], b: [Item]) {
  require is_ascending(a), is_ascending(b), has_same_members(a, b)
  claim identical(a, b)
}
