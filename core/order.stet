// Lists that are in order and have no repeats. Nothing here is compiled.

pub spec fn is_ascending<Item: Exact + Ordered>(items: [Item]) -> Bool {
  every j in 0..items.size {
    every i in 0..j { items[i] < items[j] }
  }
}

pub spec fn never_falls<Item: Exact + Ordered>(items: [Item]) -> Bool {
  every j in 0..items.size {
    every i in 0..j { not (items[j] < items[i]) }
  }
}

pub spec fn has_no_repeats<Item: Exact + Equal>(items: [Item]) -> Bool {
  every j in 0..items.size {
    every i in 0..j { items[i] != items[j] }
  }
}

pub spec fn has_same_members<Item: Exact + Equal>(a: [Item], b: [Item]) -> Bool {
  (every item in a { b.has(item) }) and (every item in b { a.has(item) })
}

pub proof fn ascending_is_unique<Item: Exact + Equal + Ordered>(a: [Item], b: [Item]) {
  require is_ascending(a), is_ascending(b), has_same_members(a, b)
  claim identical(a, b)
}

pub proof fn can_be_sorted<Item: Exact + Ordered>(items: [Item]) {
  claim is_strict_weak_order(items, (a, b) => a < b)
}

pub proof fn sorted_is_ascending<Item: Exact + Ordered>(items: [Item]) {
  require never_falls(items), has_no_repeats(items)
  claim is_ascending(items)
}
