// Translates between the caller's names and the graph's numbers.

part of cascades

fn Network.names_by_round(self, switched_in: [Size?]) -> List<List<Name>> {
  require switched_in.size == @names.size
  claim every round: Size {
    every name: Name {
      (round < result.size and result[round].has(name))
        == (switched_in.get(@number(name)) == some(some(round)))
    }
  }

  claim not result.is_empty() and (result.size == 1 or not result[result.size - 1].is_empty())
  claim every names in result { is_ascending(names) }

  var rounds: List<List<Name>> = [[]]
  for number, name in @names {
    invariant every names in rounds { is_ascending(names) }
    invariant every names in rounds {
      every each in names { @number(each) < number }
    }

    round = switched_in[number] else continue
    rounds.grow_to(round + 1, [])
    rounds[round].push(name)
  }

  rounds
}

// Only the claims use `starters`.
fn Network.fate_of(self, number: Size, switched_in: [Size?], starters: [Name]) -> Fate<Name> {
  proved require number < @names.size, is_schedule(@graph, @numbered(starters), switched_in)
  claim number < @names.size and @is_fate(starters, @names[number], result)

  spec own_round: Int = (switched_in.get(number) else none) else 0
  proof rule.outcome_is_final(@graph, @numbered(starters), 0)
  proof spread.read_schedule(@graph, @numbered(starters), switched_in, max(own_round - 1, 0))
  proof spread.read_schedule(@graph, @numbered(starters), switched_in, max(own_round - 2, 0))
  match switched_in[number] {
    none => :fell_short(shortfall(@graph, switched_in, number))
    some(0) => :started
    some(round) => :switched(Switch {
      round,
      tipped_by: @names_of(supporters(@graph, switched_in, number, round - 1, round)),
      helped_by: @names_of(supporters(@graph, switched_in, number, 0, round - 1)),
    })
  }
}

// Returns the numbers of the starters and of the targets, if those starters reach those targets.
// The check finds the round in which each node switches, so that's returned too.
fn Network.checked_numbers(
  self,
  starters: [Name],
  targets: [Name],
) -> (List<Size>, List<Size>, List<Size?>) fails Problem<Name> {
  claim succeeds == (@has_all(starters) and @reaches(starters, targets))
  claim if fails problem { @is_refusal(problem, starters, targets) }
  claim if succeeds { @has_all(targets) and reaches(@graph, result.0, result.1) }
  claim if succeeds {
    result.0 == @sorted_numbers_of(starters)
      and result.1 == @sorted_numbers_of(targets)
      and switch_rounds(@graph, result.0) returns _
      and result.2 == switch_rounds(@graph, result.0)
  }

  // A target that isn't a node is never reached.
  prove if @reaches(starters, targets) {
    every name in targets { @number(name) < @names.size }
  }

  @check_names(starters + targets)
  members = @sorted_numbers_of(starters)
  goals = @sorted_numbers_of(targets)
  proof rule.order_is_ignored(@graph, @numbered(starters), members)
  prove has_same_members(@numbered(targets), goals)
  switched_in = @check_reach(members, goals)
  (members, goals, switched_in)
}

// Returns the round in which each node switches, if every target does.
fn Network.check_reach(self, starters: [Size], targets: [Size]) -> List<Size?> fails Problem<Name> {
  proved require @graph.has_all(starters), @graph.has_all(targets)
  claim succeeds == reaches(@graph, starters, targets)
  claim if succeeds {
    switch_rounds(@graph, starters) returns _ and result == switch_rounds(@graph, starters)
  }

  claim if fails problem {
    problem is :out_of_reach(named)
      and (not is_ascending(targets) or is_ascending(named))
      and every name: Name {
        named.has(name)
          == (targets.has(@number(name)) and not is_in(outcome(@graph, starters), @number(name)))
      }
  }

  switched_in = switch_rounds(@graph, starters)
  proof spread.read_schedule(@graph, starters, switched_in, 0)
  missed = targets.filter(target => switched_in[target] is none)
  if not missed.is_empty() { fail :out_of_reach(@names_of(missed)) }
  switched_in
}

fn Network.names_of(self, numbers: [Size]) -> List<Name> {
  proved require @graph.has_all(numbers)
  claim @numbered(result) == numbers and @has_all(result)
  claim every name: Name {
    result.has(name) == (@numbers.has(name) and numbers.has(@number(name)))
  }

  claim if is_ascending(numbers) { is_ascending(result) }

  numbers.map(number => @names[number])
}

fn Network.check_names(self, names: [Name]) fails Problem<Name> {
  claim succeeds == @has_all(names)
  claim if fails problem { @is_first_unknown(problem, names) }

  if names.filter(name => not @numbers.has(name)).min() is some(name) { fail :unknown_node(name) }
}

fn Network.numbers_of(self, names: [Name]) -> List<Size> {
  proved require @has_all(names)
  claim result == @numbered(names)

  names.map(name => @numbers[name])
}

// Returns the numbers in order and without repeats, so that a search can't depend on either.
fn Network.sorted_numbers_of(self, names: [Name]) -> List<Size> {
  proved require @has_all(names)
  claim is_ascending(result) and result.size <= names.size
  claim every number: Size { result.has(number) == @numbered(names).has(number) }
  claim every number: Size {
    result.has(number) == (number < @names.size and names.has(@names[number]))
  }

  var numbers = @numbers_of(names)
  numbers.sort()
  numbers.dedup()
  numbers
}

// Returns the numbers that aren't left out, in the same order.
fn without(numbers: [Size], left_out: [Size]) -> List<Size> {
  claim every number: Size {
    result.has(number) == (numbers.has(number) and not left_out.has(number))
  }

  claim if is_ascending(numbers) { is_ascending(result) }
  claim if left_out.is_empty() { result == numbers }

  unwanted = Set.of(left_out)
  numbers.filter(number => not unwanted.has(number))
}

// Returns each node once, in order of name.
fn distinct_nodes<Name: Key + Ordered + Copy + Owned>(nodes: [Node<Name>]) -> List<Node<Name>>
    fails Problem<Name> {
  claim succeeds == has_one_threshold_each(nodes)
  claim if fails problem {
    problem is :conflicting_thresholds(name) and is_first_conflict(name, nodes)
  }

  claim if succeeds {
    nodes.all(node => result.has(node)) and result.all(node => nodes.has(node))
  }

  claim if succeeds {
    every j in 0..result.size {
      every i in 0..j { result[i].name < result[j].name }
    }
  }

  var thresholds = Map<Name, Int>(), conflicts = List<Name>()
  for at, node in nodes {
    invariant every name, threshold in thresholds { nodes.has(Node { name, threshold }) }
    invariant every name in conflicts { has_two_thresholds(nodes, name) }
    invariant every done in nodes[..at] {
      thresholds.get(done.name) == done.threshold or conflicts.has(done.name)
    }

    if thresholds.get_or_insert(node.name, node.threshold) != node.threshold {
      conflicts.push(node.name)
    }
  }

  if conflicts.min() is some(name) { fail :conflicting_thresholds(name) }
  sorted_names(thresholds).map(name => Node { name, threshold: thresholds[name] })
}

// An importer proves this package again for its own type of name. For a nested type, such as a list
// of Texts, that only succeeds if the reasoning about order is kept in small steps like these.
fn sorted_names<Name: Key + Ordered + Copy + Owned>(thresholds: Map<Name, Int>) -> List<Name> {
  claim is_ascending(result)
  claim every name: Name { result.has(name) == thresholds.has(name) }

  var names = thresholds.keys()
  proof order.can_be_sorted(names)
  names.sort()
  prove has_no_repeats(names)
  prove never_falls(names)
  proof order.sorted_is_ascending(names)
  names
}

fn links_for<Name: Key + Ordered + Copy + Owned>(
  edges: [Edge<Name>],
  numbers: Map<Name, Size>,
) -> List<Link> fails Problem<Name> {
  claim succeeds == every edge in edges { is_linkable(edge, numbers) }
  claim if succeeds { result == edges.map(edge => link_for(edge, numbers)) }

  claim if fails problem {
    match problem {
      :negative_weight(from, to) => is_first_negative(from, to, edges)
      :unknown_node(name) => not numbers.has(name)
        and (any edge in edges { edge.from == name or edge.to == name })
        and every edge in edges {
          edge.weight >= 0
            and (name <= edge.from or numbers.has(edge.from))
            and (name <= edge.to or numbers.has(edge.to))
        }
      else => false
    }
  }

  // With a negative weight, adding a starter could stop a node from switching.
  negative = edges.filter(edge => edge.weight < 0).map(edge => (edge.from, edge.to))
  if negative.min() is some((from, to)) { fail :negative_weight(from, to) }

  var links = List<Link>(), unknown = List<Name>()
  for at, edge in edges {
    invariant if unknown.is_empty() { links == edges[..at].map(each => link_for(each, numbers)) }
    invariant every name: Name {
      unknown.has(name)
        == (not numbers.has(name)
          and any done in edges[..at] { done.from == name or done.to == name })
    }

    match (numbers.get(edge.from), numbers.get(edge.to)) {
      (some(from), some(to)) => links.push(Link { from, to, weight: edge.weight })
      (none, some(_)) => unknown.push(edge.from)
      (some(_), none) => unknown.push(edge.to)
      (none, none) => unknown.extend([edge.from, edge.to])
    }
  }

  if unknown.min() is some(name) { fail :unknown_node(name) }
  links
}
