// Runs each call on large networks, of shapes that would show up deep recursion or quadratic time.

import random

import cascades { Edge, Network, Node, Target, both_ways }

data WrongAnswer { what: Text }

fn check(is_right: Bool, what: Str) {
  if not is_right { fail WrongAnswer { what } }
}

fn easy_nodes(size: Size) -> List<Node<Int>> {
  List.filled_by(size, name => Node { name, threshold: 1 })
}

fn check_chain(size: Size) {
  network = Network(easy_nodes(size), List.filled_by(size - 1, to => Edge { from: to + 1, to }))
  check(network.spread([size - 1]).rounds.size == size, "a chain takes a round for each node")
  check(network.find_starters(network.names) == [size - 1], "a chain needs only its head")
}

// Each node in the first half sets off the whole of the second.
fn check_broom(size: Size) {
  edges = List.filled_by(size - 1, from => Edge { from, to: max(from + 1, size / 2) })
  network = Network(easy_nodes(size), edges)
  bristles = network.names[..size / 2]
  check(network.find_starters(network.names) == bristles, "a broom needs every bristle")
  check(network.prune(network.names, [size - 1]) == [size - 1], "one target needs one starter")
}

// Each node needs half of its neighbors.
fn random_network(size: Size) -> Network<Int> {
  var rng = random.new(1), degrees = List.filled(size, 0)
  edges =
    both_ways(List.filled_by(4 * size, _ => Edge { from: rng.below(size), to: rng.below(size) }))
  for edge in edges { degrees[edge.to] += 1 }
  Network(List.filled_by(size, name => Node { name, threshold: degrees[name] / 2 }), edges)
}

fn check_random(size: Size) {
  network = random_network(size)
  starters = network.find_starters(network.names)
  check(count_switched(network, starters) == size, "the proposal reaches everyone")
  for at in 0..starters.size by 50 {
    others = starters[..at] + starters[at + 1..]
    check(count_switched(network, others) < size, "the proposal has nobody to spare")
  }
}

fn check_long_way(size: Size) {
  network = random_network(size)
  targets = network.names[..size / 10]
  long_way = network.prune(network.find_starters(network.names), targets)
  check(network.find_starters(targets).size <= long_way.size, "the long way round is no smaller")
}

fn count_switched(network: Network<Int>, starters: [Int]) -> Int {
  network.spread(starters).rounds.sum(names => names.size)
}

fn all_by(network: Network<Int>, deadline: Size) -> List<Target<Int>> {
  network.names.map(name => Target { name, deadline })
}

fn check_chain_with_deadlines(size: Size) {
  network = Network(easy_nodes(size), List.filled_by(size - 1, to => Edge { from: to + 1, to }))
  for deadline in [9, size / 2, 1_000_000_000] {
    targets = all_by(network, deadline)
    fewest = size.ceil_div(deadline + 1)
    check(network.find_starters_on_time(targets).size == fewest, "a chain's proposal is smallest")
    pruned = network.prune_on_time(network.names, targets)
    check(pruned.size == fewest, "pruning a chain from its end leaves the fewest")
    verdicts = network.check_plan(pruned, targets)
    check(
      verdicts.count(verdict => verdict.timing is :on_time) == size,
      "a pruned chain is on time",
    )
  }
}

// Each node is joined to the one before it and to its half, third and fifth, and needs half its
// weight.
fn fractions_network(size: Size) -> Network<Int> {
  edges = both_ways(List.filled_by(size - 1, i => i + 1).flat_map(to => {
    [to - 1, to / 2, to / 3, to / 5].map(from => Edge { from, to })
  }))

  var degrees = List.filled(size, 0)
  for edge in edges { degrees[edge.to] += 1 }
  Network(List.filled_by(size, name => Node { name, threshold: degrees[name].ceil_div(2) }), edges)
}

fn check_deadline(network: Network<Int>, deadline: Size) {
  targets = all_by(network, deadline)
  for starters in [
    network.find_starters_on_time(targets),
    network.prune_on_time(network.names, targets),
  ] {
    check(is_everyone_on_time(network, starters, deadline), "everyone is on time")
    for at in 0..starters.size by 100 {
      others = starters[..at] + starters[at + 1..]
      check(not is_everyone_on_time(network, others, deadline), "a deadline needs every starter")
    }
  }
}

fn is_everyone_on_time(network: Network<Int>, starters: [Int], deadline: Size) -> Bool {
  rounds = network.spread(starters).rounds
  rounds.first_items(deadline + 1).sum(names => names.size) == network.names.size
}

// Every tenth node of a chain volunteers, starting with 5.
fn check_chain_with_volunteers(size: Size) {
  network = Network(easy_nodes(size), List.filled_by(size - 1, from => Edge { from, to: from + 1 }))
  volunteers = network.names.filter(name => name % 10 == 5)
  pruned = network.prune_on_time(network.names, all_by(network, 9), volunteers)
  check(pruned == [0] + volunteers, "only a chain's head has to be persuaded")
  pruned_without_deadlines = network.prune(network.names, network.names, volunteers)
  check(pruned_without_deadlines == [0], "with time enough, the head needs no volunteers")
}

fn check_random_with_volunteers(size: Size) {
  network = random_network(size)
  volunteers = network.names.filter(name => name % 3 == 0)
  kept = network.prune(network.names, network.names, volunteers)
  check(count_switched(network, kept) == size, "those who stay reach everyone")
  distant = all_by(network, 1_000_000_000)
  check(network.prune_on_time(network.names, distant, volunteers) == kept, "both prunes agree")

  persuaded = kept.filter(name => name % 3 != 0)
  for at in 0..persuaded.size by 50 {
    rest = persuaded[..at] + persuaded[at + 1..] + copy volunteers
    check(count_switched(network, rest) < size, "nobody is persuaded in vain")
  }
}

fn main() {
  check_chain(200_000)
  check_broom(200_000)
  check_random(10_000)
  check_long_way(20_000)
  check_chain_with_deadlines(30_000)
  check_deadline(fractions_network(10_000), 12)
  check_deadline(random_network(10_000), 12)
  check_chain_with_volunteers(200_000)
  check_random_with_volunteers(5000)
}
