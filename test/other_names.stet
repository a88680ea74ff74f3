// A program that imports the package has its claims proved again for that program's types of name,
// and can't be released if one fails. So `stet prove` has to pass on this one, which stands in for
// an importer whose names are neither Texts nor Ints.

must terminate
must not panic

import cascades { Edge, Network, Node, both_ways }

data WrongAnswer { what: Text }

fn check(is_right: Bool, what: Str) {
  if not is_right { fail WrongAnswer { what } }
}

// Makes every call, on two names that are given in order.
fn check_names<Name: Key + Ordered + Copy + Owned>(first: Name, second: Name) {
  nodes = [second, first, second].map(name => Node<Name> { name, threshold: 1 })
  network = Network(nodes, both_ways([Edge<Name> { from: first, to: second }]))
  check(network.names == [first, second], "the names are sorted")
  check(network.spread([second]).rounds.map(names => names.size) == [1, 1], "the change spreads")
  check(network.find_starters(network.names) == [first], "one starter is enough")
  check(network.prune(network.names, network.names) == [second], "the first starter is dropped")
}

fn main() { check_names<List<Text>>(["site"], ["site", "rack"]) }
