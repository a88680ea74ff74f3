// A program that imports the package has its claims proved again for that program's types of name,
// and can't be released if one fails. So `stet prove` has to pass on this one, which stands in for
// an importer whose names are neither Texts nor Ints.

must terminate
must not panic

import cascades { Edge, Network, Node, Target, both_ways }

data WrongAnswer { what: Text }

fn check(is_right: Bool, what: Str) {
  if not is_right { fail WrongAnswer { what } }
}

// One function can't fail with the Problems of several types of name, so they're caught here.
fn check_names<Name: Key + Ordered + Copy + Owned>(first: Name, second: Name) {
  check_calls(first, second) catch cascades.Problem(_) | cascades.DeadlineProblem(_) {
    check(false, "no call is refused")
  }
}

// Makes every call, on two names that are given in order.
fn check_calls<Name: Key + Ordered + Copy + Owned>(first: Name, second: Name) {
  nodes = [second, first, second].map(name => Node<Name> { name, threshold: 1 })
  network = Network(nodes, both_ways([Edge<Name> { from: first, to: second }]))
  check(network.names == [first, second], "the names are sorted")
  check(network.spread([second]).rounds.map(names => names.size) == [1, 1], "the change spreads")
  check(network.find_starters(network.names) == [first], "one starter is enough")
  check(network.prune(network.names, network.names) == [second], "the first starter is dropped")
  check(network.prune([second], network.names, [first]) == [first], "the volunteer stays")

  targets = [second, first].map(name => Target<Name> { name, deadline: 0 })
  timings = network.check_plan([first], targets).map(verdict => verdict.timing)
  check(timings == [:on_time, :late(none)], "only a starter is on time for round 0")
  check(network.prune_on_time(network.names, targets) == network.names, "both have to stay")
  check(network.prune_on_time([second], targets, [first]) == network.names, "a volunteer starts")
  check(network.find_starters_on_time(targets) == network.names, "both have to start")
}

data Route { stops: List<Text> }

Route is Ordered

type Title = Text where 1 <= it.size <= 80

// These cover the usual ways to make a type that sorts. The nested ones are the hardest to prove.
fn main() {
  check_names<Char>('a', 'b')
  check_names<Title>("a", "b")
  check_names<[u8; 16]>([0; 16], [255; 16])
  check_names<(Int, Int)>((0, 9), (1, -9))
  check_names<List<Text>>(["site"], ["site", "rack"])
  check_names<List<(Text, Int)>>([("a", 2)], [("b", 1)])
  check_names<List<List<Text>>>([], [[]])
  check_names<Route>(Route { stops: ["a", "z"] }, Route { stops: ["b"] })
}
