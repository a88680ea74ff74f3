// Seven teams are deciding whether to move to a new build system. Each will move once enough of the
// teams that it works with have.

import cascades { Edge, Network, Node, Outcome, Target, both_ways }

fn teams() -> Network<Text> {
  nodes: List<Node<Text>> = [
    Node { name: "api", threshold: 2 },
    Node { name: "billing", threshold: 4 },
    Node { name: "data", threshold: 3 },
    Node { name: "mobile", threshold: 2 },
    Node { name: "platform", threshold: 5 },
    Node { name: "security", threshold: 9 },
    Node { name: "web", threshold: 3 },
  ]

  edges: List<Edge<Text>> = [
    Edge { from: "platform", to: "api", weight: 2 },
    Edge { from: "platform", to: "web" },
    Edge { from: "platform", to: "data" },
    Edge { from: "api", to: "web", weight: 2 },
    Edge { from: "api", to: "billing" },
    Edge { from: "web", to: "mobile", weight: 2 },
    Edge { from: "data", to: "billing", weight: 3 },
    Edge { from: "security", to: "data", weight: 2 },
  ]

  Network(nodes, both_ways(edges))
}

fn print_outcome(outcome: Outcome<Text>) {
  for round, names in outcome.rounds { Console.print("  round {round}: {names.join(", ")}") }
  for name, fate in outcome.fates {
    match fate {
      :started => {}
      :switched(switch) => Console.print("  {name} was tipped by {switch.tipped_by.join(" and ")}")
      :fell_short(weight) => Console.print("  {name} fell short by {weight}")
    }
  }
}

fn main() {
  network = teams()
  Console.print("If platform moves first:")
  print_outcome(network.spread(["platform"]))

  targets: List<Text> = ["billing", "data", "mobile"]
  starters = network.find_starters(targets)
  Console.print("To move {targets.join(", ")}, start with {starters.join(" and ")}.")

  volunteers: List<Text> = ["api", "platform", "security", "web"]
  chosen = network.find_starters_among(volunteers, targets)
  Console.print("Of the volunteers, it takes {chosen.join(" and ")}.")

  dated: List<Target<Text>> = [Target { name: "billing" }, Target { name: "mobile", deadline: 1 }]
  for verdict in network.check_plan(chosen, dated) {
    if verdict.timing is :late(_) { Console.print("With them, {verdict.name} would be late.") }
  }

  prompt = network.find_starters_on_time_among(volunteers, dated)
  Console.print("To be on time, it takes {prompt.join(", ")}.")
}
