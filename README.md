# cascades
A Stet package that works out how far a change spreads when each node switches once enough of its neighbors have, and finds small starting sets that reach a target. Use it for adopting a standard, unlocking skills or overloading components.

Add it to your project with `stet add DIR local/cascades`, where DIR is this folder.

```stet
import local/cascades { Edge, Network, Node }

fn main() {
  nodes: List<Node<Text>> = [
    Node { name: "ann", threshold: 1 },
    Node { name: "bo", threshold: 1 },
    Node { name: "cy", threshold: 3 },
    Node { name: "di", threshold: 4 },
  ]

  edges: List<Edge<Text>> = [
    Edge { from: "ann", to: "bo" },  // The weight is 1 unless you give one.
    Edge { from: "ann", to: "cy", weight: 2 },
    Edge { from: "bo", to: "cy" },
    Edge { from: "cy", to: "di" },
  ]

  network = Network(nodes, edges)
  outcome = network.spread(["ann"])
  Console.print("{outcome.rounds}")  // [["ann"], ["bo"], ["cy"]]
  if outcome.fates["cy"] is :switched(switch) {
    Console.print("{switch.tipped_by}, after {switch.helped_by}")  // ["bo"], after ["ann"]
  }

  if outcome.fates["di"] is :fell_short(weight) { Console.print("{weight}") }  // 3
  Console.print("{network.find_starters(["bo", "cy", "di"])}")  // ["ann", "di"]
}
```

demo/main.stet is a longer example.

| Call | What it does |
|-|-|
| `Network(nodes, edges)` | Builds a network. Names can be Text, Int or any other key that sorts. |
| `both_ways(edges)` | Adds each edge's opposite, since an edge only goes one way. |
| `network.spread(starters)` | Returns who switches in each round, and each node's fate: it started, it switched and was tipped by these neighbors, or it fell short by this much. Round 0 is the starters. |
| `network.find_starters(targets)` | Proposes a small starting set that reaches every target. |
| `network.find_starters_among(candidates, targets)` | Does the same, choosing only from the candidates. |
| `network.prune(starters, targets)` | Drops the members of your own set that the targets don't need. It can favor [volunteers](#volunteers). |

A call fails with a `Problem` if a name isn't a node's, a node has two different thresholds, a weight is negative, or the allowed starters can't reach the targets. Every list of names that you get back is sorted.

## Deadlines
A `Target` may have a deadline, which is the last round in which it may switch. With 0 it has to be a starter, and with none it's on time if it ever switches. If a target is listed more than once, its earliest deadline counts.

```stet
import local/cascades { Edge, Network, Node, Target }

fn main() {
  // The chain a → b → c → d → e.
  names: List<Text> = ["a", "b", "c", "d", "e"]
  nodes = names.map(name => Node<Text> { name, threshold: 1 })
  edges = List.filled_by(4, at => Edge<Text> { from: names[at], to: names[at + 1] })
  network = Network(nodes, edges)

  targets: List<Target<Text>> = [
    Target { name: "a" },
    Target { name: "d", deadline: 1 },
    Target { name: "e", deadline: 2 },
  ]

  verdict = network.check_plan(["a"], targets)[1]
  if verdict.timing is :late(some(weight)) and verdict.round is some(round) {
    Console.print("{verdict.name}: round {round}, lacked {weight}")  // d: round 3, lacked 1
  }

  Console.print("{network.find_starters_on_time(targets)}")  // ["a", "d"]
  Console.print("{network.prune_on_time(["a", "b", "c"], targets)}")  // ["a", "c"]

  _ = network.find_starters_on_time_among(["a", "b"], targets) catch :too_late(late) {
    Console.print("{late.map(each => (each.name, each.earliest_round))}")  // [("d", 2), ("e", 3)]
  }
}
```

| Call | What it does |
|-|-|
| `network.check_plan(starters, targets)` | Returns a `Verdict` for each distinct target, in order of name: its deadline, its round if it ever switches, and whether it's on time. A plan that misses targets is reported, and not refused. |
| `network.find_starters_on_time(targets)` | Proposes a small starting set with which every target is on time. It may start a node that would switch anyway, to save time. |
| `network.find_starters_on_time_among(candidates, targets)` | Does the same, choosing only from the candidates. |
| `network.prune_on_time(starters, targets)` | Tries each of your starters in order of name, and drops it if every target is still on time. It can favor [volunteers](#volunteers). |

A late target's verdict has the weight that it lacked: its threshold, less the weight from neighbors that switched before the deadline's round. With no deadline, that's the shortfall that `spread` gives. With a deadline of 0 there's no amount, since no weight would help.

These calls report the first of these faults that applies. `check_plan` can only fail with the first two.

| Failure | Its type | What it names |
|-|-|-|
| `:negative_deadline` | `DeadlineProblem` | The first such target in order of name. |
| `:unknown_node` | `Problem` | The first name in order that isn't a node's. |
| `:out_of_reach` | `Problem` | Every target that never switches, even if every allowed node starts. |
| `:too_late` | `DeadlineProblem` | Every target that's late even then, each with the earliest round that it could make. |

## Volunteers
If some of your starters have volunteered and you'd have to persuade the rest, give the volunteers to `prune` or `prune_on_time` as a last argument. It tries the others first, in order of name, and drops each if the volunteers and the remaining others still reach every target, on time if there are deadlines.

```stet
import local/cascades { Edge, Network, Node, Target }

fn main() {
  // The chain a → b → c → d → e, where everyone has to switch by round 2.
  names: List<Text> = ["a", "b", "c", "d", "e"]
  nodes = names.map(name => Node<Text> { name, threshold: 1 })
  edges = List.filled_by(4, at => Edge<Text> { from: names[at], to: names[at + 1] })
  network = Network(nodes, edges)
  targets = names.map(name => Target<Text> { name, deadline: 2 })

  Console.print("{network.prune_on_time(names, targets)}")  // ["a", "d"]
  Console.print("{network.prune_on_time(names, targets, volunteers: ["c"])}")  // ["a", "c"]

  // Without deadlines, either volunteer is enough for e, so nobody has to be persuaded.
  Console.print("{network.prune(["d", "e"], ["e"])}")  // ["e"]
  Console.print("{network.prune(["d", "e"], ["e"], volunteers: ["a", "b"])}")  // ["b"]
}
```

A volunteer counts as a starter, whether or not you also list it as one, and a call is refused just as it would be for both lists together. The answer is one list of the starters that stay, and may be longer than it would be without volunteers. Proposals don't take volunteers.

**A volunteer that isn't needed is dropped too,** since a pruned set has no member to spare. The volunteers are tried last, in order of name, so that never changes whom you have to persuade. If you want them all to start, add them to the answer.

## How small a proposal is
A proposed set has no member to spare. On a network of up to 20,000 distinct nodes, it's also no larger than what the *long way round* leaves: asking for a proposal for every node that the candidates together reach, themselves included, and then pruning that for your targets. For `find_starters`, every node is a candidate. So there, a few targets never take more starters than everything does.

A search first looks directly for your targets, and keeps that set unless the long way round leaves a strictly smaller one. On a larger network it only looks directly, since a search for everything can take far longer, but you can make the two calls yourself. Nothing is promised about any other two lists of targets, even where one is part of the other.

A smaller set may still exist. On random networks of ten nodes, between 92 and 99 in 100 proposals were as small as possible, with the fewest where influence is mutual and each node needs a majority. On larger networks a proposal can be several times the smallest, above all where starters only help in combination.

With deadlines, you get the proposal for the same candidates and targets without them, if that's on time. If it's late, **the rule about the long way round doesn't apply, and a later deadline isn't promised a smaller set.** The search then prunes the candidates, trying the least influential first. Unless that took a great many steps, it also prunes them going backward through the late proposal's cascade, and keeps the smaller set. That needn't be the smallest, but it has no member to spare, and if every target is a candidate, a proposal has no more members than there are distinct targets.

## Speed
With a million nodes and eight million edges, building a network took about 4 s and `spread` 1.5 s. There's no limit on the work: a call finishes with a full answer, and never fails or stops pruning for lack of time. At worst, a search or a prune runs a whole cascade for each starter, so its time grows with the square of the network's size.

On a random network where every node is a target and needs half of its neighbors' weight, `find_starters` took 0.2 s for 10,000 nodes and 50 s for 100,000, and pruning from all the nodes took three to five times as long. Up to 20,000 nodes, a search also pays for the long way round, which took about 1 s on such a network of that size. That's skipped if the targets are already everything, or if the direct search finds that one starter is enough.

These times are for deadlines, with every node a target and about eight edges for each node. A proposal's time includes the search without deadlines.

| Network | Nodes | Deadline | Proposal | Pruning all the nodes |
|-|-|-|-|-|
| Each v is joined to v - 1, v / 2, v / 3 and v / 5, and needs half of its weight | 10,000 | 12 | 0.3 s | 1 s |
| The same | 10,000 | 1,000,000,000 or none | 0.1 s | 0.6 s |
| The same | 100,000 | 12 | 13 s | 1.6 s |
| Random, and each node needs half of its weight | 10,000 | 12 | 2 s | 1 s |
| The same | 30,000 | 12 | 22 s | 10 s |
| Random, and every node has an edge to each of two hubs | 10,000 | 1 | 5 s | 5 s |

The last was the slowest of a dozen kinds of network at that size, since nearly every starter takes a whole cascade to try. `check_plan` took about as long as `spread`, which was 1 ms for 10,000 nodes.

Volunteers only change the order in which a prune tries the starters, so it takes as long as it would if their names sorted last. On the 10,000 nodes of the first row or of the random network, and on chains and grids, that took from a fifth to about five times as long as without them. A chain of 10,000 with 1,000 volunteers took 3 ms, and one of a million 1.3 s. But the order matters a lot where there are hubs. If they sort last and everyone else volunteers, a quick prune can become a slow one: the last row's kind of network then went from 8 ms to 6 s, and one of 200,000 nodes, where 100,000 volunteers had an edge to one hub, from 0.04 s to 15 s.

## What's proved
These are proved for Text and Int names, and for all weights and thresholds.

**Building and spreading**
- A network is refused only if a node has two thresholds, a weight is negative or an edge has an unknown name. Otherwise it has just the nodes and edges that you gave.
- `both_ways` returns your edges, and then the opposite of each with the same weight.
- A node switches in the first round when the weight from already switched neighbors meets its threshold, and `spread` lists it in that round and no other. There's always a round 0, and no other round is empty.
- `fates` has just the network's nodes. `tipped_by` and `helped_by` name exactly the neighbors whose weight counted, and a shortfall is exact.
- `check_plan` lists each distinct target once, with its earliest deadline and the round in which `spread` lists it. A target is called on time exactly when it switches by that deadline, and the weight that a late one lacked is exact.
- Adding starters never stops or delays a node, and so never makes a target late.

**Proposing and pruning**
- A proposed or pruned set uses only the nodes that you allowed: your candidates, or your starters and volunteers.
- If you `spread` from it, every target switches, by its deadline if it has one. Without any one member, some target doesn't.
- You're refused a set only if a deadline is negative, a name is unknown or no such set exists.
- A prune never leaves you to persuade someone whom the volunteers and the others who stay could do without. That needn't be the fewest people to persuade, and can be more than with no volunteers.
- If every target is a candidate, a proposal has no more members than there are distinct targets.
- On up to 20,000 nodes, a proposal without deadlines is no larger than the [long way round](#how-small-a-proposal-is) leaves, and so no larger than the proposal for everything that the candidates reach.
- The long way round only replaces the set that was found directly if it leaves a smaller one, and never on more than 20,000 nodes.
- If the proposal without deadlines is on time, it's the proposal with them.

**Refusals**
- A refusal reports a fault that your input really has, and of several of that kind, the one that sorts first. With deadlines, it's the first kind that applies in the [table of failures](#deadlines). One case of this is [only tested](#whats-only-tested).
- `out_of_reach` names exactly the targets that are missed when every allowed node starts. `too_late` names exactly those that are then late, with the rounds that they make.

**Every call**
- The order of the nodes, edges, starters, volunteers, candidates and targets changes no outcome, check, proposal, pruned set or refusal. Nor does repeating any of them but an edge, or listing a volunteer as a starter too.
- Every list of names that you get back is sorted and has no repeats, as are the keys of `fates`.
- Every call ends, and none panics. So your program can say `must terminate` and `must not panic`.

The claims are in cascades.stet, laws.stet, reordering.stet and core/propose.stet, in terms that meaning.stet, refusals.stet, core/rule.stet and core/order.stet define. Those about deadlines are in deadlines.stet, deadline_laws.stet and deadline_reordering.stet, in terms that deadline_terms.stet defines. `stet prove --list-claims` lists them.

### Where the proofs stop
- For another type of name, your own `stet prove` or `stet release` has to prove some of the claims again. test/other_names.stet shows that this succeeds for characters, tuples, arrays, nested lists and records. The laws in laws.stet, reordering.stet and their two counterparts for deadlines aren't proved for those, so to rely on one, claim it on a function of your own that calls the package.
- They don't say how long a call takes, or that it won't run out of memory.
- They assume the claims of Stet's standard library, some of which its authors haven't proved, and that a Map's hash table can't affect an answer.

## What's only tested
- How small the proposals are, beyond the limits above. The tests compare them with the smallest on networks of ten nodes. On networks of thousands, they check that one starter is enough where a single candidate sets off every node. With deadlines, they check that a chain gets the fewest starters that can be, and set limits on three networks of 1,000 nodes.
- That a prune goes in order of name when it has a choice of whom to drop, with volunteers or without.
- That `find_starters_on_time_among` fails with `too_late` when every target is in reach but some can't be on time. It's proved to refuse, but the claims would also allow an `out_of_reach` that names nobody.
- The wording of a `Problem` or a `DeadlineProblem`.
- That a program which imports the package can be released: `sh slow/importer.sh` releases and runs the examples above. It can take over a minute, so `stet test --scripts` doesn't run it.
- Real sizes: test/large.stet runs networks of up to 200,000 nodes, or 30,000 for proposals with deadlines. The times above were measured by hand.
