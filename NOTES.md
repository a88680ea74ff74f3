# Notes

## Open questions about the spec
- **Who "tipped" a node?** It could be the neighbors that switched last, or all whose weight counted. Both are reported: `tipped_by` has those from the round just before, and `helped_by` the earlier ones.
- **May a weight be negative?** Then adding a starter could shrink the outcome, which the spec rules out, so it's refused.
- **May a target be its own starter?** Yes, unless the caller limits the starters to a list of candidates.
- **Are the refusals about deadlines new cases of `Problem`?** No, since a program that matches on every case would stop compiling, and today's calls have to keep their form. They're a `DeadlineProblem`. An unknown name or a target that's out of reach is a `Problem` in every call.

## Rules that must always hold
1. A node switches in the first round when the weight from its already switched neighbors meets its threshold, and never sooner or later.
2. I'm told exactly who tipped each node, and exactly how far short the others fell.
3. Adding a starter never shrinks the outcome.
4. The order of my input never matters.
5. A proposed starting set reaches every target, and I'm only refused one when none exists.
6. A proposed starting set uses only my candidates, and fails without any one of its members.
7. On a network of up to 20,000 nodes, unless the usual proposal would miss a deadline of mine, I'm never proposed more starters for some targets than for everything that the same candidates reach, or than pruning those for my targets leaves.
8. A call finishes with a full answer, and never fails or stops pruning for lack of time.
9. When I spread from a set that was proposed or pruned for deadlines, every target is on time, and without any one member, some target isn't. It uses only the nodes that I allowed, and on valid input, I'm only refused when no set of them is on time.
10. The check of a plan agrees exactly with the spread from the same starters, and adding a starter never makes a target late.
11. If the proposal without deadlines is on time, it's also the proposal with them. If every target is a candidate, I'm never proposed more starters than there are distinct targets.

## Other rules
- Weights are integers. The weights of repeated edges add up, and their total may be more than an Int holds.
- A node with a threshold of 0 or less switches in round 1, unless it's a starter, and may have nobody who tipped it.
- An edge from a node to itself, or with a weight of 0, is accepted and never counts.
- Repeating a starter, a candidate, a target, or a node with the same threshold changes nothing.
- `rounds` always has round 0, even with no starters, and ends with the last round in which a node switched.
- If the input has several faults of one kind, the refusal names the one that sorts first, whichever list it's in. `out_of_reach` names every target that's missed, and `too_late` every one that can't be on time.
- If it has faults of several kinds, they're reported in this order: two thresholds for a node, a negative weight, a negative deadline, an unknown name, targets that are out of reach, and targets that are too late.
- Pruning tries to drop the starters in order of name, with deadlines or without.
- A deadline may be as large as an Int holds, and a distant one costs no extra time.
- On 10,000 nodes and 80,000 edges, proposing or pruning for deadlines takes under 10 seconds. Checking a plan takes about as long as a spread.
- Up to 20,000 nodes, a search may take about as long as the direct search and the long way round together. On a larger network, or if the targets are all that the candidates reach, it takes only as long as the direct search.
