# Notes

## Open questions about the spec
- **Who "tipped" a node?** It could be the neighbors that switched last, or all whose weight counted. Both are reported: `tipped_by` has those from the round just before, and `helped_by` the earlier ones.
- **May a weight be negative?** Then adding a starter could shrink the outcome, which the spec rules out, so it's refused.
- **May a target be its own starter?** Yes, unless the caller limits the starters to a list of candidates.

## Rules that must always hold
1. A node switches in the first round when the weight from its already switched neighbors meets its threshold, and never sooner or later.
2. I'm told exactly who tipped each node, and exactly how far short the others fell.
3. Adding a starter never shrinks the outcome.
4. The order of my input never matters.
5. A proposed starting set reaches every target, and I'm only refused one when none exists.
6. A proposed starting set uses only my candidates, and fails without any one of its members.
7. On a network of up to 20,000 nodes, I'm never proposed more starters for some targets than for everything that the same candidates reach, or than pruning those for my targets leaves.
8. A call finishes with a full answer, and never fails or stops pruning for lack of time.

## Other rules
- Weights are integers. The weights of repeated edges add up, and their total may be more than an Int holds.
- A node with a threshold of 0 or less switches in round 1, unless it's a starter, and may have nobody who tipped it.
- An edge from a node to itself, or with a weight of 0, is accepted and never counts.
- Repeating a starter, a candidate, a target, or a node with the same threshold changes nothing.
- `rounds` always has round 0, even with no starters, and ends with the last round in which a node switched.
- If the input has several faults of one kind, the `Problem` names the one that sorts first, whichever list it's in. `out_of_reach` names every target that's missed.
- If it has faults of several kinds, they're reported in this order: two thresholds for a node, a negative weight, an unknown name, and targets that are out of reach.
- `prune` tries to drop the starters in order of name.
- Up to 20,000 nodes, a search may take about as long as the direct search and the long way round together. On a larger network, or if the targets are all that the candidates reach, it takes only as long as the direct search.
