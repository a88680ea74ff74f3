# Notes

## Open questions about the spec
- **Does a volunteer stay if the targets don't need it?** No. The ticket on volunteers says to hold on to them, and only tells of dropping the others. But rule 9, which it doesn't name, says that a set pruned for deadlines has no member to spare. The same goes without deadlines, where the spec prunes "the members it didn't need" and README.md promises it. So once all the others have been tried, the volunteers are tried too. That never changes who has to be persuaded, and a caller who wants every volunteer can add them to the answer.
- **Does "about as long" cover a network whose time depends on the order of its names?** It's taken not to. A prune with volunteers takes as long as it would if their names sorted last. That's far longer than without them if hubs sort last and nearly everyone else volunteers (README.md has times), mostly because each volunteer is tried.

## Rules that must always hold
1. A node switches in the first round when the weight from its already switched neighbors meets its threshold, and never sooner or later.
2. I'm told exactly who tipped each node, and exactly how far short the others fell.
3. Adding a starter never shrinks the outcome.
4. The order of my input never matters.
5. A proposed starting set reaches every target, and I'm only refused one when none exists.
6. A proposed starting set uses only my candidates, and fails without any one of its members.
7. On a network of up to 20,000 nodes, unless the usual proposal would miss a deadline of mine, I'm never proposed more starters for some targets than for everything that the same candidates reach, or than pruning those for my targets leaves.
8. A call finishes with a full answer, and never fails or stops pruning for lack of time.
9. When I spread from a set that was proposed or pruned for deadlines, every target is on time, and without any one member, some target isn't. It uses only the nodes that I allowed, and on valid input, I'm only refused when no set of them is on time.
10. The check of a plan agrees exactly with the spread from the same starters, and adding a starter never makes a target late.
11. If the proposal without deadlines is on time, it's also the proposal with them. If every target is a candidate, I'm never proposed more starters than there are distinct targets.
12. When I prune with volunteers, I'm never left to persuade someone whom the volunteers and the others who stay could do without.
13. With no volunteers, a prune's answer is exactly what it was before there were volunteers.

## Other rules
- The neighbors that "tipped" a node are those from the round just before, in `tipped_by`. Earlier ones whose weight counted are in `helped_by`.
- A target may be its own starter, unless the caller's candidates leave it out.
- The refusals about deadlines stay a kind of their own, so that a program that matches on every case of `Problem` still compiles.
- Weights are integers. The weights of repeated edges add up, and their total may be more than an Int holds.
- A node with a threshold of 0 or less switches in round 1, unless it's a starter, and may have nobody who tipped it.
- An edge from a node to itself, or with a weight of 0, is accepted and never counts.
- Repeating a starter, a volunteer, a candidate, a target, or a node with the same threshold changes nothing.
- `rounds` always has round 0, even with no starters, and ends with the last round in which a node switched.
- If the input has several faults of one kind, the refusal names the one that sorts first, whichever list it's in. `out_of_reach` names every target that's missed, and `too_late` every one that can't be on time.
- If it has faults of several kinds, they're reported in this order: two thresholds for a node, a negative weight, a negative deadline, an unknown name, targets that are out of reach, and targets that are too late.
- Pruning tries to drop the starters who haven't volunteered in order of name, and then the volunteers in order of name, with deadlines or without.
- A volunteer is a starter, whether or not it's also listed as one. A prune is refused just as it would be for the starters and the volunteers together.
- Pruning with volunteers takes about as long as pruning the same nodes without them, apart from the open question above.
- A deadline may be as large as an Int holds, and a distant one costs no extra time.
- On 10,000 nodes and 80,000 edges, proposing or pruning for deadlines takes under 10 seconds. Checking a plan takes about as long as a spread.
- Up to 20,000 nodes, a search may take about as long as the direct search and the long way round together. On a larger network, or if the targets are all that the candidates reach, it takes only as long as the direct search.
