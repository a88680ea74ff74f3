# Reviews

## 2027-01-08, of commit 2ffaa82
No wrong answer or panic was found. There are two bugs, both about time.

### What was tried
All of it went through a built program that imports the package, with Int names.
- 30,000 calls on 5,000 random networks of up to 30 nodes, against a model written for this review: spreads, checks, proposals and prunes, with and without deadlines and volunteers. They had repeats, empty lists, unknown names, edges from a node to itself, weights of 0, the largest and smallest Ints, and deadlines from -1 to the largest Int. Every answer and refusal agreed, and every proposal was on time with no member to spare.
- Proposals and prunes for deadlines on about 60 networks of 10,000 nodes and up to 80,000 edges: rings, grids, hubs, random and weighted ones, and some built from a known plan.
- Stars and trees of 200,000 nodes, chains of up to 500,000 with their names in four orders, and both sides of the limit of 20,000 nodes.

This machine took about twice README.md's times on two of its networks, so the ratios below matter more than the seconds. Weights are 1 unless given.

### Bugs
1. **Volunteers make `prune_on_time` over a thousand times slower on a star.**
   - Input: the nodes 0 to 199,999. The hub is 199,999, with threshold 100,000 and an edge to and from every other node. Those have threshold 1. Prune all the nodes, for every node by 2, with the volunteers 0 to 99,999.
   - Right: the 100,000 volunteers, in about the 0.1 s that the call takes without volunteers. The ticket says that it "should take about as long as pruning the same nodes does today". `prune` with the same volunteers takes 0.08 s.
   - Seen: 100,000 starters, after 130 s. NOTES.md's second open question names this gap, but the owner hasn't agreed to it, and README.md's worst time for it is 15 s.
2. **Without volunteers too, `prune_on_time` takes minutes for an answer that `prune` gives at once.**
   - Input: the same star, but with 0 as its hub. Prune all the nodes, for every node with no deadline.
   - Right: 100,000 to 199,999, in seconds at most, since `prune` answers the same question in 0.08 s.
   - Seen: 100,000 starters, after 162 s. A star of 50,000 took 7 s against 0.015 s, and one of 100,000 took 26 s against 0.034 s, for identical lists. README.md does allow time that grows with the square of the size, but this is just one leader who needs half of the members.

### For the owner to decide
None of these is counted as a bug.
- **A volunteer can leave you far more people to persuade.** Node 102 has threshold 101, an edge of weight 101 from 0, and an edge from each of 1 to 101. The other thresholds are 1. Pruning 0 to 100 for the target 102 leaves [0]. With the volunteer 101 it leaves 101 starters, so there are 100 to persuade in place of 1. That's what the ticket's order of dropping gives, but it's against the ticket's aim.
- **A proposal can miss its 10 seconds on a slower machine.** Take the nodes 0 to 9,999, each with threshold 7. Start with x = 1, and for each node in order, eight times set x to 48,271 x mod 2,147,483,647 and add an edge to that node from x mod 10,000. The proposal for every node by 18 took from 7.6 s to 12.6 s, and was over 10 s in three runs of six.
- **A search on a long chain depends a lot on its names.** With 500,000 nodes of threshold 1, all of them targets, `find_starters_among` with every node as a candidate took 4 s with the names in order, 32 s with them reversed and 90 s with them shuffled. Pruning all the nodes of the shuffled chain found the same single starter in 1 s.
- **A proposal for deadlines can be much larger than a plain prune.** Make edges as for the 10 seconds above, but seven into each of the nodes 0 to 9,998, from x mod 9,999, and give those nodes threshold 2. Node 9,999 has an edge from each of them, and needs them all. For every node by 2, the proposal has 2,966 starters and took 7 s, while pruning all the nodes leaves 1,622 in 0.02 s.
- **A volunteer that isn't needed is dropped,** as NOTES.md's first open question says. The ticket says to hold on to the volunteers.

### What's called proved
- README.md said that every call with deadlines is proved to report the first fault that applies. The claims of `find_starters_on_time_among` permit `out_of_reach([])` in place of `too_late`. In a copy that was changed to do that, the claims of both searches and their laws about order were still proved. The committed code is right, and its tests cover this.
- The claims about a prune with no volunteers compare it with the package's own pruning code, so they don't say which starters stay. That's only tested.

README.md now says both.

## 2027-01-08, a second look, of commit 4b2ea4b
There are two more bugs, both in the search for starters: one in a proposal's size, and one in its time. No panic or broken rule was found. The code hasn't changed, so the two bugs above are still there.

### What was tried
This review looked where the one above didn't, through built programs that import the package.
- Text names: 20,000 calls of all eight kinds on 2,500 random networks, against a new model. The names were empty, blank, long, not ASCII or alike but for case or a NUL, and some weights were near the largest Int. Every spread, check and prune agreed, as did the wording of `too_late`, and every proposal was on time with no member to spare.
- Eleven other types of name, among them u64, i128, Bool, a Decimal, Moment, Uuid and a record. Each gave the right answers on two nodes, and a program that used them all was released.
- Sixteen tasks that shared a network got the same proposals as one task did. README.md's examples and the demo run.
- Dense networks of up to nine million edges, and networks of teams built so that one known starter is enough.
- A few targets on networks of 100,000 nodes, candidates that leave out the targets, and a different deadline for each of 10,000 targets.

Weights are 1 below.

### Bugs
1. **A proposal has 700 starters where one candidate sets off the whole network.**
   - Input: the members 0 to 19,599 form 700 teams of 28 consecutive numbers, and each has an edge to every teammate. The deputy, 19,600, has an edge to every member. The chief, 19,601, has an edge to the deputy and an edge from every member. The chief's threshold is 19,600, and all the others are 1. Call `find_starters_among` with the members and the chief as candidates, and the members as targets.
   - Right: [19601]. A spread from the chief switches every node by round 2, and pruning the same candidates leaves just the chief. The spec asks for small sets. README.md warns of "several times the smallest", mostly where starters only help in combination, and gives one starter being enough in just this situation as tested.
   - Seen: 700 starters, one from each team: 0, 28, 56 and so on. It's the same with every node as a target, with the chief named -1, and from `find_starters_on_time_among` for every member by 2. With 600 teams, the proposal is the chief alone.
   - That network has under 20,000 nodes, and the rule about the long way round does hold on it. Above that size, the chief needs no incoming edges: with 700 teams of 30 and every threshold 1, the members again get 700 starters.
2. **`find_starters` takes minutes on a group of 3,000 in which everyone knows everyone.**
   - Input: the nodes 0 to 2,999, each with threshold 1,500 and an edge to every other node. Call `find_starters` for every node, and then for just 0 and 1.
   - Right: any 1,500 nodes, and then [0, 1], each in seconds at most. Pruning all the nodes finds 1,500 in 0.8 s, and the search for 0 alone takes 0.5 s.
   - Seen: the right answers, after 162 s and 168 s. Groups of 1,000 and 2,000 took 4 s and 39 s for every node, so the time grows with about the cube of the number of people. README.md does allow a cascade for each starter, but its only time for the long way round is about 1 s, on 20,000 nodes.

### For the owner to decide
This isn't counted as a bug, since the ticket on deadlines allows it.
- **A later deadline can cost nearly four times the starters.** Take the nodes 0 to 9,999, each with threshold 2. Start with x = 1, and for each node v from 1 up, four times set x to 48,271 x mod 2,147,483,647 and add an edge to v from v - 1 - (x mod 200), or from 0 if that's negative. The targets are 499, 999 and so on up to 9,999, and the other nodes are the candidates. The proposal has 40 starters by round 1, 148 by round 10 and 81 by round 30, though the first 40 are on time for all three.
