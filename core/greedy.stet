// Picks starters one at a time, each by how far it moves the network toward the targets. This only
// decides how small the proposed set is. No rule depends on what it picks.

import ./graph { Graph, Weight }
import ./order { has_no_repeats }
import ./rule { holds_all }
import ./trial { Trial }

// To rate a candidate, the search follows its cascade for a limited number of links, or else a
// network with many large cascades would take quadratic time. The candidates share the first
// number of links, but each gets at least the second.
const shared_lookahead = 4_000_000
const min_lookahead = 64

// The candidates whose cascades were cut short may be the best of all, so the most promising are
// rated again. There are at least this many times fewer of them, so each is followed much further.
const narrowing = 16

// Weight that doesn't yet meet a threshold may never be of use, so it's discounted.
const partial_credit = 0.5

type Search { trial: Trial, worths: List<F64>, total_lookahead: Size }
  claim @worths.size == @trial.tally.is_on.size
  claim every method { identical(@trial.tally.graph, old @trial.tally.graph) }

// If a rating was cut short by its lookahead, the true gain may be far higher.
data Rating { node: Size, gain: F64, lookahead: Size, is_cut_short: Bool }

// Returns candidates that reach the targets, if any do, in the order that they were picked.
pub fn pick_starters(graph: Graph, candidates: [Size], targets: [Size]) -> List<Size> {
  proved require graph.has_all(candidates), graph.has_all(targets)
  claim graph.has_all(result)

  worths = worths_toward(graph, targets)
  useful = candidates.filter(node => worths[node] > 0.0)
  total_lookahead = max(shared_lookahead, min_lookahead * useful.size)
  var search = Search { trial: Trial(graph, targets), worths, total_lookahead }
  var picked = List<Size>()
  while picked.size < useful.size and not search.trial.has_reached_targets() {
    decreases useful.size - picked.size

    // A pick can raise the others' gains, so they're all rated afresh as the set grows by half.
    batch = search.pick_batch(useful, picked.size / 2 + 1)
    if batch.is_empty() { break }
    picked.append(batch)
  }

  picked
}

// Says how much it matters that each node switches: 1 for a target, less for a node that's further
// from one, and 0 if it has no influence on any.
fn worths_toward(graph: Graph, targets: [Size]) -> List<F64> {
  proved require graph.has_all(targets)
  claim result.size == graph.size()

  distances_to(graph, targets).map(found => {
    distance = found else return 0.0
    if distance == 0.0 { 1.0 } else { 0.1 / (distance * distance) }
  })
}

// The fewest links with some weight that lead from each node to a target, if any do.
fn distances_to(graph: Graph, targets: [Size]) -> List<F64?> {
  proved require graph.has_all(targets)
  claim result.size == graph.size()

  var distances = List<F64?>.filled(graph.size(), none), found = List<(Size, F64)>()
  for target in targets {
    if distances[target] is not none { continue }
    distances[target] = 0.0
    found.push((target, 0.0))
  }

  // Each node is found at most once.
  for at in 0..graph.size() {
    invariant every each in found { each.0 < graph.size() }

    (node, distance) = found.get(at) else break
    for link in graph.incoming[node] {
      invariant every each in found { each.0 < graph.size() }

      if link.weight == 0 or distances[link.from] is not none { continue }
      distances[link.from] = distance + 1.0
      found.push((link.from, distance + 1.0))
    }
  }

  distances
}

// Starts up to `count` of the candidates, best first, and returns them.
fn Search.pick_batch(edit self, candidates: [Size], count: Int) -> List<Size> {
  proved require @trial.tally.graph.has_all(candidates)
  claim @trial.tally.graph.has_all(result)

  var queue = @rate_all(candidates), batch = List<Size>()
  while batch.size < count and not @trial.has_reached_targets() {
    best = @pop_best(edit queue) else break
    _ = @trial.start([best.node])
    batch.push(best.node)
  }

  batch
}

// Rates each candidate that hasn't switched.
fn Search.rate_all(edit self, candidates: [Size]) -> Heap<Rating> {
  proved require @trial.tally.graph.has_all(candidates)
  claim every rating in result.items() { rating.node < @worths.size }

  var queue = Heap<Rating>(), due = candidates.filter(node => not @trial.tally.is_on[node])
  while not due.is_empty() {
    invariant every node in due { node < @worths.size }
    invariant every rating in queue.items() { rating.node < @worths.size }
    decreases due.size

    lookahead = @total_lookahead / due.size
    var cut_short = List<Rating>()
    for node in due {
      invariant every rating in cut_short { rating.node < @worths.size }

      rating = @rate(node, lookahead)
      if rating.is_cut_short { cut_short.push(rating) } else { queue.push(rating, is_better) }
    }

    // This ends with a single candidate, which gets the whole lookahead.
    room = if due.size == 1 { 0 } else { due.size.ceil_div(narrowing) }
    cut_short.sort_with(is_better)
    due.clear()
    for rating in cut_short {
      // So fewer are due in each pass, and the passes end.
      invariant due.size <= room

      if due.size < room { due.push(rating.node) } else { queue.push(rating, is_better) }
    }
  }

  queue
}

// Takes the best node that hasn't switched. The batch's earlier picks may have done some of its
// work already, so it's rated again, and goes back in the queue if it has got worse.
fn Search.pop_best(edit self, edit queue: Heap<Rating>) -> Rating? {
  proved require every rating in queue.items() { rating.node < @worths.size }
  claim every rating in queue.items() { rating.node < @worths.size }
  claim if result is some(best) { best.node < @worths.size }

  stale_count = queue.size
  for _ in 0..stale_count {
    invariant every rating in queue.items() { rating.node < @worths.size }

    best = try queue.pop(is_better)
    if @trial.tally.is_on[best.node] { continue }
    fresh = @rate(best.node, best.lookahead)
    if fresh.gain >= best.gain { return fresh }
    queue.push(fresh, is_better)
  }

  // Every rating that's left is fresh by now.
  queue.pop(is_better)
}

fn is_better(a: Rating, b: Rating) -> Bool {
  a.gain > b.gain or (a.gain == b.gain and a.node < b.node)
}

// Works out what starting this node would gain, and leaves the trial as it was.
fn Search.rate(edit self, starter: Size, lookahead: Size) -> Rating {
  proved require starter < @worths.size
  claim @trial.is_like(old @trial)

  var ready: List<Size> = [starter], switched = List<Size>(), gain = 0.0, links_seen = 0, at = 0
  var is_cut_short = false
  while ready.get(at) is some(node) {
    invariant @trial.tally.graph.has_all(ready)
    invariant holds_all(@trial.tally.is_on, switched) and has_no_repeats(switched)
    invariant every each in 0..@worths.size {
      (old @trial.tally.is_on)[each] == (@trial.tally.is_on[each] and not switched.has(each))
    }

    decreases (@trial.nodes_left, ready.size - at)

    at += 1
    if @trial.tally.is_on[node] or @worths[node] == 0.0 { continue }
    links_seen += @trial.tally.graph.outgoing[node].size
    is_cut_short = not switched.is_empty() and links_seen > lookahead
    if is_cut_short { break }
    gain += @gain_from(node)
    @trial.switch_on(node, edit ready)
    switched.push(node)
  }

  @trial.undo(switched)
  Rating { node: starter, gain, lookahead, is_cut_short }
}

// What's gained by switching this one node: the worth of it that hasn't been credited yet, and
// credit for bringing its neighbors closer to their thresholds.
fn Search.gain_from(self, node: Size) -> F64 {
  proved require node < @worths.size

  tally = @trial.tally
  var gain = @worths[node] * (1.0 - partial_credit * @progress(node, 0))
  for link in tally.graph.outgoing[node] {
    if link.to == node or tally.is_on[link.to] { continue }
    step = @progress(link.to, link.weight) - @progress(link.to, 0)
    gain += @worths[link.to] * partial_credit * step
  }

  gain
}

// The share of its threshold that a node would have with some extra weight, up to 1. The threshold
// is above 0, since the node would otherwise have switched as the trial began.
fn Search.progress(self, node: Size, extra: Weight) -> F64 {
  proved require node < @worths.size

  threshold = @trial.tally.graph.thresholds[node]
  F64(Int(min(@trial.tally.received[node] + extra, threshold))) / F64(threshold)
}
