import ./graph { Graph }
import ./order { has_no_repeats }
import ./rule { holds_all, is_in, is_settled, is_subset, outcome }
import ./tally { Tally }

// A cascade that has run its course, to which starters can be added and then taken back. Both cost
// only as much as the part of the network that changes, which is what makes a search affordable.
pub type Trial {
  pub readonly tally: Tally,
  pub readonly targets: ProofOnly<List<Size>>,
  is_target: List<Bool>,
  // The numbers of nodes and of targets that haven't switched.
  pub readonly nodes_left: Size,
  targets_left: Int,
}
  claim @is_target.size == @tally.is_on.size
  claim every target in @targets { target < @is_target.size }
  claim every node in 0..@is_target.size { @is_target[node] == @targets.has(node) }
  claim @nodes_left == @tally.is_on.count(is_on => not is_on)
  claim @targets_left == count_left(@is_target, @tally.is_on)
  claim every method {
    identical(@tally.graph, old @tally.graph) and @targets == old @targets
  }

spec fn count_left(is_target: [Bool], is_on: [Bool]) -> Int {
  opaque

  range_list(0, is_target.size).count(node => is_in(is_target, node) and not is_in(is_on, node))
}

proof fn count_left_after(is_target: [Bool], is_on: [Bool], node: Size, now_on: Bool) {
  require node < is_on.size, is_on.size == is_target.size, is_on[node] != now_on

  spec after = is_on.with_item_at(node, now_on)
  claim count_left(is_target, after) - count_left(is_target, is_on)
    == if not is_target[node] { 0 } else if now_on { -1 } else { 1 }

  count_differs_at(
    range_list(0, is_target.size),
    node,
    each => is_in(is_target, each) and not is_in(is_on, each),
    each => is_in(is_target, each) and not is_in(after, each),
  )
}

proof fn none_left(is_target: [Bool], is_on: [Bool]) {
  claim (count_left(is_target, is_on) == 0) == is_subset(is_target, is_on)
}

// Whether the nodes that have switched are just those that these starters would switch.
pub spec fn Trial.is_outcome_of(self, starters: [Size]) -> Bool {
  @tally.is_on == outcome(@tally.graph, starters)
}

pub spec fn Trial.is_like(self, other: Trial) -> Bool {
  identical(@tally.graph, other.tally.graph)
    and @targets == other.targets
    and @tally.is_on == other.tally.is_on
}

// The cascade that happens with no starters.
pub fn Trial.new(graph: Graph, targets: [Size]) -> Trial {
  proved require graph.has_all(targets)
  claim identical(result.tally.graph, graph) and result.targets == targets
  claim result.is_outcome_of([])

  var is_target = List.filled(graph.size(), false)
  for at, target in targets {
    invariant is_target.size == graph.size()
    invariant every node in 0..is_target.size { is_target[node] == targets[..at].has(node) }
    invariant every node in targets[..at] { node < is_target.size }

    is_target[target] = true
  }

  var trial = Trial {
    tally: Tally(graph),
    targets: proof_only(targets),
    is_target,
    nodes_left: graph.size(),
    targets_left: is_target.count(each => each),
  }

  _ = trial.start(graph.eager_nodes())
  proof rule.outcome_is_final(graph, [], 0)
  prove is_settled(graph, trial.tally.is_on)
  prove is_subset(trial.tally.is_on, outcome(graph, []))
  proof rule.stays_within(graph, [], graph.size(), trial.tally.is_on)
  trial
}

pub fn Trial.has_reached_targets(self) -> Bool {
  claim result == holds_all(@tally.is_on, @targets)

  proof none_left(@is_target, @tally.is_on)
  @targets_left == 0
}

// Adds these starters, and follows the change until it stops. Returns every node that switched.
pub fn Trial.start(edit self, starters: [Size]) -> List<Size> {
  proved require @tally.graph.has_all(starters)

  spec graph = old @tally.graph
  spec before = old @tally

  claim every node in 0..@is_target.size {
    result.has(node) == (@tally.is_on[node] and not before.is_on[node])
  }

  claim has_no_repeats(result) and graph.has_all(result)
  claim is_subset(before.is_on, @tally.is_on) and holds_all(@tally.is_on, starters)

  // It switches every node whose threshold it has met, and none that it didn't have to.
  claim every node in 0..@is_target.size {
    if @tally.is_met(node) { @tally.is_on[node] or before.is_met(node) }
  }

  claim every set: List<Bool> {
    if is_settled(graph, set) and is_subset(before.is_on, set) and holds_all(set, starters) {
      is_subset(@tally.is_on, set)
    }
  }

  var ready = copy starters, switched = List<Size>()
  while ready.pop() is some(node) {
    invariant every each in 0..@is_target.size {
      switched.has(each) == (@tally.is_on[each] and not before.is_on[each])
    }

    invariant has_no_repeats(switched) and graph.has_all(switched)
    invariant is_subset(before.is_on, @tally.is_on)
    invariant every each in starters { is_in(@tally.is_on, each) or ready.has(each) }
    invariant every each in ready { starters.has(each) or @tally.is_met(each) }
    invariant every each in 0..@is_target.size {
      if @tally.is_met(each) { @tally.is_on[each] or before.is_met(each) or ready.has(each) }
    }

    invariant every set: List<Bool> {
      if is_settled(graph, set) and is_subset(before.is_on, set) and holds_all(set, starters) {
        is_subset(@tally.is_on, set)
      }
    }

    decreases (@nodes_left, ready.size)

    if @tally.is_on[node] { continue }
    prove every set: List<Bool> {
      if is_subset(@tally.is_on, set) {
        rule.weight_from(graph, @tally.is_on, node) <= rule.weight_from(graph, set, node)
      }
    } by {
      rule.weight_grows(graph, @tally.is_on, set, node)
    }

    @switch_on(node, edit ready)
    switched.push(node)
  }

  switched
}

// Takes one step of a cascade. The caller has to finish it or take it back.
pub fn Trial.switch_on(edit self, node: Size, edit ready: List<Size>) {
  proved require node < @tally.is_on.size, not @tally.is_on[node]
  claim @nodes_left == old @nodes_left - 1

  @tally.switch_on(node, edit ready)
  proof count_left_after(@is_target, old @tally.is_on, node, true)
  @nodes_left -= 1
  if @is_target[node] { @targets_left -= 1 }
}

// Switches these nodes off again. Take back changes in the opposite order to how they were made.
pub fn Trial.undo(edit self, switched: [Size]) {
  proved require holds_all(@tally.is_on, switched), has_no_repeats(switched)
  claim every node in 0..@is_target.size {
    @tally.is_on[node] == ((old @tally.is_on)[node] and not switched.has(node))
  }

  for at, node in switched {
    invariant every each in 0..@is_target.size {
      @tally.is_on[each] == ((old @tally.is_on)[each] and not switched[..at].has(each))
    }

    @tally.switch_off(node)
    @nodes_left += 1
    if @is_target[node] { @targets_left += 1 }
  }
}
