import ./graph { Graph }
import ./tally { Tally }

// A cascade that has run its course, to which starters can be added and then taken back. Both cost
// only as much as the part of the network that changes, which is what makes a search affordable.
pub type Trial {
  pub readonly tally: Tally,
  is_target: List<Bool>,
  // The number of targets that haven't switched.
  targets_left: Int,
}

// The cascade that happens with no starters.
pub fn Trial.new(graph: Graph, targets: [Size]) -> Trial {
  var is_target = List.filled(graph.size(), false)
  for target in targets { is_target[target] = true }

  var trial = Trial { tally: Tally(graph), is_target, targets_left: is_target.count(each => each) }
  _ = trial.start(graph.eager_nodes())
  trial
}

pub fn Trial.has_reached_targets(self) -> Bool { @targets_left == 0 }

// Adds these starters, and follows the change until it stops. Returns every node that switched.
pub fn Trial.start(edit self, starters: [Size]) -> List<Size> {
  var ready = copy starters, switched = List<Size>()
  while ready.pop() is some(node) {
    if @tally.is_on[node] { continue }
    @switch_on(node, edit ready)
    switched.push(node)
  }

  switched
}

// Takes one step of a cascade. The caller has to finish it or take it back.
pub fn Trial.switch_on(edit self, node: Size, edit ready: List<Size>) {
  @tally.switch_on(node, edit ready)
  if @is_target[node] { @targets_left -= 1 }
}

// Takes back the latest `start` that hasn't been taken back yet, given what it returned.
pub fn Trial.undo(edit self, switched: [Size]) {
  for node in switched {
    @tally.switch_off(node)
    if @is_target[node] { @targets_left += 1 }
  }
}
