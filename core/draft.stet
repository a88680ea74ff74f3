// Mends a schedule after some of its starters are dropped, looking only at the nodes that the
// change gets to. It visits them in order of round, so the rounds before the one that it's at are
// right.

import ./agenda { Agenda, Visit }
import ./due { Due, is_on_time }
import ./fit { fits, fits_before, is_in_range, weight_before }
import ./graph { Graph }
import ./rule { weight_from }
import ./spread { comes_before, is_before, is_schedule, switched_before, weight_along }

pub type Draft {
  pub readonly graph: read Graph,
  pub readonly rounds: List<Size?>,
  // Each node whose round has changed since the last reset, perhaps more than once.
  pub readonly moved: List<Size>,
}
  claim @rounds.size == @graph.thresholds.size and @graph.has_all(@moved)
  claim every method { identical(@graph, old @graph) }

// Only a finished draft is a schedule, and it may still have late targets.
pub type Mending = finished | missed_deadline | gave_up

// Whether only the nodes that are listed as moved differ from the original.
pub spec fn Draft.is_draft_of(self, original: [Size?]) -> Bool {
  original.size == @rounds.size
    and every node in 0..original.size { @rounds[node] == original[node] or @moved.has(node) }
}

// Wherever the node's round doesn't fit, it will be visited in time.
spec fn Draft.is_in_hand(self, starters: [Size], agenda: Agenda, node: Size) -> Bool {
  every round: Size {
    if node < @rounds.size and round <= @rounds.size {
      fits(@graph, starters, @rounds, node, round) or agenda.visits_by(node, round)
    }
  }
}

// Each visit is to a node, and none in round 0 is to a starter.
spec fn has_valid_visits(graph: Graph, starters: [Size], agenda: Agenda) -> Bool {
  every node: Size {
    every round: Size {
      if agenda.visits_by(node, round) {
        node < graph.thresholds.size and (round > 0 or not starters.has(node))
      }
    }
  }
}

pub fn Draft.new(graph: Graph, take rounds: List<Size?>) -> Draft {
  require rounds.size == graph.size()

  Draft { graph, rounds, moved: [] }
}

pub fn Draft.reset(edit self, original: [Size?]) {
  proved require @is_draft_of(original)
  claim @rounds == original and @moved.is_empty()

  while @moved.pop() is some(node) {
    invariant @is_draft_of(original)

    @rounds[node] = original[node]
  }
}

// Turns the schedule of `dropped` and `rest` together into that of `rest`. It gives up if the nodes
// that it visits and their links come to more than `max_work`.
pub fn Draft.drop_starters(
  edit self,
  dropped: [Size],
  rest: ProofOnly<List<Size>>,
  dues: [Due],
  max_work: Size,
) -> Mending {
  proved require @graph.has_all(dropped), dues.size == @rounds.size
  proved require every node in dropped { not rest.has(node) }
  proved require is_schedule(@graph, dropped + rest, @rounds)
  claim @is_draft_of(old @rounds)
  claim if result is :finished { is_schedule(@graph, rest, @rounds) }
  claim if result is :missed_deadline { not is_on_time(@graph, rest, dues) }

  var agenda = Agenda(), work_left: Int = max_work
  for at, node in dropped {
    invariant every each in dropped[..at] { agenda.visits_by(each, 0) }

    agenda.add(Visit { node, round: 0 })
  }

  proof fit.schedule_fits(@graph, dropped + rest, @rounds)
  while work_left > 0 {
    invariant has_valid_visits(@graph, rest, agenda)
    invariant every each: Size { @is_in_hand(rest, agenda, each) }

    work_left -= 1
    Visit { node, round } = agenda.pop() else {
      proof fit.fit_is_schedule(@graph, rest, @rounds)
      return :finished
    }

    // No visit is left for an earlier round, so those rounds are right.
    prove fits_before(@graph, rest, @rounds, min(round, @rounds.size))
    if is_before(@rounds[node], round) or round > @graph.size() { continue }
    work_left -= @graph.incoming[node].size + @graph.outgoing[node].size
    if work_left < 0 { return :gave_up }
    chance = next_chance(@graph, @rounds, node, round)
    if (chance == round) != (@rounds[node] == round) {
      @flip(node, round, rest, edit agenda)
    } else if chance != round {
      if dues[node] is :by_round(last) and last <= round {
        proof fit.deadline_is_missed(@graph, rest, @rounds, dues, node, round)
        return :missed_deadline
      }

      // Come back when it has a chance, when it's listed to switch or when it's due.
      next = min(chance, min(@rounds[node] else chance, dues[node].deadline() else chance))
      agenda.add(Visit { node, round: next })
    }
  }

  :gave_up
}

// Takes a node out of this round, or brings it forward to this round, and plans the visits that
// this calls for.
fn Draft.flip(
  edit self,
  node: Size,
  round: Size,
  starters: ProofOnly<List<Size>>,
  edit agenda: Agenda,
) {
  proved require node < @rounds.size, round <= @rounds.size, not comes_before(@rounds[node], round)
  proved require has_valid_visits(@graph, starters, agenda), round > 0 or not starters.has(node)
  proved require fits_before(@graph, starters, @rounds, round)
  proved require every each: Size { each == node or @is_in_hand(starters, agenda, each) }
  claim @rounds == (old @rounds).with_item_at(node, @rounds[node])
    and (@rounds[node] else 0) <= round
  claim @moved == old @moved + [node]
  claim has_valid_visits(@graph, starters, agenda)
  claim every each: Size { @is_in_hand(starters, agenda, each) }

  is_delayed = @rounds[node] == round
  @rounds[node] = if is_delayed { none } else { round }
  @moved.push(node)
  agenda.add(Visit { node, round })
  for at, link in @graph.outgoing[node] {
    invariant every each: Size {
      every later: Size {
        if (old agenda).visits_by(each, later) or (each == node and round <= later) {
          agenda.visits_by(each, later)
        }
      }
    }

    invariant every done in @graph.outgoing[node][..at] {
      every later: Size {
        if round_to_revisit(@rounds[done.to], round, is_delayed) is some(next) and next <= later {
          agenda.visits_by(done.to, later)
        }
      }
    }

    next = round_to_revisit(@rounds[link.to], round, is_delayed) else continue
    agenda.add(Visit { node: link.to, round: next })
  }

  prove every each: Size {
    every later: Size {
      if each < @rounds.size and later <= @rounds.size {
        fits(@graph, starters, @rounds, each, later) or agenda.visits_by(each, later)
      }
    }
  } by {
    fit.one_node_moves(@graph, old @rounds, @rounds, node, each, later)
    fit.one_node_moves(@graph, @rounds, old @rounds, node, each, later)
  }
}

// When to look again at a node that's listed for one round, now that a neighbor has left another
// round or joined it. A delay may hold it back, and an earlier neighbor may bring it forward.
fn round_to_revisit(listed: Size?, round: Size, is_delayed: Bool) -> Size? {
  require round < Size.largest()

  if is_delayed {
    if is_before(listed, round + 1) { none } else { listed }
  } else {
    if is_before(listed, round + 2) { none } else { round + 1 }
  }
}

// Returns this round if a node that isn't a starter has enough weight for it. Otherwise it returns
// the next round in which it has more weight, or one that's past the end of any cascade.
fn next_chance(graph: Graph, rounds: [Size?], node: Size, round: Size) -> Size {
  require rounds.size == graph.size(), node < graph.size(), round <= graph.size()
  claim result >= round
  claim (result == round)
    == (round > 0 and weight_before(graph, rounds, node, round) >= graph.thresholds[node])
  claim every later: Size {
    if round < later < result {
      weight_before(graph, rounds, node, later) < graph.thresholds[node]
    }
  }

  if round == 0 { return 1 }
  var received: i128 = 0, next_help = graph.size()
  for at, link in graph.incoming[node] {
    invariant received == weight_along(graph.incoming[node][..at], switched_before(rounds, round))
    invariant 0 <= received <= at * Int.max_value() and round <= next_help <= graph.size()
    invariant every done in graph.incoming[node][..at] {
      is_before(rounds[done.from], next_help) == is_before(rounds[done.from], round)
    }

    given = rounds[link.from] else continue
    if given < round { received += link.weight } else { next_help = min(next_help, given) }
  }

  prove received == weight_from(graph, switched_before(rounds, round), node)
  prove every later: Size {
    if round < later <= next_help { weight_before(graph, rounds, node, later) == received }
  } by {
    prove every link in graph.links {
      link.to != node or is_before(rounds[link.from], later) == is_before(rounds[link.from], round)
    }

    prove weight_from(graph, switched_before(rounds, later), node)
      == weight_from(graph, switched_before(rounds, round), node)
  }

  if received >= graph.thresholds[node] { round } else { next_help + 1 }
}
