import ./draft { Draft }
import ./due { Due, is_on_time, late_nodes, read_dues }
import ./graph { Graph }
import ./spread { is_schedule, switch_rounds }

// The schedule of a starting set that's on time. It only takes a change that keeps it on time.
pub type Timetable {
  pub readonly dues: [Due],
  pub readonly rounds: List<Size?>,
  // A copy of the rounds, on which changes are tried.
  pub readonly draft: Draft,
}
  claim @draft.rounds == @rounds and @dues.size == @rounds.size
  claim every node, due in @dues { due.allows(@rounds[node]) }
  claim every method {
    identical(@draft.graph, old @draft.graph) and @dues == old @dues
  }

pub spec fn Timetable.is_schedule_of(self, starters: [Size]) -> Bool {
  is_schedule(@draft.graph, starters, @rounds)
}

pub fn Timetable.new(graph: Graph, dues: [Due], starters: [Size]) -> Timetable {
  proved require graph.has_all(starters),
    dues.size == graph.thresholds.size,
    is_on_time(graph, starters, dues)
  claim identical(result.draft.graph, graph) and result.dues == dues
  claim result.is_schedule_of(starters)

  rounds = switch_rounds(graph, starters)
  proof read_dues(graph, starters, rounds, dues)
  Timetable { dues, rounds, draft: Draft(graph, rounds) }
}

// Drops these starters if the rest are on time, and says whether they are. It returns none if that
// would take more than `max_work` to find out.
pub fn Timetable.try_drop(
  edit self,
  dropped: [Size],
  rest: ProofOnly<List<Size>>,
  max_work: Size,
) -> Bool? {
  proved require @draft.graph.has_all(dropped), @is_schedule_of(dropped + rest)
  proved require every node in dropped { not rest.has(node) }
  claim result is none or result == is_on_time(@draft.graph, rest, @dues)
  claim if result == true { @is_schedule_of(rest) } else { @rounds == old @rounds }

  mending = @draft.drop_starters(dropped, rest, @dues, max_work)
  can_go: Bool? = match mending {
    :finished => {
      proof read_dues(@draft.graph, rest, @draft.rounds, @dues)
      @draft.moved.all(node => @dues[node].allows(@draft.rounds[node]))
    }
    :missed_deadline => false
    :gave_up => none
  }

  if can_go == true {
    for at, node in @draft.moved {
      invariant @rounds.size == @dues.size and every each in 0..@rounds.size {
        @rounds[each] == @draft.rounds[each] or @draft.moved[at..].has(each)
      }

      @rounds[node] = @draft.rounds[node]
    }

    prove @rounds == @draft.rounds
  }

  @draft.reset(@rounds)
  can_go
}

// Changes to these starters if they're on time, and says whether they are. It runs a whole cascade.
pub fn Timetable.try_starters(edit self, starters: [Size]) -> Bool {
  proved require @draft.graph.has_all(starters)
  claim result == is_on_time(@draft.graph, starters, @dues)
  claim if result { @is_schedule_of(starters) } else { @rounds == old @rounds }

  rounds = switch_rounds(@draft.graph, starters)
  proof read_dues(@draft.graph, starters, rounds, @dues)
  if not late_nodes(@dues, rounds).is_empty() { return false }
  @rounds = rounds
  @draft = Draft(@draft.graph, rounds)
  true
}
