// Drops the members of a starting set that its targets don't need in order to be on time.

import ./due {
  Due, are_others_needed_in_time, has_none_to_spare, is_on_time, more_starters_are_on_time,
}
import ./graph { Graph }
import ./order { has_no_repeats, is_ascending }
import ./spread
import ./timetable { Timetable }

// The members that stay, and how many whole cascades were run, which is most of the cost.
pub data Pruned { kept: List<Size>, cascades: Size }

// Each member that stays was needed beside all those that were tried after it.
pub spec fn were_needed_in_turn(graph: Graph, members: [Size], kept: [Size], dues: [Due]) -> Bool {
  every at in 0..=members.size { are_others_needed_in_time(graph, kept, members[at..], dues) }
}

// Tries each member in turn, and drops it if the rest are still on time. All of `members` together
// have to be on time.
pub fn prune_on_time(graph: Graph, members: [Size], dues: [Due]) -> Pruned {
  proved require graph.has_all(members), has_no_repeats(members), dues.size == graph.thresholds.size
  proved require is_on_time(graph, members, dues)
  claim is_on_time(graph, result.kept, dues) and has_none_to_spare(graph, result.kept, [], dues)
  claim result.kept.size <= members.size and every member in result.kept { members.has(member) }
  claim has_no_repeats(result.kept) and (not is_ascending(members) or is_ascending(result.kept))
  claim were_needed_in_turn(graph, members, result.kept, dues)

  var timetable = Timetable(graph, dues, members)
  var kept = List<Size>(), at = 0, streak = 0, cascades = 0
  while at < members.size {
    invariant 0 <= streak <= at <= members.size and kept.size <= at
    invariant 0 <= cascades <= 2 * at - streak
    invariant every member in kept { members[..at].has(member) }
    invariant has_no_repeats(kept) and (not is_ascending(members) or is_ascending(kept))
    invariant is_on_time(graph, kept + members[at..], dues)
    invariant has_none_to_spare(graph, kept, members[at..], dues)
    invariant were_needed_in_turn(graph, members, kept, dues)
    invariant identical(timetable.draft.graph, graph) and timetable.dues == dues
    invariant timetable.is_schedule_of(kept + members[at..])
    decreases (members.size - at, streak)

    // If several members can go together, each would have gone in its turn. So the longer a streak
    // of drops has lasted, the more are tried at once.
    end = min(at + 1 + streak / 4, members.size)
    spec rest = kept + members[end..]
    proof spread.schedule_ignores_order(
      graph,
      kept + members[at..],
      members[at..end] + rest,
      timetable.rounds,
    )

    // Once a change has gone far, it's quicker to run the whole cascade again than to follow it.
    can_go = timetable.try_drop(members[at..end], proof_only(rest), graph.size()) else {
      cascades += 1
      timetable.try_starters(copy kept + members[end..])
    }

    if can_go {
      proof fewer_others(graph, kept, members[at..], members[end..], dues)
      streak += end - at
      at = end
    } else if end > at + 1 {
      streak /= 4
    } else {
      proof one_more_needed(graph, kept, members[at..], dues)
      proof one_more_turn(graph, members, kept, at, dues)
      kept.push(members[at])
      streak = 0
      at = end
    }
  }

  Pruned { kept, cascades }
}

// Prunes the members in the order that they're given, and sorts those that stay.
pub fn pruned_in_order(graph: Graph, members: [Size], dues: [Due]) -> Pruned {
  proved require graph.has_all(members), has_no_repeats(members), dues.size == graph.thresholds.size
  proved require is_on_time(graph, members, dues)
  claim is_on_time(graph, result.kept, dues) and has_none_to_spare(graph, result.kept, [], dues)
  claim result.kept.size <= members.size and every member in result.kept { members.has(member) }
  claim is_ascending(result.kept) and were_needed_in_turn(graph, members, result.kept, dues)

  var pruned = prune_on_time(graph, members, dues)
  spec unsorted = pruned.kept
  pruned.kept.sort()
  proof due.minimal_in_any_order(graph, unsorted, pruned.kept, dues)
  prove every at in 0..=members.size {
    are_others_needed_in_time(graph, pruned.kept, members[at..], dues)
  } by {
    due.others_stay_needed(graph, unsorted, pruned.kept, members[at..], dues)
  }

  pruned
}

// Tries all the others before any volunteer, and sorts those that stay.
pub fn prune_on_time_with_volunteers(
  graph: Graph,
  others: [Size],
  volunteers: [Size],
  dues: [Due],
) -> List<Size> {
  proved require graph.has_all(others + volunteers), has_no_repeats(others + volunteers)
  proved require dues.size == graph.thresholds.size, is_on_time(graph, others + volunteers, dues)
  claim is_on_time(graph, result, dues) and has_none_to_spare(graph, result, [], dues)
  claim are_others_needed_in_time(graph, result, volunteers, dues)
  claim is_ascending(result) and every member in result { (others + volunteers).has(member) }
  claim if volunteers.is_empty() and is_ascending(others) {
    result == prune_on_time(graph, others, dues).kept
  }

  prove (others + volunteers)[others.size..] == volunteers
  pruned_in_order(graph, others + volunteers, dues).kept
}

// A member that was needed beside many others is still needed beside fewer.
proof fn fewer_others(graph: Graph, kept: [Size], many: [Size], few: [Size], dues: [Due]) {
  require has_none_to_spare(graph, kept, many, dues), every other in few { many.has(other) }
  claim has_none_to_spare(graph, kept, few, dues)

  prove every member in kept {
    not is_on_time(graph, kept.filter(each => each != member) + few, dues)
  } by {
    spec rest = kept.filter(each => each != member)
    more_starters_are_on_time(graph, rest + few, rest + many, dues)
  }
}

// Moves the first of the untried members to those that are kept.
proof fn one_more_needed(graph: Graph, kept: [Size], untried: [Size], dues: [Due]) {
  require untried.size > 0, has_none_to_spare(graph, kept, untried, dues)
  require not is_on_time(graph, kept + untried[1..], dues)
  claim has_none_to_spare(graph, kept + [untried[0]], untried[1..], dues)
  claim kept + [untried[0]] + untried[1..] == kept + untried

  spec longer = kept + [untried[0]]
  prove every member in longer {
    not is_on_time(graph, longer.filter(each => each != member) + untried[1..], dues)
  } by {
    spec rest = longer.filter(each => each != member) + untried[1..]
    if member == untried[0] {
      more_starters_are_on_time(graph, rest, kept + untried[1..], dues)
    } else {
      // An earlier member was needed beside all the untried ones, which included this one.
      more_starters_are_on_time(graph, rest, kept.filter(each => each != member) + untried, dues)
    }
  }
}

proof fn one_more_turn(graph: Graph, members: [Size], kept: [Size], at: Size, dues: [Due]) {
  require at < members.size, were_needed_in_turn(graph, members, kept, dues)
  require has_none_to_spare(graph, kept + [members[at]], members[at + 1..], dues)
  claim were_needed_in_turn(graph, members, kept + [members[at]], dues)

  spec longer = kept + [members[at]]
  prove every first in 0..=members.size {
    are_others_needed_in_time(graph, longer, members[first..], dues)
  } by {
    if first <= at {
      due.others_stay_needed(graph, kept, longer, members[first..], dues)
    } else {
      fewer_others(graph, longer, members[at + 1..], members[first..], dues)
    }
  }
}
