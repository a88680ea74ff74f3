import random

import ./graph { Link }

// Pruning soon gives up on mending a small network's schedule, so this mends with no such limit
// too.
test "dropping starters gives the schedule of a fresh cascade, or changes nothing" (seed: u64) {
  var rng = random.new(seed)
  size = rng.between(1, 40)
  links = List.filled_by(3 * size, _ => Link {
    from: rng.below(size),
    to: rng.below(size),
    weight: rng.below(4),
  })

  graph = Graph(List.filled_by(size, _ => rng.below(5)), links)
  dues = List.filled_by(size, _ => match rng.below(3) {
    0 => Due.not_a_target
    1 => Due.some_day
    else => Due.by_round(rng.below(8))
  })

  max_work: Size = each(30, Size.largest())
  var starters: List<Size> = List.filled_by(size, node => node)
  var timetable = Timetable(graph, dues, starters)
  for _ in 0..size {
    dropped = starters.filter(_ => rng.below(starters.size + 1) < 2)
    rest = starters.filter(node => not dropped.has(node))
    can_go = timetable.try_drop(dropped, proof_only(rest), max_work)
    expect can_go == late_nodes(dues, switch_rounds(graph, rest)).is_empty()
      or (can_go is none and max_work == 30)
    if can_go == true { starters = rest }
    expect timetable.rounds == switch_rounds(graph, starters)
  }
}
