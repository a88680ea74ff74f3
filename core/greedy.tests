import random

import ./graph { Link }
import ./spread { switch_rounds }

test "a distance is along the shortest path that has some weight" {
  graph = Graph(
    [1, 1, 1, 1, 1],
    [
      Link { from: 1, to: 0, weight: 1 },
      Link { from: 2, to: 1, weight: 1 },
      Link { from: 3, to: 2, weight: 1 },
      Link { from: 3, to: 0, weight: 1 },
      Link { from: 4, to: 0, weight: 0 },
    ],
  )

  expect distances_to(graph, [0, 0, 0, 0, 0]) == [0.0, 1.0, 2.0, 1.0, none]
}

// Pruning would hide a search that stopped too soon or too late, and only leave a larger proposal.
test "the search stops at the first pick that reaches the targets" (seed: u64) {
  var rng = random.new(seed)
  size = rng.between(1, 30)
  links = List.filled_by(3 * size, _ => Link {
    from: rng.below(size),
    to: rng.below(size),
    weight: rng.below(4),
  })

  graph = Graph(List.filled_by(size, _ => rng.between(1, 5)), links)
  targets: List<Size> = List.filled_by(rng.between(1, size), _ => rng.below(size))
  picks = pick_starters(graph, List.filled_by(size, node => node), targets)
  for count in 0..=picks.size {
    rounds = switch_rounds(graph, picks[..count])
    expect targets.all(target => rounds[target] is not none) == (count == picks.size)
  }
}

// Sixteen chains of ten nodes, and only enough lookahead to follow one of them to its end.
test "of the cascades that were cut short, the most promising is followed further" {
  links = List
    .filled_by(160, node => node)
    .filter(node => node % 10 != 0)
    .map(node => Link { from: node - 1, to: node, weight: 1 })

  graph = Graph(List.filled(160, 1), links)
  heads: List<Size> = List.filled_by(16, chain => 10 * chain)
  for best in 0..16 {
    worths = List.filled_by(160, node => if node / 10 == best { 1.0 } else { 0.5 })
    var search = Search { trial: Trial(graph, []), worths, total_lookahead: 64 }
    var queue = search.rate_all(heads)
    expect queue.pop(is_better) is some(first)
      and first.node == heads[best]
      and not first.is_cut_short
  }
}
