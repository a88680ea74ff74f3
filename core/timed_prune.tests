import ./graph { Link }

// Prunes every node of a chain of 2,000, and returns how many whole cascades that took.
fn cascades_on_chain(is_backward: Bool, due: Due) -> Size {
  links = List.filled_by(1999, at => {
    if is_backward {
      Link { from: at + 1, to: at, weight: 1 }
    } else {
      Link { from: at, to: at + 1, weight: 1 }
    }
  })

  graph = Graph(List.filled(2000, 1), links)
  prune_on_time(graph, List.filled_by(2000, node => node), List.filled(2000, due)).cascades
}

test "a change that stays near its starter takes no whole cascade" {
  expect cascades_on_chain(each(false, true), :by_round(5)) == 0
}

// Going backward, each drop delays every node that was dropped before it.
test "a long streak of drops takes few cascades, however distant the deadline" {
  expect cascades_on_chain(true, :some_day) < 50
  expect cascades_on_chain(true, :by_round(Int.max_value())) == cascades_on_chain(true, :some_day)
}
