// The promises about deadlines that compare several calls. These laws call the real functions.

part of cascades

// The calls claim that targets are `on time`. That means just what a caller would check: `spread`
// lists the target in a round that's no later than its deadline.
pub proof fn on_time_is_what_spread_shows<Name: Key + Ordered + Copy + Owned>(
  network: Network<Name>,
  starters: [Name],
  name: Name,
  deadline: Int?,
) {
  claim if network.spread(starters) returns shown {
    network.is_on_time(starters, name, deadline)
      == any round, names in shown.rounds { names.has(name) and round <= (deadline else round) }
  }

  spec members = network.numbered(starters)
  spec last: Int = deadline else network.names.size
  if network.spread(starters) returns shown {
    prove every round, names in shown.rounds {
      if names.has(name) {
        network.is_on_time(starters, name, deadline) == (round <= (deadline else round))
      }
    } by {
      rule.outcome_is_final(network.graph, members, round)
      if round <= last {
        rule.more_starters_or_rounds(network.graph, members, members, round, last)
      } else if last >= 0 {
        rule.more_starters_or_rounds(network.graph, members, members, last, round - 1)
      }
    }

    // A node that's on time didn't fall short, so its fate gives a round in which it's listed.
    if network.is_on_time(starters, name, deadline) {
      rule.outcome_is_final(network.graph, members, last)
      prove network.names.has(name)
      spec round: Size = if shown.fates.get(name) is some(:switched(switch)) {
        switch.round
      } else {
        0
      }

      prove network.switches_in(starters, name, round)
      prove round < shown.rounds.size and shown.rounds[round].has(name)
    }
  }
}

// A check gives each target the round that `spread` lists it in, and with no deadline, the same
// shortfall. By the law above, it also agrees on who's on time.
pub proof fn check_agrees_with_spread<Name: Key + Ordered + Copy + Owned>(
  network: Network<Name>,
  starters: [Name],
  targets: [Target<Name>],
) {
  claim if network.check_plan(starters, targets) returns verdicts
      and network.spread(starters) returns shown {
    every verdict in verdicts { agrees_with(verdict, shown) }
  }

  if network.check_plan(starters, targets) returns verdicts
      and network.spread(starters) returns shown {
    prove every verdict in verdicts { agrees_with(verdict, shown) } by {
      prove network.names.has(verdict.name)
      only_one_round(network, starters, verdict)
      same_shortfall(network, starters, verdict, shown.fates[verdict.name])
    }
  }
}

pub spec fn agrees_with<Name: Key + Owned>(verdict: Verdict<Name>, shown: Outcome<Name>) -> Bool {
  has_same_round = every round: Size {
    (verdict.round == round)
      == (round < shown.rounds.size and shown.rounds[round].has(verdict.name))
  }

  has_same_round
    and if verdict.deadline is none and verdict.timing is :late(lacking) {
      shown.fates.get(verdict.name) is some(:fell_short(weight)) and lacking == weight
    }
}

// Adding starters never makes a target late.
pub proof fn more_starters_are_never_late<Name: Key + Ordered + Copy + Owned>(
  network: Network<Name>,
  few: [Name],
  many: [Name],
  name: Name,
  deadline: Int?,
) {
  require every starter in few { many.has(starter) }
  claim if network.is_on_time(few, name, deadline) { network.is_on_time(many, name, deadline) }

  more_starters_never_hurt(network, few, many, name, deadline else network.names.size)
}
