// Nodes that are waiting to be looked at, each in some round.
pub type Agenda { visits: Heap<Visit> }
  claim is_heap(@visits.items(), is_sooner)

pub data Visit { node: Size, round: Size }

fn is_sooner(a: Visit, b: Visit) -> Bool { a.round < b.round }

// Whether the node will be visited in this round or an earlier one.
pub spec fn Agenda.visits_by(self, node: Int, round: Int) -> Bool {
  opaque

  any visit in @visits.items() { visit.node == node and visit.round <= round }
}

pub fn Agenda.new() -> Agenda {
  claim every node: Size {
    every round: Size { not result.visits_by(node, round) }
  }

  Agenda { visits: Heap() }
}

pub fn Agenda.add(edit self, visit: Visit) {
  claim every node: Size {
    every round: Size {
      @visits_by(node, round)
        == ((old self).visits_by(node, round) or (visit.node == node and visit.round <= round))
    }
  }

  @visits.push(visit, is_sooner)
}

// Takes one of the visits whose round is the earliest.
pub fn Agenda.pop(edit self) -> Visit? {
  claim if result is some(visit) { (old self).visits_by(visit.node, visit.round) }

  claim every node: Size {
    every round: Size {
      if (old self).visits_by(node, round) {
        result is some(visit)
          and visit.round <= round
          and (visit.node == node or @visits_by(node, round))
      } else {
        not @visits_by(node, round)
      }
    }
  }

  @visits.pop(is_sooner)
}
