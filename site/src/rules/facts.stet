// How the pretend system stands at one moment.
import ./script { Fact, Id, State, fine, trouble }

pub type Facts { pub readonly in_trouble: Set<Id> }

pub fn Facts.new(facts: [Fact]) -> Facts {
  claim every id: Id {
    result.in_trouble.has(id) == any it in facts { it.id == id and it.starts_in_trouble }
  }

  Facts { in_trouble: Set.of(facts.filter(it => it.starts_in_trouble).map(it => it.id)) }
}

pub fn Facts.holds(self, state: State) -> Bool { @in_trouble.has(state.fact) == state.is_trouble }

// Returns the first of these needs that's untrue.
pub fn Facts.unmet(self, needs: [State]) -> State? {
  claim (result is none) == every need in needs { @holds(need) }

  needs.first_where(need => not @holds(need))
}

pub fn Facts.allow(self, needs: [State]) -> Bool { @unmet(needs) is none }

pub fn Facts.set(edit self, state: State) {
  claim @holds(state)
  claim every other: State {
    if other.fact != state.fact { @holds(other) == (old self).holds(other) }
  }

  if state.is_trouble { @in_trouble.add(state.fact) } else { @in_trouble.swap_remove(state.fact) }
}

test "needs are met only if every one of them holds" {
  var facts = Facts([
    Fact { id: 1, name: "Payments", fine: "Up", trouble: "Down", starts_in_trouble: true },
    Fact { id: 2, name: "Queue", fine: "Short", trouble: "Long" },
  ])
  expect facts.allow([]) and facts.allow([trouble(1), fine(2)])
  expect facts.unmet([trouble(1), trouble(2)]) == trouble(2)
  facts.set(fine(1))
  expect facts.unmet([trouble(1), fine(2)]) == trouble(1)
}
