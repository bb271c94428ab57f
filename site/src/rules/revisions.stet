// Changes to a script's items.
import ./items { Item, Kind }
import ./references
import ./script { Action, Consequence, Fact, Id, Inject, Script, State, at }

// The titles of the items that still refer to the one that was to be removed.
pub data InUse { users: List<Text> }

// It gets its id when it's added.
pub fn blank(kind: Kind) -> Item {
  match kind {
    :inject => :inject(Inject { id: 0, title: "", timing: at(60) })
    :fact => :fact(Fact { id: 0, name: "", fine: "", trouble: "" })
    :action => :action(Action { id: 0, title: "" })
    :consequence => :consequence(Consequence { id: 0, title: "", timing: at(60) })
  }
}

pub fn add(edit script: Script, item: Item) {
  id = references.unused_id(script)
  match item {
    :inject(inject) => script.injects.push(Inject { ..inject, id })
    :fact(fact) => script.facts.push(Fact { ..fact, id })
    :action(action) => script.actions.push(Action { ..action, id })
    :consequence(consequence) => script.consequences.push(Consequence { ..consequence, id })
  }
}

// Another tab may have changed or deleted the original meanwhile, and given its id to something
// else. Then this adds the edited item beside whatever is there, and returns false.
pub fn update(edit script: Script, original: Item, edited: Item) -> Bool {
  if edited == original { return true }

  var all = items.all(script)
  position = all.find(original) else {
    add(edit script, edited)
    return false
  }

  all[position] = edited
  items.set_all(edit script, all)
  true
}

// A fact can't be in both of its states, so the one that was chosen last wins.
pub fn one_for_each_fact(states: [State]) -> List<State> {
  Map.of(states, it => (it.fact, it)).values()
}

// An item that's in use is kept. If a fact took its conditions with it, news that depended on it
// would be offered whether or not it was true.
pub fn remove(edit script: Script, id: Id) {
  claim if fails { identical(script, old script) }

  users = references.users(script, id)
  if not users.is_empty() { fail InUse { users } }

  others = items.all(script).filter(it => it.id() != id)
  items.set_all(edit script, others)
}
