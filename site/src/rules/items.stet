// Treats a script's injects, facts, actions and consequences alike, for checking and editing.
import ./script { Action, Consequence, Fact, Id, Inject, Script, State, Timing }

pub type Kind = inject | fact | action | consequence

pub type Item = inject(Inject) | fact(Fact) | action(Action) | consequence(Consequence)

pub fn all(script: Script) -> List<Item> {
  script.facts.map(it => Item.fact(it))
    + script.actions.map(it => Item.action(it))
    + script.injects.map(it => Item.inject(it))
    + script.consequences.map(it => Item.consequence(it))
}

// Gives the script these items in place of its own.
pub fn set_all(edit script: Script, items: [Item]) {
  script = Script { ..script, facts: [], actions: [], injects: [], consequences: [] }
  for item in items {
    match item {
      :inject(inject) => script.injects.push(inject)
      :fact(fact) => script.facts.push(fact)
      :action(action) => script.actions.push(action)
      :consequence(consequence) => script.consequences.push(consequence)
    }
  }
}

pub fn Item.kind(self) -> Kind {
  match self {
    :inject(_) => :inject
    :fact(_) => :fact
    :action(_) => :action
    :consequence(_) => :consequence
  }
}

pub fn Item.id(self) -> Id {
  match self {
    :inject(inject) => inject.id
    :fact(fact) => fact.id
    :action(action) => action.id
    :consequence(consequence) => consequence.id
  }
}

pub fn Item.title(self) -> Text {
  match self {
    :inject(inject) => inject.title
    :fact(fact) => fact.name
    :action(action) => action.title
    :consequence(consequence) => consequence.title
  }
}

pub fn Item.timing(self) -> Timing? {
  match self {
    :inject(inject) => inject.timing
    :consequence(consequence) => consequence.timing
    else => none
  }
}

pub fn Item.needs(self) -> List<State> {
  match self {
    :inject(inject) => inject.needs
    :consequence(consequence) => consequence.needs
    else => []
  }
}

pub fn Item.sets(self) -> List<State> {
  match self {
    :action(action) => action.sets
    :consequence(consequence) => consequence.sets
    else => []
  }
}

test "a script is the same once it has been taken apart and put together" (script: Script) {
  var rebuilt = copy script
  set_all(edit rebuilt, all(script))
  expect rebuilt == script
}
