// How the items of a script refer to each other.
import ./script { Id, Script, State, Timing }

type Kind = fact | action | inject | consequence

// Any item of a script, with the kind and id of each thing that it refers to.
type Item { id: Id, kind: Kind, title: Text, links: List<(Kind, Id)> = [] }

fn state_links(states: [State]) -> List<(Kind, Id)> { states.map(it => (Kind.fact, it.fact)) }

fn cue_links(timing: Timing) -> List<(Kind, Id)> {
  match timing.cue {
    :start => []
    :action(id) => [(:action, id)]
    :reading(id) => [(:inject, id)]
    :change(state) => [(:fact, state.fact)]
  }
}

fn items(script: Script) -> List<Item> {
  var all = script.facts.map(it => Item { id: it.id, kind: :fact, title: it.name })
  for action in script.actions {
    all.push(Item {
      id: action.id,
      kind: :action,
      title: action.title,
      links: state_links(action.sets),
    })
  }

  for inject in script.injects {
    answers = inject.answers.map(it => (Kind.action, it))
    links = cue_links(inject.timing) + state_links(inject.needs) + answers
    all.push(Item { id: inject.id, kind: :inject, title: inject.title, links })
  }

  for consequence in script.consequences {
    links = cue_links(consequence.timing) + state_links(consequence.needs + consequence.sets)
    all.push(Item { id: consequence.id, kind: :consequence, title: consequence.title, links })
  }

  all
}

// Says what stops a script from being used, if anything does.
pub fn flaw(script: Script) -> Text? {
  all = items(script)
  var kinds = Map<Id, Kind>()
  for item in all {
    if kinds.has(item.id) { return "“{item.title}” has the same id as something else." }
    kinds[item.id] = item.kind
  }

  broken = try all.first_where(item => item.links.any(((kind, id)) => kinds.get(id) != kind))
  "“{broken.title}” refers to something that isn't in the script."
}

// The titles of the other items that refer to this one.
pub fn users(script: Script, id: Id) -> List<Text> {
  items(script)
    .filter(item => item.id != id and item.links.any(it => it.1 == id))
    .map(it => it.title)
}

pub fn unused_id(script: Script) -> Id {
  used = Set.of(items(script).map(it => it.id))
  var id: Id = 1
  while used.has(id) { id += 1 }
  id
}
