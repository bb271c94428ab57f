// How the items of a script refer to each other.
import ./items { Item, Kind }
import ./script { Id, Script }

// The kind and id of each thing that an item refers to.
fn links(item: Item) -> List<(Kind, Id)> {
  var found = (item.needs() + item.sets()).map(it => (Kind.fact, it.fact))
  if item is :inject(inject) { found += inject.answers.map(it => (Kind.action, it)) }
  match item.timing()?.cue else :start {
    :start => {}
    :action(id) => found.push((:action, id))
    :reading(id) => found.push((:inject, id))
    :change(state) => found.push((:fact, state.fact))
  }

  found
}

// Says what stops a script from being used, if anything does.
pub fn flaw(script: Script) -> Text? {
  all = items.all(script)
  var kinds = Map<Id, Kind>()
  for item in all {
    if kinds.has(item.id()) { return "“{item.title()}” has the same id as something else." }
    kinds[item.id()] = item.kind()
  }

  broken = try all.first_where(item => links(item).any(((kind, id)) => kinds.get(id) != kind))
  "“{broken.title()}” refers to something that isn't in the script."
}

// The titles of the other items that refer to this one.
pub fn users(script: Script, id: Id) -> List<Text> {
  others = items.all(script).filter(item => item.id() != id)
  others.filter(item => links(item).any(it => it.1 == id)).map(item => item.title())
}

pub fn unused_id(script: Script) -> Id {
  used = Set.of(items.all(script).map(it => it.id()))
  var id: Id = 1
  while used.has(id) { id += 1 }
  id
}
