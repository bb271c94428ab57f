// Finds the injects, consequences and comebacks that no drill could ever reach. It ignores the
// order and times of things, so an item that it passes may still never come up.
import ./items { Item }
import ./script { Cue, Id, Inject, Script, State }
import ./wording { cue_text, state_text }

// The states and cues that some drill might come to.
type Reach { states: List<State>, cues: List<Cue> }

// Says why, for the id of each item that can't be reached.
pub fn dead_ends(script: Script) -> Map<Id, Text> {
  states = script.facts.map(it => State { fact: it.id, is_trouble: it.starts_in_trouble })
  var reach = Reach { states, cues: [:start] }, unreached = items.all(script)
  while unreached.find_where(item => reach.obstacle(script, item) is none) is some(position) {
    reach.include(unreached.remove(position))
  }

  var reasons = Map<Id, Text>()
  for item in unreached {
    if reach.obstacle(script, item) is some(reason) { reasons[item.id()] = reason }
  }

  reasons
}

pub fn comeback_warning(inject: Inject) -> Text? {
  if inject.comes_back_after is none or inject.times_at_most > 1 { return none }
  "This can't come back while Times at most is 1."
}

fn Reach.obstacle(self, script: Script, item: Item) -> Text? {
  if item.timing() is some(timing) and not @cues.has(timing.cue) {
    return "Nothing leads to {cue_text(script, timing.cue)}."
  }

  need = try item.needs().first_where(it => not @states.has(it))
  "Nothing makes “{state_text(script, need)}”."
}

fn Reach.include(edit self, item: Item) {
  @states += item.sets()
  @cues += item.sets().map(it => Cue.change(it))
  if item is :action(action) { @cues.push(:action(action.id)) }
  if item is :inject(inject) { @cues.push(:reading(inject.id)) }
}
