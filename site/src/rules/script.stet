// What the facilitator prepares before a drill.
import json { Json }
import ./seconds { Seconds, max_seconds }

// Facts, actions, injects and consequences share one series of ids.
pub type Id = Int where 0 <= it <= 1_000_000_000

// Something about the pretend system that's either fine or in trouble, with words for each.
pub data Fact { key id: Id, name: Text, fine: Text, trouble: Text, starts_in_trouble: Bool = false }

pub fn Fact.words(self, is_trouble: Bool) -> Str {
  if is_trouble { @trouble } else { @fine }
}

// One of a fact's two states, such as "card payments are failing".
pub data State { fact: Id, is_trouble: Bool }

pub fn State.opposite(self) -> State { State { ..self, is_trouble: not @is_trouble } }

// What starts the countdown to an inject or a consequence.
pub type Cue = start | action(Id) | reading(Id) | change(State)

pub data Timing { cue: Cue = :start, delay: Seconds = 0 }

// How often an action, an inject or a consequence may happen in one drill.
pub type Times = Int where 1 <= it <= 9, "must be from 1 to 9"

pub type Interval = Int where 1 <= it <= max_seconds, "must be from 1 second to a day"

pub table Channel | label: Str {
  alert           | "Alert"
  customer        | "Customer"
  colleague       | "Colleague"
  social          | "Social media"
  vendor          | "Vendor"
  finding         | "Finding"
}

// A piece of news to read out.
pub data Inject {
  key id: Id,
  title: Text,
  channel: Channel = :alert,
  source: Text = "",
  words: Text = "",
  // Only the facilitator sees this.
  hint: Text = "",
  timing: Timing = Timing {},
  // The news is true only while all of these hold.
  needs: List<State> = [],
  // News that's due but untrue is withdrawn, unless it waits to come true.
  waits: Bool = false,
  // Urgent news is offered even to a team that's swamped.
  is_urgent: Bool = false,
  // The actions that count as a response. With none, the news needs no response.
  answers: List<Id> = [],
  times_at_most: Times = 1,
  // Reading it out cues it again with this delay, if it has times left.
  comes_back_after: Interval? = none,
}

pub table Purpose | label: Str {
  investigate     | "Investigate"
  fix             | "Fix"
  communicate     | "Communicate"
}

// Something that the team may decide to do.
pub data Action {
  key id: Id,
  title: Text,
  purpose: Purpose = :fix,
  sets: List<State> = [],
  times_at_most: Times = 1,
}

// Something that the pretend system does by itself, if its needs hold when its time comes.
pub data Consequence {
  key id: Id,
  title: Text,
  timing: Timing = Timing {},
  needs: List<State> = [],
  sets: List<State> = [],
  times_at_most: Times = 1,
}

// How many unanswered clues it takes to swamp the team.
pub type Capacity = Int where 1 <= it <= 9, "must be from 1 to 9"

pub data Script {
  title: Text,
  briefing: Text = "",
  capacity: Capacity = 3,
  facts: List<Fact> = [],
  actions: List<Action> = [],
  injects: List<Inject> = [],
  // Those that are due in the same second happen in this order.
  consequences: List<Consequence> = [],
}

pub Script is Json { is_saved = true }

pub fn fine(fact: Id) -> State { State { fact, is_trouble: false } }

pub fn trouble(fact: Id) -> State { State { fact, is_trouble: true } }

pub fn at(delay: Seconds) -> Timing { Timing { delay } }

pub fn after(cue: Cue, delay: Seconds) -> Timing { Timing { cue, delay } }

pub fn Script.inject(self, id: Id) -> read Inject? { @injects.first_where(it => it.id == id) }

// How often the item with this id may happen.
pub fn Script.limit(self, id: Id) -> Times {
  spec limits = @actions.filter(it => it.id == id).map(it => it.times_at_most)
    + @injects.filter(it => it.id == id).map(it => it.times_at_most)
    + @consequences.filter(it => it.id == id).map(it => it.times_at_most)
  claim limits.is_empty() or limits.has(result)

  if @actions.first_where(it => it.id == id) is some(action) { return action.times_at_most }
  if @inject(id) is some(inject) { return inject.times_at_most }
  @consequences.first_where(it => it.id == id)?.times_at_most else 1
}

// The id and timing of everything that's counted down to.
pub fn Script.timings(self) -> List<(Id, Timing)> {
  claim result.size == @consequences.size + @injects.size
  claim every i, it in @consequences { result[i] == (it.id, it.timing) }
  claim every i, it in @injects { result[@consequences.size + i] == (it.id, it.timing) }

  @consequences.map(it => (it.id, it.timing)) + @injects.map(it => (it.id, it.timing))
}

pub fn Script.states(self) -> List<State> { @facts.flat_map(it => [trouble(it.id), fine(it.id)]) }

pub fn Script.cues(self) -> List<Cue> {
  var cues: List<Cue> = [:start]
  cues += @actions.map(it => Cue.action(it.id))
  cues += @states().map(it => Cue.change(it))
  cues + @injects.map(it => Cue.reading(it.id))
}
