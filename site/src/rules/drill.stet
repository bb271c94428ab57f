// A drill at one second: its facts, what's counting down, and what has happened so far.
import ./facts { Facts }
import ./log { Entry, Event }
import ./responses { Responses }
import ./script { Consequence, Cue, Id, Inject, Script, State }
import ./seconds { Seconds, max_seconds }

part moves
part news
part passing_time

pub type Drill {
  pub readonly script: Script,
  pub readonly now: Seconds = 0,
  pub readonly facts: Facts,
  // When each inject or consequence that has been cued will be due.
  pub readonly timers: Map<Id, Int> = Map(),
  // The actions that were taken, the consequences that happened and the injects that came due.
  pub readonly done: Set<Id> = Set(),
  // The injects that are due, and haven't been read out or put aside.
  pub readonly tray: List<Inject> = [],
  pub readonly responses: Responses = Responses(),
  pub readonly is_holding: Bool = false,
  pub readonly entries: List<Entry> = [],
}

pub fn Drill.new(script: Script) -> Drill {
  var drill = Drill { script, facts: Facts(script.facts) }
  drill.start_timers(:start)
  drill.settle()
  drill
}

// Returns false if the script has no such action, or the team has taken it already.
pub fn Drill.act(edit self, id: Id) -> Bool {
  claim result == (not old @done.has(id) and old @script.actions.any(it => it.id == id))
  claim if not result { identical(self, old self) }

  action = @script.actions.first_where(it => it.id == id) else return false
  if @done.has(id) { return false }
  @done.add(id)
  @record(:acted(id))
  @responses.answer_by_action(id, @now)
  @change_facts(action.sets)
  @start_timers(:action(id))
  @settle()
  true
}

// When this first happened, if it has.
pub fn Drill.time_of(self, event: Event) -> Seconds? {
  @entries.first_where(it => it.event == event)?.at
}

fn Drill.change_facts(edit self, states: [State]) {
  for state in states {
    if @facts.holds(state) { continue }
    @facts.set(state)
    @record(:changed(state))
    @start_timers(:change(state))
  }
}

// A cue that comes again doesn't restart a countdown, or repeat what has already happened.
fn Drill.start_timers(edit self, cue: Cue) {
  for (id, timing) in @script.timings() {
    if timing.cue == cue and not @done.has(id) and not @timers.has(id) {
      @timers[id] = @now + timing.delay
    }
  }
}

fn Drill.record(edit self, event: Event) { @entries.push(Entry { at: @now, event }) }
