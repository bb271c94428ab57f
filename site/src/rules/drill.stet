// A drill at one second: its facts, what's counting down, and what has happened so far.
import ./facts { Facts }
import ./log { Card, Entry, Event }
import ./responses { Reading, Responses }
import ./script { Consequence, Cue, Id, Inject, Script, State }
import ./seconds { Seconds, max_seconds }

part bringing_forward
part closing_clues
part lulls
part moves
part news
part passing_time
part tray

// One of the times that the team took an action. Its takings are numbered from 1.
pub data Taking { action: Id, number: Int, at: Seconds }

// A card that was put off returns as the same card, and doesn't count toward its limit again.
pub data Countdown { due: Int, is_put_off: Bool = false }

pub type Drill {
  pub readonly script: Script,
  pub readonly now: Seconds = 0,
  pub readonly facts: Facts,
  // The injects and consequences that have been cued, and the cards that have been put off.
  pub readonly timers: Map<Id, Countdown> = Map(),
  // How often each action has been taken, each consequence has happened and each inject has come
  // due.
  used: Map<Id, Int> = Map(),
  // The injects that are due, and haven't been read out or put aside.
  pub readonly tray: List<Inject> = [],
  // Those in the tray that she has brought forward, and that no swamping holds back.
  pub readonly brought_forward: Set<Id> = Set(),
  // The injects for which the team has taken an answer since they were last cued, other than one
  // that went to an earlier reading.
  dealt_with_since_cue: Set<Id> = Set(),
  pub readonly responses: Responses = Responses(),
  pub readonly is_holding: Bool = false,
  pub readonly entries: List<Entry> = [],
}
  // What's offered is the script's own inject, with all the facts that its author listed.
  claim every inject in @tray { @script.injects.has(inject) }

  // Nothing happens more often than its limit, going by the log.
  claim are_within_limits(@script, @used, @entries)

  // What has been cued is under its limit, so it can come due.
  claim have_times_left(@script, @used, @timers)

  // Only a card can be put off.
  claim every it in @script.consequences {
    @timers.get(it.id)?.is_put_off != true and not @tray.any(inject => inject.id == it.id)
  }

  // Being brought forward ends when the card leaves the tray, so a later one can't inherit it.
  claim every id in @brought_forward { @tray.any(it => it.id == id) }

  // Nothing but Now brings a card forward.
  claim every method except [bring_forward, play] {
    every id in @brought_forward { (old @brought_forward).has(id) }
  }

  // No clue is read in the future, or answered before it was read.
  claim every reading in @responses.readings {
    reading.at <= @now and if reading.outcome is :answered(at, _) { reading.at <= at <= @now }
  }

  // Time never runs backward, and neither the script nor anything in the log is ever changed.
  claim every method {
    identical(@script, old @script)
      and @now >= old @now
      and @entries.size >= old @entries.size
      and every i, entry in old @entries { @entries[i] == entry }
  }

  // Whatever the system is due to do has been done, before anyone is shown the facts or the news.
  claim every pub method {
    if (old self).is_up_to_date() { @is_up_to_date() }
  }

spec fn are_within_limits(script: Script, used: Map<Id, Int>, entries: [Entry]) -> Bool {
  opaque

  every id: Id {
    entries.count(it => it.event.spender() == id) == (used.get(id) else 0) <= script.limit(id)
  }
}

spec fn have_times_left(script: Script, used: Map<Id, Int>, timers: Map<Id, Countdown>) -> Bool {
  opaque

  every id, timer in timers { timer.is_put_off or (used.get(id) else 0) < script.limit(id) }
}

spec fn Drill.is_up_to_date(self) -> Bool {
  every it in @script.consequences {
    if @timers.get(it.id) is some(timer) { timer.due > @now }
  }
}

pub fn Drill.new(script: Script) -> Drill {
  claim result.is_up_to_date()
  claim identical(result.script, script)
    and result.now == 0
    and result.responses.readings.is_empty()

  var drill = Drill { script, facts: Facts(script.facts) }
  drill.start_timers(:start)
  drill.settle()
  drill
}

// Returns false if the script has no such action, or it's used up.
pub fn Drill.act(edit self, id: Id) -> Bool {
  claim result == ((old self).has_times_left(id) and old @script.actions.any(it => it.id == id))
  claim if not result { identical(self, old self) }

  // It stops the stopwatch of just the unanswered clues that name it.
  claim every i, before in old @responses.readings {
    @responses.readings[i].outcome
      == if result and before.is_unanswered() and before.answers.has(id) {
        :answered(@now, id)
      } else {
        before.outcome
      }
  }

  action = @script.actions.first_where(it => it.id == id) else return false
  if not @has_times_left(id) { return false }
  answered = @responses.answered_by(id)
  @count_toward_limit(id, :acted(id, answered))
  @note_dealt_with(id, answered)
  @responses.answer_by_action(id, @now)
  @change_facts(action.sets)
  @start_timers(:action(id))
  @settle()
  true
}

fn Drill.note_dealt_with(edit self, action: Id, answered: [Card]) {
  claim every id: Id {
    @dealt_with_since_cue.has(id)
      == (old @dealt_with_since_cue.has(id)
        or (@script.injects.any(it => it.id == id and it.answers.has(action))
          and not answered.any(it => it.inject == id)))
  }

  for inject in @script.injects {
    if inject.answers.has(action) and not answered.any(it => it.inject == inject.id) {
      @dealt_with_since_cue.add(inject.id)
    }
  }
}

pub fn Drill.takings(self, action: Id) -> List<Taking> {
  var takings = List<Taking>()
  for entry in @entries {
    if entry.event is :acted(id, _) and id == action {
      takings.push(Taking { action, number: takings.size + 1, at: entry.at })
    }
  }

  takings
}

pub fn Drill.times_used(self, id: Id) -> Int { @used.get(id) else 0 }

pub fn Drill.has_times_left(self, id: Id) -> Bool { @times_used(id) < @script.limit(id) }

// The inject's latest card, which is the only one that can be in the tray or put off.
pub fn Drill.card(self, inject: Id) -> Card { Card { inject, number: @times_used(inject) } }

// Ends the item's countdown, if it has one, and logs that it has happened once more.
fn Drill.count_toward_limit(edit self, id: Id, event: Event) {
  proved require event.spender() == id and @has_times_left(id)

  @timers.swap_remove(id)
  @used[id] = @times_used(id) + 1
  @entries.push(Entry { at: @now, event })
}

// When this first happened, if it has.
pub fn Drill.time_of(self, event: Event) -> Seconds? {
  @entries.first_where(it => it.event == event)?.at
}

fn Drill.change_facts(edit self, states: [State]) {
  claim follows_from(old @facts, states, @facts)
  claim every i in old @entries.size..@entries.size { @entries[i].event is :changed(_) }
  claim every id: Id {
    @has_times_left(id) or @timers.has(id) == (old @timers).has(id)
  }

  for state in states {
    if @facts.holds(state) { continue }
    @facts.set(state)
    @record(:changed(state))
    @start_timers(:change(state))
  }
}

// Each of these states holds afterward, unless the list also has its opposite, and no other fact
// has changed.
spec fn follows_from(before: Facts, states: [State], later: Facts) -> Bool {
  every state: State {
    if not states.has(state.opposite()) and (states.has(state) or before.holds(state)) {
      later.holds(state)
    }
  }
}

fn Drill.start_timers(edit self, cue: Cue) {
  // A cue doesn't restart a countdown, repeat what's used up or deal a card that's still in the
  // tray.
  claim every id, timer in old @timers { @timers.get(id) == timer }
  claim every id, timer in @timers {
    if not (old @timers).has(id) {
      @has_times_left(id) and not @tray.any(it => it.id == id) and any it in @script.timings() {
        it.0 == id and it.1.cue == cue and timer == Countdown { due: @now + it.1.delay }
      }
    }
  }

  // All else that it cues is counting down.
  claim every (id, timing) in @script.timings() {
    if timing.cue == cue and @has_times_left(id) and not @tray.any(it => it.id == id) {
      @timers.has(id)
    }
  }

  for (id, timing) in @script.timings() {
    if timing.cue == cue { @start_timer(id, timing.delay) }
  }
}

fn Drill.start_timer(edit self, id: Id, delay: Seconds) {
  if @timers.has(id) or @tray.any(it => it.id == id) or not @has_times_left(id) { return }
  @timers[id] = Countdown { due: @now + delay }
  @dealt_with_since_cue.swap_remove(id)
}

fn Drill.record(edit self, event: Event) {
  proved require event.spender() is none

  @entries.push(Entry { at: @now, event })
}
