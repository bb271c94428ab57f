// A slow, plain drill, written from README.md, for the tests to hold the real one against. It
// shares only types with that, and has to stay so, or one slip would change both.
import ./drill { Move }
import ./script { Cue, Id, Inject, Script, State }

pub data Heard { inject: Id, at: Int, is_open: Bool, can_be_answered: Bool, took: Int? = none }

pub data Turn { at: Int, consequence: Id, has_happened: Bool }

pub type Past = cued(inject: Id) | took(action: Id)

pub data PlainDrill {
  script: Script,
  now: Int = 0,
  in_trouble: List<Id>,
  countdowns: Map<Id, Int> = Map(),
  // An id is here once for each time that it has used.
  spent: List<Id> = [],
  pile: List<Inject> = [],
  first_due: Map<Id, Int> = Map(),
  heard: List<Heard> = [],
  turns: List<Turn> = [],
  history: List<Past> = [],
  is_holding: Bool = false,
  // The latest second in which a consequence happened, or news came due and was true.
  stirred_at: Int = 0,
}

pub fn PlainDrill.new(script: Script) -> PlainDrill {
  in_trouble = script.facts.filter(it => it.starts_in_trouble).map(it => it.id)
  var plain = PlainDrill { script, in_trouble }
  plain.cue(:start)
  plain.run_round()
  plain
}

pub fn PlainDrill.offered(self) -> List<Id> {
  is_swamped = @is_holding or @heard.count(it => it.is_open) >= @script.capacity
  @pile.filter(it => @are_true(it.needs) and (it.is_urgent or not is_swamped)).map(it => it.id)
}

pub fn PlainDrill.wait_until(edit self, end: Int) {
  while @now < end {
    @now += 1
    for _, edit left in @countdowns { left = max(0, left - 1) }
    @run_round()
  }
}

pub fn PlainDrill.end_of_lull(self) -> Int? {
  if not @offered().is_empty() { return none }

  var future = copy self
  while not future.countdowns.is_empty() {
    future.wait_until(future.now + 1)
    if future.stirred_at == future.now { return future.now }
  }

  none
}

pub fn PlainDrill.play(edit self, move: Move) -> Bool {
  match move {
    :act(id) => {
      action = @script.actions.first_where(it => it.id == id) else return false
      if @is_used_up(id) { return false }
      @spent.push(id)
      @history.push(:took(id))
      for edit heard in @heard {
        is_named = @script.injects.any(it => it.id == heard.inject and it.answers.has(id))
        if is_named and heard.can_be_answered { heard.answer(@now) }
      }

      @make_true(action.sets)
      @cue(:action(id))
      @run_round()
    }
    :read_out(id) => {
      if not @offered().has(id) { return false }
      answers = @pile.filter(it => it.id == id).flat_map(it => it.answers)
      is_open = answers.size > 0 and not answers.any(it => @has_dealt_with(it, id))
      @heard.push(Heard { inject: id, at: @now, is_open, can_be_answered: is_open })
      @pile.retain(it => it.id != id)
      @cue(:reading(id))
      @run_round()
    }
    :postpone(id) | :drop(id) => {
      if not @pile.any(it => it.id == id) { return false }
      @pile.retain(it => it.id != id)
      if move is :postpone(_) { @countdowns[id] = 60 }
    }
    :mark_answered(id) | :set_aside(id) => {
      position = @heard.find_where(it => it.inject == id and it.is_open) else return false
      @heard[position].is_open = false
      if move is :mark_answered(_) { @heard[position].answer(@now) }
    }
    :hold_news(is_holding) => {
      if is_holding == @is_holding { return false }
      @is_holding = is_holding
      @run_round()
    }
    :note(text) => if text.is_blank() { return false }
    :skip(to) => {
      if to <= @now { return false }
      @wait_until(to)
    }
  }

  true
}

fn Heard.answer(edit self, now: Int) {
  self = Heard { ..self, is_open: false, can_be_answered: false, took: now - @at }
}

fn PlainDrill.are_true(self, needs: [State]) -> Bool {
  needs.all(it => @in_trouble.has(it.fact) == it.is_trouble)
}

fn PlainDrill.make_true(edit self, states: [State]) {
  for state in states {
    if @are_true([state]) { continue }
    @in_trouble.retain(it => it != state.fact)
    if state.is_trouble { @in_trouble.push(state.fact) }
    @cue(:change(state))
  }
}

fn PlainDrill.cue(edit self, cue: Cue) {
  for inject in copy @script.injects {
    if inject.timing.cue == cue and not @spent.has(inject.id) and not @countdowns.has(inject.id) {
      @countdowns[inject.id] = inject.timing.delay
      @history.push(:cued(inject.id))
    }
  }

  for consequence in copy @script.consequences {
    if consequence.timing.cue == cue and @times(consequence.id) < consequence.times_at_most {
      _ = @countdowns.get_or_insert(consequence.id, consequence.timing.delay)
    }
  }
}

fn PlainDrill.times(self, id: Id) -> Int { @spent.count(it => it == id) }

fn PlainDrill.is_used_up(self, action: Id) -> Bool {
  @script.actions.any(it => it.id == action and it.times_at_most == @times(action))
}

fn PlainDrill.has_dealt_with(self, action: Id, inject: Id) -> Bool {
  cued_at = @history.find_last_where(it => it == :cued(inject)) else panic("It came due uncued.")
  @is_used_up(action) or @history[cued_at..].has(:took(action))
}

fn PlainDrill.has_run_out(edit self, id: Id) -> Bool {
  @countdowns.get(id) == 0 and @countdowns.swap_remove(id) is not none
}

// Returns false if no consequence is due.
fn PlainDrill.run_turn(edit self) -> Bool {
  for consequence in copy @script.consequences {
    if not @has_run_out(consequence.id) { continue }
    has_happened = @are_true(consequence.needs)
    @turns.push(Turn { at: @now, consequence: consequence.id, has_happened })
    if has_happened {
      @spent.push(consequence.id)
      @stirred_at = @now
      @make_true(consequence.sets)
    }

    return true
  }

  false
}

fn PlainDrill.run_round(edit self) {
  while @run_turn() {}

  for inject in copy @script.injects {
    if not @has_run_out(inject.id) { continue }
    @spent.push(inject.id)
    @pile.push(inject)
    _ = @first_due.get_or_insert(inject.id, @now)
    if @are_true(inject.needs) { @stirred_at = @now }
  }

  @pile = @pile.filter(it => it.waits or @are_true(it.needs))
}
