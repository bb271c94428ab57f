// A slow, plain drill, written from README.md, for the tests to hold the real one against. It
// shares only types with that, and has to stay so, or one slip would change both.
import ./drill { Move }
import ./script { Cue, Id, Inject, Script, State }

pub data Heard {
  inject: Id,
  number: Int,
  at: Int,
  is_open: Bool,
  can_be_answered: Bool,
  took: Int? = none,
}

pub data Turn { at: Int, consequence: Id, has_happened: Bool }

pub type Past = cued(inject: Id) | took(action: Id, answered: List<Id>)

pub data PlainDrill {
  script: Script,
  now: Int = 0,
  in_trouble: List<Id>,
  countdowns: Map<Id, Int> = Map(),
  // An id is here once for each time that it has used.
  spent: List<Id> = [],
  pile: List<Inject> = [],
  put_off: List<Id> = [],
  // The inject and number of each card that's had its Now, and hasn't been put off since.
  hurried: List<(Id, Int)> = [],
  // Each card's inject, its number, and when it first came due.
  dealt: List<(Id, Int, Int)> = [],
  heard: List<Heard> = [],
  turns: List<Turn> = [],
  history: List<Past> = [],
  is_holding: Bool = false,
  // The latest second in which a consequence happened, or news came due and was true.
  stirred_at: Int = 0,
}

pub fn PlainDrill.new(script: Script) -> PlainDrill {
  in_trouble = script.facts.filter(it => it.starts_in_trouble).map(it => it.id)
  var plain = PlainDrill { script, in_trouble }
  plain.cue(:start)
  plain.run_round()
  plain
}

pub fn PlainDrill.offered(self) -> List<Id> {
  is_swamped = @is_holding or @heard.count(it => it.is_open) >= @script.capacity
  @pile
    .filter(it => @are_true(it.needs))
    .filter(it => it.is_urgent or not is_swamped or @hurried.has((it.id, @times(it.id))))
    .map(it => it.id)
}

pub fn PlainDrill.wait_until(edit self, end: Int) {
  while @now < end {
    @now += 1
    for _, edit left in @countdowns { left = max(0, left - 1) }
    @run_round()
  }
}

pub fn PlainDrill.end_of_lull(self) -> Int? {
  if not @offered().is_empty() { return none }

  var future = copy self
  while not future.countdowns.is_empty() {
    future.wait_until(future.now + 1)
    if future.stirred_at == future.now { return future.now }
  }

  none
}

pub fn PlainDrill.play(edit self, move: Move) -> Bool {
  match move {
    :act(id) => {
      action = @script.actions.first_where(it => it.id == id) else return false
      if @is_used_up(id) { return false }
      @spent.push(id)
      var answered = List<Id>()
      for edit heard in @heard {
        is_named = @script.injects.any(it => it.id == heard.inject and it.answers.has(id))
        if is_named and heard.can_be_answered {
          heard.answer(@now)
          answered.push(heard.inject)
        }
      }

      @history.push(:took(id, answered))
      @make_true(action.sets)
      @cue(:action(id))
      @run_round()
    }
    :read_out(id) => {
      if not @offered().has(id) { return false }
      inject = copy (@pile.first_where(it => it.id == id) else panic("It's on offer."))
      answers = inject.answers
      is_open = answers.size > 0 and not answers.any(it => @has_dealt_with(it, id))
      @heard.push(Heard {
        inject: id,
        number: @times(id),
        at: @now,
        is_open,
        can_be_answered: is_open,
      })

      @pile.retain(it => it.id != id)
      if inject.comes_back_after is some(delay) { @cue_inject(inject, delay) }
      @cue(:reading(id))
      @run_round()
    }
    :postpone(id) | :drop(id) => {
      if not @pile.any(it => it.id == id) { return false }
      @pile.retain(it => it.id != id)
      if move is :postpone(_) {
        @countdowns[id] = 60
        @put_off.push(id)
        @hurried.retain(it => it.0 != id)
      }
    }
    :bring_forward(id) => {
      inject = copy (@script.injects.first_where(it => it.id == id) else return false)
      is_held = @pile.has(inject) and not @offered().has(id)
      if not @are_true(inject.needs) or not (is_held or @countdowns.has(id)) { return false }
      if not is_held {
        @countdowns[id] = 0
        @run_round()
      }

      @hurried.push((id, @times(id)))
    }
    :mark_answered(id) => return @close(id, 1, true)
    :mark_repeat_answered(id, nth) => return @close(id, nth, true)
    :set_aside(id) => return @close(id, 1, false)
    :set_repeat_aside(id, nth) => return @close(id, nth, false)
    :hold_news(is_holding) => {
      if is_holding == @is_holding { return false }
      @is_holding = is_holding
      @run_round()
    }
    :note(text) => if text.is_blank() { return false }
    :skip(to) => {
      if to <= @now { return false }
      @wait_until(to)
    }
  }

  true
}

fn PlainDrill.close(edit self, inject: Id, nth: Int, is_answered: Bool) -> Bool {
  var seen = 0
  for edit heard in @heard {
    if heard.inject != inject { continue }
    seen += 1
    if seen == nth and heard.is_open {
      heard.is_open = false
      if is_answered { heard.answer(@now) }
      return true
    }
  }

  false
}

fn Heard.answer(edit self, now: Int) {
  self = Heard { ..self, is_open: false, can_be_answered: false, took: now - @at }
}

fn PlainDrill.are_true(self, needs: [State]) -> Bool {
  needs.all(it => @in_trouble.has(it.fact) == it.is_trouble)
}

fn PlainDrill.make_true(edit self, states: [State]) {
  for state in states {
    if @are_true([state]) { continue }
    @in_trouble.retain(it => it != state.fact)
    if state.is_trouble { @in_trouble.push(state.fact) }
    @cue(:change(state))
  }
}

fn PlainDrill.cue(edit self, cue: Cue) {
  for inject in copy @script.injects {
    if inject.timing.cue == cue { @cue_inject(inject, inject.timing.delay) }
  }

  for consequence in copy @script.consequences {
    if consequence.timing.cue == cue and @times(consequence.id) < consequence.times_at_most {
      _ = @countdowns.get_or_insert(consequence.id, consequence.timing.delay)
    }
  }
}

fn PlainDrill.cue_inject(edit self, inject: Inject, delay: Int) {
  is_under_way = @countdowns.has(inject.id) or @pile.has(inject)
  if is_under_way or @times(inject.id) == inject.times_at_most { return }
  @countdowns[inject.id] = delay
  @history.push(:cued(inject.id))
}

fn PlainDrill.times(self, id: Id) -> Int { @spent.count(it => it == id) }

fn PlainDrill.is_used_up(self, action: Id) -> Bool {
  @script.actions.any(it => it.id == action and it.times_at_most == @times(action))
}

fn PlainDrill.has_dealt_with(self, action: Id, inject: Id) -> Bool {
  cued_at = @history.find_last_where(it => it == :cued(inject)) else panic("It came due uncued.")
  @is_used_up(action)
    or @history[cued_at..].any(
      it => it is :took(id, answered) and id == action and not answered.has(inject)
    )
}

fn PlainDrill.has_run_out(edit self, id: Id) -> Bool {
  @countdowns.get(id) == 0 and @countdowns.swap_remove(id) is not none
}

// Returns false if no consequence is due.
fn PlainDrill.run_turn(edit self) -> Bool {
  for consequence in copy @script.consequences {
    if not @has_run_out(consequence.id) { continue }
    has_happened = @are_true(consequence.needs)
    @turns.push(Turn { at: @now, consequence: consequence.id, has_happened })
    if has_happened {
      @spent.push(consequence.id)
      @stirred_at = @now
      @make_true(consequence.sets)
    }

    return true
  }

  false
}

fn PlainDrill.run_round(edit self) {
  while @run_turn() {}

  for inject in copy @script.injects {
    if not @has_run_out(inject.id) { continue }
    if not @put_off.has(inject.id) {
      @spent.push(inject.id)
      @dealt.push((inject.id, @times(inject.id), @now))
    }

    @put_off.retain(it => it != inject.id)
    @pile.push(inject)
    if @are_true(inject.needs) { @stirred_at = @now }
  }

  @pile = @pile.filter(it => it.waits or @are_true(it.needs))
}
