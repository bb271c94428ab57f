// All that the facilitator can do to a drill.
part of drill

pub type Repeat = Int where it >= 2

// Moves are saved. Those for an inject's first reading were there before it could have a second.
pub type Move =
  | act(action: Id)
  | read_out(inject: Id)
  | postpone(inject: Id)
  | drop(inject: Id)
  | mark_answered(inject: Id)
  | set_aside(inject: Id)
  | hold_news(Bool)
  | note(Text)
  | skip(to: Seconds)
  | mark_repeat_answered(inject: Id, nth: Repeat)
  | set_repeat_aside(inject: Id, nth: Repeat)
  | bring_forward(inject: Id)

pub fn marking_answered(reading: Reading) -> Move {
  inject = reading.card.inject
  if reading.nth > 1 { :mark_repeat_answered(inject, reading.nth) } else { :mark_answered(inject) }
}

pub fn setting_aside(reading: Reading) -> Move {
  inject = reading.card.inject
  if reading.nth > 1 { :set_repeat_aside(inject, reading.nth) } else { :set_aside(inject) }
}

// Returns false if the move doesn't apply to the drill as it now stands.
pub fn Drill.play(edit self, move: Move) -> Bool {
  claim if not result { identical(self, old self) }

  // A card on offer can always be read, an action taken until it's used up, and the clock sent
  // forward.
  claim match move {
    :read_out(id) => result == any it in (old self).offered() { it.id == id }
    :act(id) =>
      result == ((old self).has_times_left(id) and old @script.actions.any(it => it.id == id))
    :skip(to) => result == (to > old @now)
    :bring_forward(id) => result == (old self).can_bring_forward(id)
    else => true
  }

  // Now offers its card, and no other move brings one forward.
  claim if result and move is :bring_forward(id) { @offered().any(it => it.id == id) }
  claim every id in @brought_forward {
    (old @brought_forward).has(id) or move == :bring_forward(id)
  }

  // It stays so until she puts it away or it's untrue. run_due says that of each second of a skip.
  claim every id in old @brought_forward {
    @is_forward_or_untrue(id) or match move {
      :read_out(it) | :postpone(it) | :drop(it) => it == id
      :skip(_) => true
      else => false
    }
  }

  // Now is for that once.
  claim if result and move is :read_out(id) | :postpone(id) | :drop(id) {
    not @brought_forward.has(id)
  }

  // Only a skip moves the clock.
  claim if result {
    @now == if move is :skip(to) { to } else { old @now }
  }

  // No move changes when a clue was read, or a response time that has been taken.
  claim every i, before in old @responses.readings {
    @responses.readings[i].at == before.at
      and (before.outcome is not :answered(_, _) or @responses.readings[i] == before)
  }

  // Only a reading adds a clue, and only an action or a mark answers one, each at this second.
  claim @responses.readings.size
    == old @responses.readings.size + if result and move is :read_out(_) { 1 } else { 0 }
  claim every i, reading in @responses.readings {
    if (old @responses.readings).get(i) is some(before) {
      reading.card == before.card
        and reading.nth == before.nth
        and if reading.outcome is :answered(at, by) and before.outcome is not :answered(_, _) {
          at == @now and move == answering_move(reading, by)
        }
    } else {
      move == :read_out(reading.card.inject)
        and reading.at == @now
        and reading.outcome is not :answered(_, _)
    }
  }

  match move {
    :act(id) => @act(id)
    :read_out(id) => @read_out(id)
    :postpone(id) => @postpone(id)
    :drop(id) => @drop(id)
    :bring_forward(id) => @bring_forward(id)
    :mark_answered(id) => @mark_answered(id, 1)
    :mark_repeat_answered(id, nth) => @mark_answered(id, nth)
    :set_aside(id) => @set_aside(id, 1)
    :set_repeat_aside(id, nth) => @set_aside(id, nth)
    :hold_news(is_holding) => @hold_news(is_holding)
    :note(text) => @note(text)
    :skip(to) => @skip(to)
  }
}

pub spec fn answering_move(reading: Reading, action: Id?) -> Move {
  if action is some(id) { :act(id) } else { marking_answered(reading) }
}

fn Drill.note(edit self, text: Str) -> Bool {
  if text.is_blank() { return false }
  @record(:noted(text.trim()))
  true
}

// What a skip has to come to: a line in the log, and then every second. Only claims use this.
pub fn Drill.sit_through(edit self, to: Seconds) -> Bool {
  if to <= @now { return false }
  @record(:skipped(to))
  @wait_until(to)
  true
}

fn Drill.skip(edit self, to: Seconds) -> Bool {
  claim same as Drill.sit_through

  if to <= @now { return false }
  @record(:skipped(to))
  @skip_to(to)
  true
}
