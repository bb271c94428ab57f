// All that the facilitator can do to a drill.
part of drill

pub type Move =
  | act(action: Id)
  | read_out(inject: Id)
  | postpone(inject: Id)
  | drop(inject: Id)
  | mark_answered(inject: Id)
  | set_aside(inject: Id)
  | hold_news(Bool)
  | note(Text)
  | skip(to: Seconds)

// Returns false if the move doesn't apply to the drill as it now stands.
pub fn Drill.play(edit self, move: Move) -> Bool {
  claim if not result { identical(self, old self) }

  // Only a skip moves the clock.
  claim if result {
    @now == if move is :skip(to) { to } else { old @now }
  }

  // No move changes when a clue was read, or a response time that has been taken.
  claim every i, before in old @responses.readings {
    @responses.readings[i].at == before.at
      and (before.outcome is not :answered(_, _) or @responses.readings[i] == before)
  }

  match move {
    :act(id) => @act(id)
    :read_out(id) => @read_out(id)
    :postpone(id) => @postpone(id)
    :drop(id) => @drop(id)
    :mark_answered(id) => @mark_answered(id)
    :set_aside(id) => @set_aside(id)
    :hold_news(is_holding) => @hold_news(is_holding)
    :note(text) => @note(text)
    :skip(to) => @skip(to)
  }
}

fn Drill.note(edit self, text: Str) -> Bool {
  if text.is_blank() { return false }
  @record(:noted(text.trim()))
  true
}

fn Drill.skip(edit self, to: Seconds) -> Bool {
  if to <= @now { return false }
  @record(:skipped(to))
  @skip_to(to)
  true
}
