// Answered and Set aside, which close a clue without an action.
part of drill

// This is for a response that the script didn't foresee.
pub fn Drill.mark_answered(edit self, id: Id, nth: Int) -> Bool {
  // It's timed from the reading, as an action's answer is.
  claim result == any it in old @responses.readings {
    it.card.inject == id and it.nth == nth and it.outcome is :awaited
  }

  claim if result {
    any i, before in old @responses.readings {
      before.card.inject == id
        and before.nth == nth
        and @responses.readings[i].response_time() == @now - before.at
    }
  }

  claim changes_only(old @responses.readings, id, nth, @responses.readings)

  card = @responses.close(id, nth, :answered(@now, none)) else return false
  @record(:marked_answered(card))
  true
}

pub fn Drill.set_aside(edit self, id: Id, nth: Int) -> Bool {
  claim result == any it in old @responses.readings {
    it.card.inject == id and it.nth == nth and it.outcome is :awaited
  }

  claim changes_only(old @responses.readings, id, nth, @responses.readings)

  card = @responses.close(id, nth, :set_aside) else return false
  @record(:set_aside(card))
  true
}

// Every clue is as it was, except for that one reading of that inject.
spec fn changes_only(before: [Reading], inject: Id, nth: Int, later: [Reading]) -> Bool {
  later.size == before.size and every i, it in before {
    later[i] == it or (it.card.inject == inject and it.nth == nth)
  }
}
