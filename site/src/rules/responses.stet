// When each clue was read out, and how long the team then took. Nothing here is told when a clue
// was due, so no response can be timed from that.
import ./log { Card }
import ./script { Id }
import ./seconds { Seconds }

pub type Outcome =
  | not_needed  // The clue asks nothing of the team.
  | dealt_with  // They had already dealt with it when they heard it.
  | awaited
  | set_aside  // It no longer weighs on the team, though they may yet answer it.
  // There's no action if the facilitator marked it as answered herself.
  | answered(at: Seconds, action: Id?)

pub data Reading {
  key card: Card,
  // Which reading of its inject this is, from 1. Unlike a card's number, it counts only the cards
  // that were read. Saved moves go by it, and use this name, since an untick can change a card's
  // number by taking away an earlier one that was never read.
  nth: Int,
  at: Seconds,
  answers: List<Id>,
  outcome: Outcome,
}

pub fn Reading.is_awaited(self, inject: Id, nth: Int) -> Bool {
  @card.inject == inject and @nth == nth and @outcome is :awaited
}

pub fn Reading.is_unanswered(self) -> Bool { @outcome is :awaited | :set_aside }

pub fn Reading.response_time(self) -> Int? {
  :answered(answered_at, _) = @outcome else return none
  answered_at - @at
}

pub type Responses { pub readonly readings: List<Reading> = [] }
  // No two readings of an inject can be taken for each other.
  claim every i, reading in @readings {
    reading.nth == @readings[..i].count(it => it.card.inject == reading.card.inject) + 1
  }

pub fn Responses.new() -> Responses { Responses {} }

pub fn Responses.awaited(self) -> List<Reading> { @readings.filter(it => it.outcome is :awaited) }

// The clues that this action would answer now.
pub fn Responses.answered_by(self, action: Id) -> List<Card> {
  @readings.filter(it => it.is_unanswered() and it.answers.has(action)).map(it => it.card)
}

pub fn Responses.begin(edit self, card: Card, answers: [Id], is_dealt_with: Bool, now: Seconds) {
  // The team is waited on just when there's an answer to give, and they haven't given one.
  claim @readings.last() is some(reading)
    and reading.answers == answers
    and (reading.outcome is :awaited) == (answers.size > 0 and not is_dealt_with)

  outcome: Outcome = if answers.is_empty() {
    :not_needed
  } else if is_dealt_with {
    :dealt_with
  } else {
    :awaited
  }

  nth = @readings.count(it => it.card.inject == card.inject) + 1
  @readings.push(Reading { card, nth, at: now, answers, outcome })
}

pub fn Responses.answer_by_action(edit self, action: Id, now: Seconds) {
  // It answers just the unanswered clues that name it, and changes no other time.
  claim @readings.size == old @readings.size
  claim every i, before in old @readings {
    if before.is_unanswered() and before.answers.has(action) {
      @readings[i] == Reading { ..before, outcome: :answered(now, action) }
    } else {
      @readings[i] == before
    }
  }

  for edit reading in @readings {
    if reading.is_unanswered() and reading.answers.has(action) {
      reading.outcome = :answered(now, action)
    }
  }
}

// Returns the clue's card, or none unless it's awaiting an answer.
pub fn Responses.close(edit self, inject: Id, nth: Int, outcome: Outcome) -> Card? {
  claim @readings.size == old @readings.size
  claim every i, before in old @readings {
    @readings[i].at == before.at and (before.outcome is :awaited or @readings[i] == before)
  }

  position = try @readings.find_where(it => it.is_awaited(inject, nth))
  @readings[position].outcome = outcome
  @readings[position].card
}
