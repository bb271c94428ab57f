// Which injects are offered to the facilitator, and what she can do with one.
part of drill

const postponement = 60

// Why an inject that's due is, or isn't, offered.
pub type Standing = offered | held_back | untrue(need: State)

pub fn Drill.is_swamped(self) -> Bool {
  claim result
    == (@is_holding or @responses.readings.count(it => it.outcome is :awaited) >= @script.capacity)

  @is_holding or @responses.awaited().size >= @script.capacity
}

pub fn Drill.is_team_idle(self) -> Bool { not @is_holding and @responses.awaited().is_empty() }

pub fn Drill.standing(self, inject: Inject) -> Standing {
  if @facts.unmet(inject.needs) is some(need) { return :untrue(need) }
  gets_through = inject.is_urgent or @brought_forward.has(inject.id)
  if @is_swamped() and not gets_through { :held_back } else { :offered }
}

// The injects to read out now, in the order that they came due. This is worked out afresh from the
// facts, so there's no list that could go stale.
pub fn Drill.offered(self) -> List<Inject> {
  // No inject is offered that contradicts the current facts.
  claim every inject in result {
    every need in inject.needs { @facts.in_trouble.has(need.fact) == need.is_trouble }
  }

  // A swamped team gets only urgent news, and the cards that were brought forward.
  claim if @is_swamped() {
    every inject in result { inject.is_urgent or @brought_forward.has(inject.id) }
  }

  // Only what's due is offered, and nothing else keeps that back.
  claim every inject in result { @tray.has(inject) }
  claim every inject in @tray {
    if @facts.allow(inject.needs)
        and (inject.is_urgent or @brought_forward.has(inject.id) or not @is_swamped()) {
      result.has(inject)
    }
  }

  @tray.filter(inject => @standing(inject) is :offered)
}

pub fn Drill.top_card(self) -> Card? { @card(try @offered().first()?.id) }

// Whether she has read, dropped or put off this card, and it hasn't returned since.
pub fn Drill.is_put_away(self, card: Card) -> Bool {
  for entry in reverse @entries {
    match entry.event {
      :read_out(it) | :dropped(it) | :postponed(it) if it == card => return true
      :returned(it) if it == card => return false
      else => {}
    }
  }

  false
}

// The facilitator is never handed two cards that say opposite things about one fact.
pub proof fn offers_agree(drill: Drill) {
  claim every one in drill.offered() {
    every other in drill.offered() {
      every need in one.needs { not other.needs.has(need.opposite()) }
    }
  }
}

// Returns false if that inject isn't on offer, as when it was withdrawn just before the click.
pub fn Drill.read_out(edit self, id: Id) -> Bool {
  claim result == any inject in (old self).offered() { inject.id == id }
  claim if not result { identical(self, old self) }

  // Its stopwatch starts now, and the others are left alone.
  claim if result {
    @responses.readings.last() is some(reading)
      and reading.card == (old self).card(id)
      and reading.at == old @now
      and @script.injects.any(it => it.id == id and it.answers == reading.answers)
      and @responses.readings == old @responses.readings + [reading]
  }

  claim @now == old @now

  // It's already dealt with just if an answer is used up, or has been taken since its cue.
  claim if result and @responses.readings.last() is some(reading) and reading.answers.size > 0 {
    (reading.outcome is :dealt_with)
      == (old @dealt_with_since_cue.has(id)
        or any it in reading.answers { not (old self).has_times_left(it) })
  }

  inject = @offered().first_where(it => it.id == id) else return false
  @take_from_tray(id)
  is_dealt_with = @dealt_with_since_cue.has(id) or inject.answers.any(it => not @has_times_left(it))
  @responses.begin(@card(id), inject.answers, is_dealt_with, @now)
  @record(:read_out(@card(id)))
  if inject.comes_back_after is some(interval) { @start_timer(id, interval) }
  @start_timers(:reading(id))
  @settle()
  true
}

// The inject comes due again in a minute, and has to face the facts as they are then.
pub fn Drill.postpone(edit self, id: Id) -> Bool {
  if not @take_from_tray(id) { return false }
  @timers[id] = Countdown { due: @now + postponement, is_put_off: true }
  @record(:postponed(@card(id)))
  true
}

pub fn Drill.drop(edit self, id: Id) -> Bool {
  claim result == (old @tray).any(it => it.id == id)

  // It doesn't come back, and still counts toward its limit.
  claim identical(@timers, old @timers) and identical(@used, old @used)

  if not @take_from_tray(id) { return false }
  @record(:dropped(@card(id)))
  true
}

// The facilitator can see that a team is swamped before any count does.
pub fn Drill.hold_news(edit self, is_holding: Bool) -> Bool {
  // The pretend system takes no notice, so its story can't depend on when she presses this.
  claim if (old self).is_up_to_date() { identical(@facts, old @facts) }

  if @is_holding == is_holding { return false }
  @is_holding = is_holding
  @record(:holding(is_holding))
  @settle()
  true
}
