// Which injects are offered to the facilitator, and what she can do with one.
part of drill

const postponement = 60

// Why an inject that's due is, or isn't, offered.
pub type Standing = offered | held_back | untrue(need: State)

pub fn Drill.is_swamped(self) -> Bool {
  claim result
    == (@is_holding or @responses.readings.count(it => it.outcome is :awaited) >= @script.capacity)

  @is_holding or @responses.awaited().size >= @script.capacity
}

pub fn Drill.is_team_idle(self) -> Bool { not @is_holding and @responses.awaited().is_empty() }

pub fn Drill.standing(self, inject: Inject) -> Standing {
  if @facts.unmet(inject.needs) is some(need) { return :untrue(need) }
  gets_through = inject.is_urgent or @brought_forward.has(inject.id)
  if @is_swamped() and not gets_through { :held_back } else { :offered }
}

// The injects to read out now, in the order that they came due. This is worked out afresh from the
// facts, so there's no list that could go stale.
pub fn Drill.offered(self) -> List<Inject> {
  // No inject is offered that contradicts the current facts.
  claim every inject in result {
    every need in inject.needs { @facts.in_trouble.has(need.fact) == need.is_trouble }
  }

  // A swamped team gets only urgent news, and the cards that were brought forward.
  claim if @is_swamped() {
    every inject in result { inject.is_urgent or @brought_forward.has(inject.id) }
  }

  // Only what's due is offered, and nothing else keeps that back.
  claim every inject in result { @tray.has(inject) }
  claim every inject in @tray {
    if @facts.allow(inject.needs)
        and (inject.is_urgent or @brought_forward.has(inject.id) or not @is_swamped()) {
      result.has(inject)
    }
  }

  @tray.filter(inject => @standing(inject) is :offered)
}

pub fn Drill.top_card(self) -> Card? { @card(try @offered().first()?.id) }

// Whether she has read, dropped or put off this card, and it hasn't returned since.
pub fn Drill.is_put_away(self, card: Card) -> Bool {
  for entry in reverse @entries {
    match entry.event {
      :read_out(it) | :dropped(it) | :postponed(it) if it == card => return true
      :returned(it) if it == card => return false
      else => {}
    }
  }

  false
}

// The facilitator is never handed two cards that say opposite things about one fact.
pub proof fn offers_agree(drill: Drill) {
  claim every one in drill.offered() {
    every other in drill.offered() {
      every need in one.needs { not other.needs.has(need.opposite()) }
    }
  }
}

// Returns false if that inject isn't on offer, as when it was withdrawn just before the click.
pub fn Drill.read_out(edit self, id: Id) -> Bool {
  claim result == any inject in (old self).offered() { inject.id == id }
  claim if not result { identical(self, old self) }

  // Its stopwatch starts now, and the others are left alone.
  claim if result {
    @responses.readings.last() is some(reading)
      and reading.card == (old self).card(id)
      and reading.at == old @now
      and @script.injects.any(it => it.id == id and it.answers == reading.answers)
      and @responses.readings == old @responses.readings + [reading]
  }

  claim @now == old @now

  // It's already dealt with just if an answer is used up, or has been taken since its cue.
  claim if result and @responses.readings.last() is some(reading) and reading.answers.size > 0 {
    (reading.outcome is :dealt_with)
      == (old @dealt_with_since_cue.has(id)
        or any it in reading.answers { not (old self).has_times_left(it) })
  }

  inject = @offered().first_where(it => it.id == id) else return false
  @take_from_tray(id)
  is_dealt_with = @dealt_with_since_cue.has(id) or inject.answers.any(it => not @has_times_left(it))
  @responses.begin(@card(id), inject.answers, is_dealt_with, @now)
  @record(:read_out(@card(id)))
  if inject.comes_back_after is some(interval) { @start_timer(id, interval) }
  @start_timers(:reading(id))
  @settle()
  true
}

// All that ends a card's being brought forward, apart from putting it away, is its turning untrue.
spec fn Drill.is_forward_or_untrue(self, id: Id) -> Bool {
  @brought_forward.has(id)
    or any it in @script.injects { it.id == id and not @facts.allow(it.needs) }
}

// Whether it's an inject that's counting down or held back. Untrue news is never offered, so that
// can't be brought forward.
pub fn Drill.can_bring_forward(self, id: Id) -> Bool {
  claim if result {
    @script.injects.any(it => it.id == id and @facts.allow(it.needs))
  }

  // Any true inject that's counting down or kept off the desk can be, if its id is its own.
  claim every inject in @script.injects {
    is_own_id = @script.injects.all(it => it.id != id or it == inject)
      and not @script.consequences.any(it => it.id == id)
    if inject.id == id and is_own_id and @facts.allow(inject.needs) {
      result == if @tray.has(inject) { not @offered().has(inject) } else { @timers.has(id) }
    }
  }

  if @script.consequences.any(it => it.id == id) { return false }
  if @tray.first_where(it => it.id == id) is some(inject) { return @standing(inject) is :held_back }
  @timers.has(id) and @script.inject(id) is some(inject) and @facts.allow(inject.needs)
}

// Offers the card at once, however busy the team is or gets.
pub fn Drill.bring_forward(edit self, id: Id) -> Bool {
  claim result == (old self).can_bring_forward(id)
  claim if result {
    @brought_forward.has(id) and @offered().any(it => it.id == id)
  } else {
    identical(self, old self)
  }

  // It changes no fact, no clue and no other countdown, and offers no other card.
  claim identical(@facts, old @facts) and identical(@responses, old @responses) and @now == old @now
  claim every other: Id {
    if other != id {
      @timers.get(other) == (old @timers).get(other)
        and @times_used(other) == (old self).times_used(other)
    }
  }

  claim every it in @script.injects {
    if it.id != id { @offered().has(it) == (old self).offered().has(it) }
  }

  // A held card keeps its place. Any other goes last, and its countdown is over.
  spec was_held = (old @tray).any(it => it.id == id)
  claim if was_held { @tray == old @tray }
  claim if result and not was_held {
    @tray.last() is some(last)
      and last.id == id
      and @tray == old @tray + [last]
      and not @timers.has(id)
  }

  // A new card counts once toward its limit, and one that was held or put off doesn't count again.
  spec is_new = not was_held and (old @timers).get(id)?.is_put_off == false
  claim if result {
    @times_used(id) == (old self).times_used(id) + if is_new { 1 } else { 0 }
  }

  if not @can_bring_forward(id) { return false }
  if not @tray.any(it => it.id == id) {
    @come_due(copy (@script.inject(id) else panic("Only an inject can be brought forward.")))
  }

  @brought_forward.add(id)
  @record(:brought_forward(@card(id)))
  true
}

// The inject comes due again in a minute, and has to face the facts as they are then.
pub fn Drill.postpone(edit self, id: Id) -> Bool {
  if not @take_from_tray(id) { return false }
  @timers[id] = Countdown { due: @now + postponement, is_put_off: true }
  @record(:postponed(@card(id)))
  true
}

pub fn Drill.drop(edit self, id: Id) -> Bool {
  claim result == (old @tray).any(it => it.id == id)

  // It doesn't come back, and still counts toward its limit.
  claim identical(@timers, old @timers) and identical(@used, old @used)

  if not @take_from_tray(id) { return false }
  @record(:dropped(@card(id)))
  true
}

// This is for a response that the script didn't foresee.
pub fn Drill.mark_answered(edit self, id: Id, nth: Int) -> Bool {
  // It's timed from the reading, as an action's answer is.
  claim result == any it in old @responses.readings {
    it.card.inject == id and it.nth == nth and it.outcome is :awaited
  }

  claim if result {
    any i, before in old @responses.readings {
      before.card.inject == id
        and before.nth == nth
        and @responses.readings[i].response_time() == @now - before.at
    }
  }

  claim changes_only(old @responses.readings, id, nth, @responses.readings)

  card = @responses.close(id, nth, :answered(@now, none)) else return false
  @record(:marked_answered(card))
  true
}

pub fn Drill.set_aside(edit self, id: Id, nth: Int) -> Bool {
  claim result == any it in old @responses.readings {
    it.card.inject == id and it.nth == nth and it.outcome is :awaited
  }

  claim changes_only(old @responses.readings, id, nth, @responses.readings)

  card = @responses.close(id, nth, :set_aside) else return false
  @record(:set_aside(card))
  true
}

// Every clue is as it was, except for that one reading of that inject.
spec fn changes_only(before: [Reading], inject: Id, nth: Int, later: [Reading]) -> Bool {
  later.size == before.size and every i, it in before {
    later[i] == it or (it.card.inject == inject and it.nth == nth)
  }
}

// The facilitator can see that a team is swamped before any count does.
pub fn Drill.hold_news(edit self, is_holding: Bool) -> Bool {
  // The pretend system takes no notice, so its story can't depend on when she presses this.
  claim if (old self).is_up_to_date() { identical(@facts, old @facts) }

  if @is_holding == is_holding { return false }
  @is_holding = is_holding
  @record(:holding(is_holding))
  @settle()
  true
}

// Every card leaves by this way, so that it's brought forward only for that once.
fn Drill.take_from_tray(edit self, id: Id) -> ignorable Bool {
  if not @tray.any(it => it.id == id) { return false }
  @tray.retain(it => it.id != id)
  @brought_forward.swap_remove(id)
  true
}

fn Drill.fill_tray(edit self) {
  proved require @is_up_to_date()

  // Just the injects whose countdowns have run out join the tray.
  claim @tray
    == old @tray
      + @script.injects.filter(it => (old @timers).get(it.id) is some(timer) and timer.due <= @now)
  claim @is_up_to_date() and every inject in @script.injects { not @is_due(inject.id) }
  claim identical(@facts, old @facts) and withdraws_only_untrue_news(old self, self)

  // Coming due counts once toward the limit, and returning from being put off doesn't.
  claim every it in @script.injects {
    is_new = (old self).is_due(it.id) and not (old @timers)[it.id].is_put_off
    @times_used(it.id) == (old self).times_used(it.id) + if is_new { 1 } else { 0 }
  }

  arrivals = @script.injects.filter(it => @is_due(it.id))
  for at, inject in arrivals {
    invariant @tray == old @tray + arrivals[..at]

    // Only the injects that are still to be moved are overdue.
    invariant every it in @script.injects { not @is_due(it.id) or arrivals[at..].has(it) }
    invariant every id: Id {
      is_new = (old self).is_due(id) and not (old @timers)[id].is_put_off and not @timers.has(id)
      @times_used(id) == (old self).times_used(id) + if is_new { 1 } else { 0 }
        and (not @timers.has(id) or @timers.get(id) == (old @timers).get(id))
    }

    @come_due(inject)
  }
}

// Ends the inject's countdown, and puts its card last in the tray.
fn Drill.come_due(edit self, inject: Inject) {
  proved require @script.injects.has(inject)
    and not @script.consequences.any(it => it.id == inject.id)

  if @timers.get(inject.id)?.is_put_off == false {
    @count_toward_limit(inject.id, :came_due(Card {
      inject: inject.id,
      number: @times_used(inject.id) + 1,
    }))
  } else {
    @timers.swap_remove(inject.id)
    @record(:returned(@card(inject.id)))
  }

  @tray.push(inject)
}

// Withdraws what's untrue and won't wait, and records the first time that each card is kept back.
fn Drill.review_tray(edit self) {
  claim every inject in @tray { inject.waits or @facts.allow(inject.needs) }
  claim withdraws_only_untrue_news(old self, self)
  claim identical(self, Drill {
    ..old self,
    tray: @tray,
    brought_forward: @brought_forward,
    entries: @entries,
  })

  claim every id in old @brought_forward { @is_forward_or_untrue(id) }

  // Nothing else leaves the tray. It goes by id, and a script with a repeated id is refused.
  claim every inject in old @tray {
    @tray.has(inject) or any it in old @tray {
      it.id == inject.id and not it.waits and not @facts.allow(it.needs)
    }
  }

  for at, inject in copy @tray {
    invariant every it in @tray {
      it.waits or @facts.allow(it.needs) or (old @tray)[at..].has(it)
    }

    invariant withdraws_only_untrue_news(old self, self)
    invariant every id in old @brought_forward { @is_forward_or_untrue(id) }

    match @standing(inject) {
      :offered => {}
      :held_back => @record_once(:held_back(@card(inject.id)))
      :untrue(need) if inject.waits => @record_once(:waiting(@card(inject.id), need))
      :untrue(need) => {
        @take_from_tray(inject.id)
        @record(:withdrawn(@card(inject.id), need))
      }
    }
  }
}

fn Drill.record_once(edit self, event: Event) {
  proved require event.spender() is none

  if @time_of(event) is none { @record(event) }
}

// Each withdrawal that has been logged since `before` names a need that's untrue in `later`.
spec fn withdraws_only_untrue_news(before: Drill, later: Drill) -> Bool {
  every i in before.entries.size..later.entries.size {
    if later.entries[i].event is :withdrawn(_, need) { not later.facts.holds(need) }
  }
}
