// How cards get into the tray and out of it. `settle` fills and reviews it.
part of drill

fn Drill.fill_tray(edit self) {
  proved require @is_up_to_date()

  // Just the injects whose countdowns have run out join the tray.
  claim @tray
    == old @tray
      + @script.injects.filter(it => (old @timers).get(it.id) is some(timer) and timer.due <= @now)
  claim @is_up_to_date() and every inject in @script.injects { not @is_due(inject.id) }
  claim identical(@facts, old @facts) and withdraws_only_untrue_news(old self, self)

  // Coming due counts once toward the limit, and returning from being put off doesn't.
  claim every it in @script.injects {
    is_new = (old self).is_due(it.id) and not (old @timers)[it.id].is_put_off
    @times_used(it.id) == (old self).times_used(it.id) + if is_new { 1 } else { 0 }
  }

  arrivals = @script.injects.filter(it => @is_due(it.id))
  for at, inject in arrivals {
    invariant @tray == old @tray + arrivals[..at]

    // Only the injects that are still to be moved are overdue.
    invariant every it in @script.injects { not @is_due(it.id) or arrivals[at..].has(it) }
    invariant every id: Id {
      is_new = (old self).is_due(id) and not (old @timers)[id].is_put_off and not @timers.has(id)
      @times_used(id) == (old self).times_used(id) + if is_new { 1 } else { 0 }
        and (not @timers.has(id) or @timers.get(id) == (old @timers).get(id))
    }

    @come_due(inject)
  }
}

// Ends the inject's countdown, and puts its card last in the tray.
fn Drill.come_due(edit self, inject: Inject) {
  proved require @script.injects.has(inject)
    and not @script.consequences.any(it => it.id == inject.id)

  if @timers.get(inject.id)?.is_put_off == false {
    @count_toward_limit(inject.id, :came_due(Card {
      inject: inject.id,
      number: @times_used(inject.id) + 1,
    }))
  } else {
    @timers.swap_remove(inject.id)
    @record(:returned(@card(inject.id)))
  }

  @tray.push(inject)
}

// Withdraws what's untrue and won't wait, and records the first time that each card is kept back.
fn Drill.review_tray(edit self) {
  claim every inject in @tray { inject.waits or @facts.allow(inject.needs) }
  claim withdraws_only_untrue_news(old self, self)
  claim identical(self, Drill {
    ..old self,
    tray: @tray,
    brought_forward: @brought_forward,
    entries: @entries,
  })

  claim every id in old @brought_forward { @is_forward_or_untrue(id) }

  // Nothing else leaves the tray. It goes by id, and a script with a repeated id is refused.
  claim every inject in old @tray {
    @tray.has(inject) or any it in old @tray {
      it.id == inject.id and not it.waits and not @facts.allow(it.needs)
    }
  }

  for at, inject in copy @tray {
    invariant every it in @tray {
      it.waits or @facts.allow(it.needs) or (old @tray)[at..].has(it)
    }

    invariant withdraws_only_untrue_news(old self, self)
    invariant every id in old @brought_forward { @is_forward_or_untrue(id) }

    match @standing(inject) {
      :offered => {}
      :held_back => @record_once(:held_back(@card(inject.id)))
      :untrue(need) if inject.waits => @record_once(:waiting(@card(inject.id), need))
      :untrue(need) => {
        @take_from_tray(inject.id)
        @record(:withdrawn(@card(inject.id), need))
      }
    }
  }
}

// Every card leaves by this way, so that it's brought forward only for that once.
fn Drill.take_from_tray(edit self, id: Id) -> ignorable Bool {
  if not @tray.any(it => it.id == id) { return false }
  @tray.retain(it => it.id != id)
  @brought_forward.swap_remove(id)
  true
}

fn Drill.record_once(edit self, event: Event) {
  proved require event.spender() is none

  if @time_of(event) is none { @record(event) }
}

// Each withdrawal that has been logged since `before` names a need that's untrue in `later`.
spec fn withdraws_only_untrue_news(before: Drill, later: Drill) -> Bool {
  every i in before.entries.size..later.entries.size {
    if later.entries[i].event is :withdrawn(_, need) { not later.facts.holds(need) }
  }
}
