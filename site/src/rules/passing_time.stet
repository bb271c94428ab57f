// How a drill moves on when nobody does anything.
part of drill

// What waiting means: the clock visits every second, and runs whatever is due in it.
pub fn Drill.wait_until(edit self, end: Seconds) {
  while @now < end {
    @now += 1
    @run_due()
  }
}

// Jumps from one timer to the next. It leaves the very same drill as waiting would, which includes
// the order and the times of all that's in the log.
pub fn Drill.skip_to(edit self, end: Seconds) {
  claim same as Drill.wait_until
  claim if end <= old @now { identical(self, old self) }
  claim @now == max(end, old @now) and identical(@responses, old @responses)

  while @now < end {
    invariant identical(self, Drill.wait_until.after(@now - old @now).self)

    next = @next_stop(end)

    // Someone who waits sees only the clock change until then.
    prove every second in @now..next {
      identical(Drill.wait_until.after(second - old @now).self, Drill { ..self, now: second })
    }

    @now = next
    @run_due()
  }
}

// The next second in which something is due, or `end` if that comes first.
fn Drill.next_stop(self, end: Seconds) -> Seconds {
  require @now < end
  claim @now < result <= end
  claim every second in @now + 1..result { not @has_due(second) }

  max(@now + 1, min(@timers.values().map(it => it.due).min() else end, end))
}

fn Drill.has_due(self, second: Int) -> Bool { @timers.any((_, timer) => timer.due <= second) }

fn Drill.is_due(self, id: Id) -> Bool { @timers.get(id) is some(timer) and timer.due <= @now }

fn Drill.run_due(edit self) {
  claim @now == old @now and identical(@responses, old @responses)
  claim if not (old self).has_due(@now) { identical(self, old self) }
  claim every id in old @brought_forward { @is_forward_or_untrue(id) }

  if @has_due(@now) { @settle() }
}

// Of the consequences that are due, the earliest in the script goes next. Only one that happens can
// cue another, and each has a limit, so this comes to an end. Injects come last, so that they're
// judged by the facts that those leave.
fn Drill.settle(edit self) {
  claim terminates
  claim never panics
  claim @now == old @now and identical(@responses, old @responses)

  // News is withdrawn only if it's untrue once the consequences have had their turns.
  claim withdraws_only_untrue_news(old self, self)
  claim if (old self).is_up_to_date() { identical(@facts, old @facts) }

  // However busy the team is, a true card that was brought forward stays so.
  claim every id in old @brought_forward { @is_forward_or_untrue(id) }

  // Nothing is left overdue, and no inject stays in the tray while it's untrue, unless it waits.
  claim @is_up_to_date()
  claim every inject in @script.injects { not @is_due(inject.id) }
  claim every inject in @tray { inject.waits or @facts.allow(inject.needs) }

  while @script.consequences.find_where(it => @is_due(it.id)) is some(turn) {
    decreases (@still_to_happen(), @timers.size)
    invariant every i in old @entries.size..@entries.size {
      @entries[i].event is not :withdrawn(_, _)
    }

    @resolve(copy @script.consequences[turn])
  }

  @fill_tray()
  @review_tray()
}

spec fn Drill.still_to_happen(self) -> Int {
  @script.consequences.sum(it => @script.limit(it.id) - @times_used(it.id))
}

fn Drill.resolve(edit self, consequence: Consequence) {
  proved require @script.consequences.has(consequence) and @timers.has(consequence.id)

  claim every i in old @entries.size..@entries.size { @entries[i].event is not :withdrawn(_, _) }

  // It gets nearer its limit or at least ends a countdown, and nothing gets further from its own.
  claim 0 <= @still_to_happen() <= (old self).still_to_happen()
  claim @still_to_happen() < (old self).still_to_happen() or @timers.size < old @timers.size

  // It happens just if its needs hold. If it's averted, it changes nothing and doesn't count.
  claim if (old @facts).allow(consequence.needs) {
    @times_used(consequence.id) == (old self).times_used(consequence.id) + 1
      and follows_from(old @facts, consequence.sets, @facts)
  } else {
    identical(@used, old @used) and identical(@facts, old @facts)
  }

  if @facts.unmet(consequence.needs) is some(need) {
    @timers.swap_remove(consequence.id)
    @record(:averted(consequence.id, need))
    return
  }

  @count_toward_limit(consequence.id, :happened(consequence.id))
  @change_facts(consequence.sets)
}
