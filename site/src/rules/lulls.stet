// Where a skip stops.
part of drill

// What the end of a lull means: someone sits through every second, until there's news to read, true
// news comes due or a consequence happens. Only the claim below uses this.
fn Drill.sit_out_lull(self) -> Seconds? {
  if not @offered().is_empty() { return none }

  var patient = copy self
  while patient.now < max_seconds {
    seen = patient.entries.size
    patient.now += 1
    patient.run_due()
    is_eventful = patient.entries[seen..].any(
      entry => entry.event is :happened(_)
        or (entry.event is :came_due(card) | :returned(card)
          and patient.tray.any(it => it.id == card.inject and patient.facts.allow(it.needs)))
    )
    if is_eventful or not patient.offered().is_empty() { return patient.now }
  }

  none
}

// When the present dull stretch will end if the team does nothing: the next second in which there's
// true news, or a consequence happens. It's none if there's news to read now, or nothing to come.
pub fn Drill.end_of_lull(self) -> Seconds? {
  claim same as Drill.sit_out_lull
  claim if result is some(end) { end > @now and @offered().is_empty() }

  if not @offered().is_empty() { return none }

  var future = copy self
  while future.now < max_seconds {
    invariant future.now >= @now and future.offered().is_empty()
    invariant identical(future, Drill.sit_out_lull.after(future.now - @now).patient)

    seen = future.entries.size
    next = future.next_stop(max_seconds)

    // Someone who waits sees only the clock change until then.
    prove every second in future.now..next {
      identical(Drill.sit_out_lull.after(second - @now).patient, Drill { ..future, now: second })
    }

    future.now = next
    future.run_due()
    is_eventful = future.entries[seen..].any(it => future.ends_lull(it.event))

    // Someone who waits gets this far, and judges this second in the same way.
    prove Drill.sit_out_lull.reaches(next - 1 - @now)
    prove is_eventful == future.entries[seen..].any(
      entry => entry.event is :happened(_)
        or (entry.event is :came_due(card) | :returned(card)
          and future.tray.any(it => it.id == card.inject and future.facts.allow(it.needs)))
    )
    if is_eventful or not future.offered().is_empty() { return future.now }
  }

  none
}

// True news counts even if it's held back, since the facilitator may want to let it through.
fn Drill.ends_lull(self, event: Event) -> Bool {
  match event {
    :happened(_) => true
    :came_due(card) | :returned(card) =>
      @tray.any(it => it.id == card.inject and @facts.allow(it.needs))
    else => false
  }
}
