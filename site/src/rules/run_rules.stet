// The brief's three rules, for any run that the page can make. Undoing, unticking, pausing and a
// device's clock that jumps all leave a run sound, so these hold after any of them.
part of run

// Whatever is on record as read out was the script's own news, and was true at that second.
pub proof fn only_true_news_was_read(run: Run, position: Int, id: Id) {
  require run.is_sound() and run.steps.get(position) is some(step) and step.move == :read_out(id)
  claim replayed(run.script, run.steps[..position]) is some(before)
    and any inject in run.script.injects {
      inject.id == id and skipped_to(before, run.steps[position].at).facts.allow(inject.needs)
    }

  earlier_moves_replay(run.script, run.steps, position + 1)
  if replayed(run.script, run.steps[..position]) is some(before) {
    step = run.steps[position]
    drill = skipped_to(before, step.at)
    prove played(drill, :read_out(id)) is not none
    prove identical(drill.script, run.script)

    // It could be read, so it was on offer, and all that's on offer is true.
    prove any inject in drill.offered() { inject.id == id }
    prove every inject in drill.offered() {
      run.script.injects.has(inject) and drill.facts.allow(inject.needs)
    }

    prove any inject in run.script.injects { inject.id == id and drill.facts.allow(inject.needs) }
  }
}

// Skip ahead leaves the very drill that sitting through the lull would have, from the one on show.
pub fn skips_as_if_it_waited(take run: Run, now: Moment) -> ProofOnly<Bool> {
  proved require run.is_sound()
  claim result

  var patient = run.drill_at(run.time(now))
  end = patient.end_of_lull() else return proof_only(true)
  var skipper = copy patient
  _ = patient.sit_through(end)
  _ = skipper.play(:skip(end))

  // The move itself is as good as waiting. What remains is that the run saves and replays it.
  prove identical(skipper, patient)
  if not run.skip_lull(now) { return proof_only(true) }

  shown = run.drill_at(run.time(now))
  proof_only(identical(shown, patient))
}

// A response time runs from the second of a saved reading to that of a saved answer.
pub proof fn responses_are_timed_from_the_moves(run: Run, time: Seconds) {
  require run.is_sound()
  claim if run.drill_at(time) returns drill {
    every reading in drill.responses.readings { is_on_record(reading, run.steps) }
  }

  replayed_readings_are_on_record(run.script, run.steps)
}

// In any drill, a clue is read out, time passes, and the team answers it. However long it had been
// due or held back, their time is just what passed since the reading. The claim above would still
// hold if no answer were ever timed, and this one wouldn't.
pub fn is_timed_from_the_reading(
  take drill: Drill,
  inject: Id,
  action: Id,
  later: Seconds,
) -> Bool {
  claim result

  read_at = drill.now
  position = drill.responses.readings.size
  if later < read_at or not drill.read_out(inject) { return true }

  reading = drill.responses.readings[position]
  if not reading.is_unanswered() or not reading.answers.has(action) { return true }

  drill.skip_to(later)
  if not drill.act(action) { return true }

  drill.responses.readings[position].response_time() == later - read_at
}

spec fn is_on_record(reading: Reading, steps: [Step]) -> Bool {
  steps.has(Step { at: reading.at, move: :read_out(reading.card.inject) })
    and if reading.outcome is :answered(at, action) {
      steps.has(Step { at, move: answering_move(reading, action) })
        and reading.response_time() == at - reading.at
    }
}

proof fn replayed_readings_are_on_record(script: Script, steps: [Step]) {
  claim if replayed(script, steps) is some(drill) {
    every reading in drill.responses.readings { is_on_record(reading, steps) }
  }

  if steps.size > 0 {
    replayed_readings_are_on_record(script, steps[..steps.size - 1])
  }
}
