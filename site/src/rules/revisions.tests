import random
import ./small_outage { outage, payments }
import ./script { Timing }
import ./tangles { some_script }

fn is_cued_by(timing: Timing, id: Id) -> Bool {
  match timing.cue {
    :start => false
    :action(other) | :reading(other) => other == id
    :change(state) => state.fact == id
  }
}

// This goes through every field by hand, so that it shares no slip with `references`.
fn is_mentioned(script: Script, id: Id) -> Bool {
  script.actions.any(it => it.sets.any(state => state.fact == id))
    or script.consequences.any(
      it => is_cued_by(it.timing, id) or (it.needs + it.sets).any(state => state.fact == id)
    )
    or script.injects.any(
      it => it.id != id
        and (is_cued_by(it.timing, id)
          or it.answers.has(id)
          or it.needs.any(state => state.fact == id))
    )
}

test "an item can be deleted just when no other mentions it" (seed: u32) {
  var rng = random.new(seed)
  var script = some_script(edit rng)
  for _ in 0..40 {
    id = rng.below(4) * 10 + rng.below(3)
    others = items.all(script).filter(it => it.id() != id)
    if is_mentioned(script, id) {
      expect remove(edit script, id) fails InUse { .. }
    } else {
      remove(edit script, id)
      expect items.all(script) == others and references.flaw(script) is none
    }
  }
}

test "an edit to an item that another tab has deleted adds it again, even if its id was reused" {
  var script = copy outage
  gone = Inject { id: each(99, payments), title: "Gone" }
  expect not update(edit script, :inject(gone), :inject(Inject { ..gone, title: "Back" }))
  expect script.facts == outage.facts and references.flaw(script) is none
  expect script.injects.last()?.title == "Back"
}
