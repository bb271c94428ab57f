import ../rules/advice
import ../rules/by_hand { drill_after, on_offer }
import ../rules/drill { Drill, Move }
import ../rules/items
import ../rules/references

// Returns when payments changed, and whether that left them failing.
fn payment_changes(plan: [(Int, Int)]) -> List<(Int, Bool)> {
  var drill = drill_after(sample, plan.map(((second, action)) => (second, Move.act(action))))
  drill.skip_to(3600)

  var changes = List<(Int, Bool)>()
  for entry in drill.entries {
    if entry.event is :changed(state) and state.fact == payments {
      changes.push((entry.at, state.is_trouble))
    }
  }

  changes
}

expect references.flaw(sample) is none and advice.dead_ends(sample).is_empty()

test "an early rollback ends the outage" {
  expect payment_changes([(60, roll_back)]) == [(210, false)]
}

test "a restart only brings a respite" {
  expect payment_changes([(60, system.restart)]) == [(105, false), (210, true)]
}

test "each restart brings a respite of its own" {
  expect payment_changes([(10, system.restart), (150, system.restart), (310, system.restart)])
    == [(55, false), (160, true), (195, false), (300, true), (355, false), (460, true)]
}

test "just these may happen three times, and the rest once" {
  repeating = items.all(sample).filter(it => sample.limit(it.id()) > 1)
  expect repeating.all(it => sample.limit(it.id()) == 3)
  expect repeating.map(it => it.title()) == [
    "Restart the checkout servers",
    "Refund the double charges",
    "Update the status page",
    "Update the leadership",
    "The boss has heard",
    "Green again",
    "It's back",
    "The restart brings a respite",
    "The respite ends",
    "The refunds go through",
  ]
}

test "once Paylane is throttling, it takes both fixes, in either order" {
  expect payment_changes([(600, roll_back)]).is_empty()
  expect payment_changes([(600, roll_back), (800, stop_retries)]) == [(950, false)]
  expect payment_changes([(600, stop_retries), (800, roll_back)]) == [(950, false)]
}

test "what Paylane says depends on whether the retries are off" {
  var drill = Drill(sample)
  (other_action, expected) =
    each((declare, "Paylane picks up"), (stop_retries, "Paylane is relaxed"))
  expect drill.act(call_provider) and drill.act(other_action) and drill.hold_news(true)
  drill.skip_to(60)
  expect on_offer(drill) == ["The pager goes off", expected]
}
