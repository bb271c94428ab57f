import random
import ./script { at }
import ./small_outage { outage }
import ./tangles { some_move, some_script }

test "a consequence is listed before an inject that's due in the same second, as it'll be run" {
  var script = copy outage
  script.injects[0].timing = at(100)
  expect upcoming(Drill(script)).map(it => it.title) == ["Complaint", "Thanks", "Overflow", "Alarm"]
}

test "a row's Now is enabled just if the press would bring its own card forward" (seed: u32) {
  var rng = random.new(seed)
  var drill = Drill(some_script(edit rng))
  for _ in 0..25 {
    drill.skip_to(drill.now + rng.below(3))
    _ = drill.play(some_move(edit rng, drill))

    for row in upcoming(drill) {
      expect (row.now_state is :enabled) == drill.can_bring_forward(row.id)
      expect (row.now_state is :absent) == (drill.script.inject(row.id) is none)
    }

    for row in kept_back(drill) {
      can_come = not row.is_withdrawn and drill.can_bring_forward(row.card.inject)
      expect row.now_state == if can_come { :enabled } else { :absent }
    }
  }
}
