import ./script { Action, Fact, after, at, fine, trouble }

const payments = 1
const queue = 2
const roll_back = 10
const recovery = 20
const overflow = 21

const outage = Script {
  title: "Outage",
  facts: [
    Fact { id: payments, name: "Payments", fine: "Up", trouble: "Down", starts_in_trouble: true },
    Fact { id: queue, name: "Queue", fine: "Short", trouble: "Long" },
  ],
  actions: [Action { id: roll_back, title: "Roll back" }],
  consequences: [
    Consequence {
      id: recovery,
      title: "Recovery",
      timing: after(:action(roll_back), 60),
      sets: [fine(payments)],
    },
    Consequence {
      id: overflow,
      title: "Overflow",
      timing: at(100),
      needs: [trouble(payments)],
      sets: [trouble(queue)],
    },
  ],
}

fn rolled_back_at(second: Seconds) -> List<(Int, Event)> {
  var drill = Drill(outage)
  drill.skip_to(second)
  expect drill.act(roll_back)
  drill.skip_to(500)
  drill.entries.map(it => (Int(it.at), it.event))
}

test "a fix that lands too late doesn't stop a consequence" {
  expect rolled_back_at(41) == [
    (41, :acted(roll_back)),
    (100, :happened(overflow)),
    (100, :changed(trouble(queue))),
    (101, :happened(recovery)),
    (101, :changed(fine(payments))),
  ]
}

test "consequences in the same second go in the script's order, so one can avert the next" {
  expect rolled_back_at(40) == [
    (40, :acted(roll_back)),
    (100, :happened(recovery)),
    (100, :changed(fine(payments))),
    (100, :averted(overflow, trouble(payments))),
  ]
}

test "an action is taken once, and only if it's in the script" {
  var drill = Drill(outage)
  expect drill.act(roll_back) and not drill.act(roll_back) and not drill.act(99)
}

test "consequences that cue each other at once still come to an end" {
  drill = Drill(Script {
    ..outage,
    consequences: [
      Consequence { id: 20, title: "Start", sets: [trouble(queue)] },
      Consequence {
        id: 21,
        title: "Down",
        timing: after(:change(trouble(queue)), 0),
        sets: [fine(queue)],
      },
      Consequence {
        id: 22,
        title: "Up",
        timing: after(:change(fine(queue)), 0),
        sets: [trouble(queue)],
      },
    ],
  })

  expect drill.done.size == 3 and drill.timers.is_empty() and drill.facts.holds(trouble(queue))
}
