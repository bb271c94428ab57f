// A script that's small enough to follow by hand, for the tests of the rules.
import ./by_hand { drill_after }
import ./drill { Drill }
import ./script { Action, Consequence, Fact, Inject, Script, after, at, fine, trouble }

pub const payments = 1
pub const queue = 2
pub const roll_back = 10
pub const switch_over = 11
pub const apologize = 12
pub const recovery = 20
pub const overflow = 21
pub const alarm = 30
pub const complaint = 31
pub const boss = 32
pub const thanks = 33

pub const outage = Script {
  title: "Outage",
  capacity: 2,
  facts: [
    Fact { id: payments, name: "Payments", fine: "Up", trouble: "Down", starts_in_trouble: true },
    Fact { id: queue, name: "Queue", fine: "Short", trouble: "Long" },
  ],
  actions: [
    Action { id: roll_back, title: "Roll back" },
    Action { id: switch_over, title: "Switch over", sets: [fine(payments)] },
    Action { id: apologize, title: "Apologize", purpose: :communicate },
  ],
  injects: [
    Inject {
      id: alarm,
      title: "Alarm",
      timing: at(10),
      needs: [trouble(payments)],
      answers: [roll_back, switch_over],
    },
    Inject {
      id: complaint,
      title: "Complaint",
      timing: at(30),
      needs: [trouble(payments)],
      answers: [apologize],
    },
    Inject { id: boss, title: "Boss", timing: after(:reading(complaint), 20), is_urgent: true },
    Inject { id: thanks, title: "Thanks", timing: at(50), needs: [fine(payments)], waits: true },
  ],
  consequences: [
    Consequence {
      id: recovery,
      title: "Recovery",
      timing: after(:action(roll_back), 60),
      sets: [fine(payments)],
    },
    Consequence {
      id: overflow,
      title: "Overflow",
      timing: at(100),
      needs: [trouble(payments)],
      sets: [trouble(queue)],
    },
  ],
}

// Two minutes in which the alarm is read late, and a fix overtakes a complaint that was held back.
pub fn eventful_drill() -> Drill {
  var drill = drill_after(outage, [
    (25, :read_out(alarm)),
    (25, :hold_news(true)),
    (25, :skip(30)),
    (38, :act(roll_back)),
    (38, :note(" Quick call ")),
  ])
  drill.skip_to(120)
  drill
}
