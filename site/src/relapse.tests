// A script whose one inject is withdrawn and cued again, for the page tests.
import test_tabs { BrowserTab }
import ./facilitator { click_at, start_drill_of }
import ./rules/script { Action, Fact, Inject, Script, after, fine, trouble }

const payments = 1

pub const relapse = Script {
  title: "Relapse",
  facts: [Fact { id: payments, name: "Payments", fine: "up", trouble: "down" }],
  actions: [
    Action { id: 2, title: "Break", sets: [trouble(payments)], times_at_most: 2 },
    Action { id: 3, title: "Mend", sets: [fine(payments)] },
  ],
  injects: [
    Inject {
      id: 4,
      title: "Alarm",
      words: "Payments are down.",
      timing: after(:change(trouble(payments)), 5),
      needs: [trouble(payments)],
      times_at_most: 2,
    },
  ],
}

// "Alarm" is withdrawn at 0:20, and "Alarm (2)" is cued at 0:22.
pub fn break_mend_and_break() -> BrowserTab {
  tab = start_drill_of(relapse)
  click_at(tab, "0:10", "Break")
  click_at(tab, "0:20", "Mend")
  click_at(tab, "0:22", "Again: Break")
  tab
}
