// The pretend store of the sample drill. A release has cut the payment timeout, so slow payments
// fail and are retried. The retries charge people twice, and in the end the provider throttles
// them.
import ../rules/script { Action, Consequence, Fact, after, at, fine, trouble }

pub const payments = 1
pub const release = 2
pub const retries = 3
pub const provider = 4
pub const double_charges = 5
pub const status_page = 6
pub const support = 7
pub const sale_email = 8
pub const traffic = 9

pub const check_dashboards = 11
pub const check_deploys = 12
pub const call_provider = 13
pub const restart = 14
pub const roll_back = 15
pub const stop_retries = 16
pub const refund = 17
pub const declare = 18
pub const post_status = 19
pub const brief_support = 20
pub const stop_email = 21
pub const update_leaders = 22

fn healthy(id: Int, name: Str, if_fine: Str, if_trouble: Str) -> Fact {
  Fact { id, name, fine: if_fine, trouble: if_trouble }
}

fn ailing(id: Int, name: Str, if_fine: Str, if_trouble: Str) -> Fact {
  Fact { ..healthy(id, name, if_fine, if_trouble), starts_in_trouble: true }
}

pub const facts: List<Fact> = [
  ailing(payments, "Card payments", "going through", "failing"),
  ailing(release, "Release 4.12", "rolled back", "live"),
  ailing(retries, "Automatic retries", "off", "on"),
  healthy(provider, "Paylane", "accepting us", "throttling us"),
  healthy(double_charges, "Double charges", "none owed", "owed back"),
  ailing(status_page, "Status page", "up to date", "out of date"),
  healthy(support, "Support queue", "coping", "overflowing"),
  ailing(sale_email, "Sale email", "stopped", "going ahead"),
  healthy(traffic, "Traffic", "normal", "surging"),
]

pub const actions: List<Action> = [
  Action { id: check_dashboards, title: "Check the dashboards", purpose: :investigate },
  Action { id: check_deploys, title: "Check recent deploys", purpose: :investigate },
  Action { id: call_provider, title: "Call Paylane", purpose: :investigate },
  Action { id: restart, title: "Restart the checkout servers", times_at_most: 3 },
  Action { id: roll_back, title: "Roll back release 4.12" },
  Action { id: stop_retries, title: "Turn off automatic retries", sets: [fine(retries)] },
  Action { id: refund, title: "Refund the double charges", times_at_most: 3 },
  Action { id: declare, title: "Declare an incident", purpose: :communicate },
  Action {
    id: post_status,
    title: "Update the status page",
    purpose: :communicate,
    sets: [fine(status_page)],
    times_at_most: 3,
  },
  Action { id: brief_support, title: "Brief the support team", purpose: :communicate },
  Action {
    id: stop_email,
    title: "Stop the sale email",
    purpose: :communicate,
    sets: [fine(sale_email)],
  },
  Action {
    id: update_leaders,
    title: "Update the leadership",
    purpose: :communicate,
    times_at_most: 3,
  },
]

pub const consequences: List<Consequence> = [
  Consequence {
    id: 31,
    title: "The rollback finishes",
    timing: after(:action(roll_back), 120),
    sets: [fine(release)],
  },
  Consequence {
    id: 32,
    title: "Payments recover on the old release",
    timing: after(:change(fine(release)), 30),
    needs: [trouble(payments), fine(provider)],
    sets: [fine(payments)],
  },
  Consequence {
    id: 33,
    title: "The restart brings a respite",
    timing: after(:action(restart), 45),
    needs: [trouble(payments), trouble(release), fine(provider)],
    sets: [fine(payments)],
    times_at_most: 3,
  },
  Consequence {
    id: 34,
    title: "The respite ends",
    timing: after(:change(fine(payments)), 105),
    needs: [fine(payments), trouble(release)],
    sets: [trouble(payments)],
    times_at_most: 3,
  },
  Consequence {
    id: 35,
    title: "Retries charge people twice",
    timing: at(300),
    needs: [trouble(retries), trouble(release)],
    sets: [trouble(double_charges)],
  },
  Consequence {
    id: 36,
    title: "Support is overrun",
    timing: at(420),
    needs: [trouble(payments), trouble(status_page)],
    sets: [trouble(support)],
  },
  Consequence {
    id: 37,
    title: "Paylane throttles the retries",
    timing: at(570),
    needs: [trouble(retries), trouble(release)],
    sets: [trouble(provider), trouble(payments)],
  },
  Consequence {
    id: 38,
    title: "The sale email starts to go out",
    timing: at(720),
    needs: [trouble(sale_email)],
    sets: [trouble(traffic)],
  },
  Consequence {
    id: 39,
    title: "Paylane lifts the throttle",
    timing: after(:change(fine(retries)), 120),
    needs: [trouble(provider)],
    sets: [fine(provider)],
  },
  Consequence {
    id: 40,
    title: "Payments recover from the throttle",
    timing: after(:change(fine(provider)), 30),
    needs: [trouble(payments), fine(release)],
    sets: [fine(payments)],
  },
  Consequence {
    id: 41,
    title: "The support queue drains",
    timing: after(:change(fine(status_page)), 150),
    needs: [trouble(support)],
    sets: [fine(support)],
  },
  Consequence {
    id: 42,
    title: "The surge dies down",
    timing: after(:change(fine(sale_email)), 90),
    needs: [trouble(traffic)],
    sets: [fine(traffic)],
  },
  Consequence {
    id: 43,
    title: "The refunds go through",
    timing: after(:action(refund), 90),
    needs: [trouble(double_charges)],
    sets: [fine(double_charges)],
    times_at_most: 3,
  },
]
