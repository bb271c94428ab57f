// The drill that the page comes with.
import ../rules/script { Inject, Script, after, at, fine, trouble }
import ./system {
  brief_support, call_provider, check_dashboards, check_deploys, declare, double_charges, payments,
  post_status, provider, refund, release, retries, roll_back, sale_email, status_page, stop_email,
  stop_retries, support, traffic, update_leaders,
}

pub const sample = Script {
  title: "Friday, just before the sale",
  briefing: "You run checkout at Juniper & Pine, an online homeware store. It's Friday, and the "
    + "office is thinking about lunch. Cards are charged through a provider called Paylane. "
    + "Nothing here is real, so say out loud what you would do, and I'll tell you what happens.",
  facts: system.facts,
  actions: system.actions,
  injects: on_the_clock + findings + fallout,
  consequences: system.consequences,
}

const on_the_clock: List<Inject> = [
  Inject {
    id: 51,
    title: "The pager goes off",
    source: "Checkout monitor",
    words: "Critical: payment success has fallen from 98% to 41% in the last five minutes.",
    hint: "See who takes charge, and whether they say so.",
    needs: [trouble(payments)],
    is_urgent: true,
    answers: [declare, check_dashboards],
  },
  Inject {
    id: 52,
    title: "First complaint",
    channel: :customer,
    source: "Maya R., on live chat",
    words: "I've tried three cards and it just spins. It's for a wedding tomorrow. Is it me?",
    hint: "Support has nothing to tell her until someone briefs them.",
    timing: at(75),
    needs: [trouble(payments)],
    answers: [brief_support, post_status],
  },
  Inject {
    id: 53,
    title: "A confident guess",
    channel: :colleague,
    source: "Dev, from Search",
    words: "We had this last spring. It's the connection pool. Just restart everything.",
    hint: "This is a red herring. A restart helps for less than two minutes.",
    timing: at(150),
    needs: [trouble(payments), trouble(release)],
  },
  Inject {
    id: 54,
    title: "Called out in public",
    channel: :social,
    source: "@casa_de_lola",
    words: "Your checkout is broken and your status page says “all systems operational”. Cute.",
    timing: at(240),
    needs: [trouble(payments), trouble(status_page)],
    answers: [post_status],
  },
  Inject {
    id: 55,
    title: "The sale is coming",
    channel: :colleague,
    source: "Priya, from Marketing",
    words: "Heads up! The 40%-off email goes to 600,000 people at noon. All good on your side?",
    hint: "Noon is 12:00 on the drill's clock.",
    timing: at(390),
    needs: [trouble(sale_email), fine(traffic)],
    answers: [stop_email],
  },
  Inject {
    id: 56,
    title: "The boss has heard",
    channel: :colleague,
    source: "Noor, the chief executive",
    words: "Why am I hearing from my sister that checkout is down? When will it be back?",
    hint: "Press them for a time, and see if they make one up.",
    timing: at(510),
    needs: [trouble(payments)],
    answers: [update_leaders],
    times_at_most: 3,
    comes_back_after: 180,
  },
  Inject {
    id: 57,
    title: "A reporter calls",
    channel: :social,
    source: "Retail Week Daily",
    words: "We're running a piece on your checkout being down. Any comment in the next ten minutes?",
    timing: at(900),
    needs: [trouble(payments)],
  },
]

// The team asked for these, so they're urgent enough to reach it even when it's swamped.
const findings: List<Inject> = [
  Inject {
    id: 61,
    title: "Timeouts at two seconds",
    channel: :finding,
    source: "The dashboards",
    words: "Paylane takes about three seconds today. Our failed calls all end at exactly two.",
    timing: after(:action(check_dashboards), 15),
    needs: [trouble(payments), trouble(release)],
    waits: true,
    is_urgent: true,
    answers: [check_deploys, roll_back],
  },
  Inject {
    id: 62,
    title: "This morning's release",
    channel: :finding,
    source: "The deploy log",
    words: "Release 4.12 went out this morning. One line of it cuts the payment timeout to two seconds.",
    hint: "This is the cause. A rollback takes two minutes.",
    timing: after(:action(check_deploys), 20),
    needs: [trouble(release)],
    is_urgent: true,
    answers: [roll_back],
  },
  Inject {
    id: 63,
    title: "Paylane picks up",
    channel: :vendor,
    source: "Tomás, at Paylane",
    words: "We're slow today, but we're up. Did you know that you retry each payment five times?",
    timing: after(:action(call_provider), 60),
    needs: [trouble(retries), fine(provider)],
    is_urgent: true,
    answers: [stop_retries],
  },
  Inject {
    id: 64,
    title: "Paylane is relaxed",
    channel: :vendor,
    source: "Tomás, at Paylane",
    words: "We're up, but a payment takes us three seconds today. How long do you wait for one?",
    hint: "They get this call in place of the other if the retries are already off.",
    timing: after(:action(call_provider), 60),
    needs: [fine(retries), fine(provider)],
    is_urgent: true,
  },
]

const fallout: List<Inject> = [
  Inject {
    id: 71,
    title: "Charged twice",
    channel: :customer,
    source: "Owen T., by phone",
    words: "Your site said that my payment failed. My bank says that you took $214. Twice.",
    hint: "A call that we give up on can still succeed at Paylane.",
    timing: after(:change(trouble(double_charges)), 30),
    needs: [trouble(double_charges)],
    answers: [stop_retries, refund],
  },
  Inject {
    id: 72,
    title: "Support is drowning",
    channel: :colleague,
    source: "Sam, from Support",
    words: "We have 340 people waiting, and they all say that the status page is green. Help!",
    timing: after(:change(trouble(support)), 20),
    needs: [trouble(support), trouble(status_page)],
    answers: [post_status],
  },
  Inject {
    id: 73,
    title: "Throttled",
    channel: :vendor,
    source: "Paylane's abuse desk",
    words: "Your account is rate limited until the duplicate requests have stopped for two minutes.",
    hint: "A rollback is no longer enough.",
    timing: after(:change(trouble(provider)), 10),
    needs: [trouble(provider)],
    is_urgent: true,
    answers: [stop_retries],
  },
  Inject {
    id: 74,
    title: "The crowd arrives",
    source: "Traffic monitor",
    words: "Sessions are at six times normal, and 4,100 carts are stuck at the payment step.",
    timing: after(:change(trouble(traffic)), 20),
    needs: [trouble(traffic), trouble(payments)],
    answers: [stop_email],
  },
  Inject {
    id: 75,
    title: "Green again",
    source: "Checkout monitor",
    words: "Resolved: payment success is back at 97%.",
    hint: "Ask how they know that it will last.",
    timing: after(:change(fine(payments)), 15),
    needs: [fine(payments)],
    waits: true,
    times_at_most: 3,
  },
  Inject {
    id: 76,
    title: "It's back",
    source: "Checkout monitor",
    words: "Critical, again: payment success has dropped to 38%.",
    timing: after(:change(trouble(payments)), 10),
    needs: [trouble(payments)],
    is_urgent: true,
    answers: [roll_back],
    times_at_most: 3,
  },
  Inject {
    id: 77,
    title: "A happy ending",
    channel: :customer,
    source: "Maya R., on live chat",
    words: "It went through! The teapot will make the wedding. Thank you all.",
    hint: "If nobody is still owed money, this is a good place to end.",
    timing: after(:change(fine(release)), 90),
    needs: [fine(payments)],
    waits: true,
  },
]
