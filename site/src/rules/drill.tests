import ./by_hand { on_offer }
import ./responses { Outcome }
import ./script { after, fine, trouble }
import ./small_outage {
  alarm, apologize, boss, complaint, outage, overflow, payments, queue, recovery, roll_back,
  switch_over, thanks,
}

fn drill_at(second: Seconds) -> Drill {
  var drill = Drill(outage)
  drill.skip_to(second)
  drill
}

fn first_card(inject: Id) -> Card { Card { inject, number: 1 } }

fn rolled_back_at(second: Seconds) -> List<(Int, Event)> {
  var drill = Drill(Script { ..outage, injects: [] })
  drill.skip_to(second)
  expect drill.act(roll_back)
  drill.skip_to(500)
  drill.entries.map(it => (Int(it.at), it.event))
}

test "a fix that lands too late doesn't stop a consequence" {
  expect rolled_back_at(41) == [
    (41, :acted(roll_back, [])),
    (100, :happened(overflow)),
    (100, :changed(trouble(queue))),
    (101, :happened(recovery)),
    (101, :changed(fine(payments))),
  ]
}

test "consequences in the same second go in the script's order, so one can avert the next" {
  expect rolled_back_at(40) == [
    (40, :acted(roll_back, [])),
    (100, :happened(recovery)),
    (100, :changed(fine(payments))),
    (100, :averted(overflow, trouble(payments))),
  ]
}

test "an action is taken once, and only if it's in the script" {
  var drill = Drill(outage)
  expect drill.act(roll_back) and not drill.act(roll_back) and not drill.act(99)
}

test "an action is taken up to its limit, and sets its facts each time" {
  var script = flapping([(20, trouble(payments)), (40, trouble(payments))])
  script.actions[1].times_at_most = 2

  var drill = Drill(script)
  for (second, has_time_left) in [(10, true), (30, true), (50, false)] {
    drill.skip_to(second)
    expect drill.act(switch_over) == has_time_left
    expect drill.facts.holds(fine(payments)) == has_time_left
  }
}

test "consequences that cue each other at once still come to an end" {
  drill = Drill(Script {
    ..outage,
    injects: [],
    consequences: [
      Consequence { id: 20, title: "Start", sets: [trouble(queue)] },
      Consequence {
        id: 21,
        title: "Down",
        timing: after(:change(trouble(queue)), 0),
        sets: [fine(queue)],
      },
      Consequence {
        id: 22,
        title: "Up",
        timing: after(:change(fine(queue)), 0),
        sets: [trouble(queue)],
      },
    ],
  })

  expect drill.used.size == 3 and drill.timers.is_empty() and drill.facts.holds(trouble(queue))
}

// A script in which the facts change by themselves at these seconds, and nothing else happens.
fn flapping(changes: [(Seconds, State)]) -> Script {
  var script = Script { ..outage, injects: [], consequences: [] }
  for n, (second, state) in changes {
    script.consequences.push(Consequence {
      id: 40 + n,
      title: "Flap",
      timing: after(:start, second),
      sets: [state],
    })
  }

  script
}

test "news is judged by the facts that the consequences of its own second leave" {
  var script = flapping([(20, fine(payments))])
  script.injects = [
    Inject { id: alarm, title: "Down", timing: after(:start, 20), needs: [trouble(payments)] },
    Inject { id: thanks, title: "Up", timing: after(:start, 20), needs: [fine(payments)] },
  ]

  var drill = Drill(script)
  drill.skip_to(20)
  expect on_offer(drill) == ["Up"]
}

test "a cue that comes again doesn't restart a countdown, or repeat its news" {
  var script = flapping([
    (20, fine(payments)),
    (25, trouble(payments)),
    (30, fine(payments)),
    (60, trouble(payments)),
    (65, fine(payments)),
  ])
  script.injects = [Inject { id: thanks, title: "Up", timing: after(:change(fine(payments)), 15) }]

  var drill = Drill(script)
  drill.skip_to(500)
  expect drill.entries.filter(it => it.event is :came_due(_))
    == [Entry { at: 35, event: :came_due(first_card(thanks)) }]
}

test "a consequence that was averted happens if it's cued again, but then no more" {
  var script = flapping([
    (20, fine(payments)),
    (25, trouble(payments)),
    (40, fine(payments)),
    (60, trouble(payments)),
    (70, fine(payments)),
  ])
  script.consequences.push(Consequence {
    id: recovery,
    title: "Recovery",
    timing: after(:change(fine(payments)), 10),
    needs: [fine(payments)],
  })

  var drill = Drill(script)
  drill.skip_to(500)
  expect drill.time_of(:averted(recovery, fine(payments))) == 30
  expect drill.entries.filter(it => it.event == :happened(recovery)).map(it => Int(it.at)) == [50]
}

test "a consequence happens up to its limit, and neither an ignored cue nor an aversion counts" {
  var changes = List<(Seconds, State)>()
  for (up, down) in [(10, 15), (30, 32), (34, 45), (50, 65), (70, 85)] {
    changes += [(up, fine(payments)), (down, trouble(payments))]
  }

  var script = flapping(changes)
  script.consequences.push(Consequence {
    id: recovery,
    title: "Recovery",
    timing: after(:change(fine(payments)), 10),
    needs: [fine(payments)],
    times_at_most: 2,
  })

  var drill = Drill(script)
  drill.skip_to(500)
  expect drill.time_of(:averted(recovery, fine(payments))) == 20
  expect drill.entries.filter(it => it.event == :happened(recovery)).map(it => Int(it.at))
    == [40, 60]
}

// Payments recover at 0:20, which at once lengthens the queue. That's listed first.
fn chain() -> Script {
  var script = flapping([(20, fine(payments))])
  script.consequences.insert(0, Consequence {
    id: recovery,
    title: "Rush",
    timing: after(:change(fine(payments)), 0),
    sets: [trouble(queue)],
  })

  script
}

test "news is judged after a consequence with no delay, wherever that's listed" {
  var script = chain()
  script.injects = [
    Inject { id: thanks, title: "Short", timing: after(:start, 20), needs: [fine(queue)] },
    Inject { id: alarm, title: "Long", timing: after(:start, 20), needs: [trouble(queue)] },
  ]

  var drill = Drill(script)
  drill.skip_to(20)
  expect on_offer(drill) == ["Long"]
}

test "holding the news just after a skip doesn't change the order of consequences" {
  var script = chain()
  script.consequences.insert(0, Consequence {
    id: overflow,
    title: "Overflow",
    timing: after(:start, 21),
    needs: [trouble(queue)],
  })

  var drill = Drill(script)
  drill.skip_to(20)
  if each(true, false) { expect drill.hold_news(true) }
  drill.skip_to(30)
  expect drill.time_of(:happened(recovery)) == 20 and drill.time_of(:happened(overflow)) == 21
}

test "a consequence that's cued at once goes ahead of those that are listed below it" {
  var script = chain()
  script.consequences.push(Consequence {
    id: overflow,
    title: "Overflow",
    timing: after(:start, 20),
    needs: [trouble(queue)],
  })

  var drill = Drill(script)
  drill.skip_to(20)
  expect drill.time_of(:happened(overflow)) == 20
}

test "a lull ends at a consequence that happens, but not at one that's averted" {
  var script = flapping([(20, fine(payments)), (120, trouble(payments))])
  script.consequences += outage.consequences

  var drill = Drill(script)
  expect drill.end_of_lull() == 20
  drill.skip_to(20)
  expect drill.end_of_lull() == 120  // The overflow is averted at 100.
}

test "a lull ends at news that's held back, even if it has been held before" {
  var drill = Drill(Script { ..outage, injects: outage.injects[..1] })
  expect drill.hold_news(true) and drill.end_of_lull() == 10
  drill.skip_to(10)
  expect drill.hold_news(false) and drill.postpone(alarm) and drill.hold_news(true)
  expect drill.end_of_lull() == 70
}

test "an inject is offered from the second that it's due, and is read out once" {
  expect on_offer(drill_at(9)).is_empty()
  var drill = drill_at(10)
  expect on_offer(drill) == ["Alarm"] and not drill.read_out(complaint)
  expect drill.read_out(alarm) and not drill.read_out(alarm)
}

test "a fix withdraws the news that's on offer, and the news that was still to come" {
  var drill = drill_at(20)
  expect drill.act(switch_over) and not drill.read_out(alarm)
  drill.skip_to(40)
  expect on_offer(drill).is_empty()
  expect drill.entries.filter(it => it.event is :withdrawn(_, _)) == [
    Entry { at: 20, event: :withdrawn(first_card(alarm), trouble(payments)) },
    Entry { at: 30, event: :withdrawn(first_card(complaint), trouble(payments)) },
  ]
}

test "news that waits is offered when a consequence makes it true" {
  var drill = drill_at(5)
  expect drill.act(roll_back)
  drill.skip_to(64)
  expect on_offer(drill) == ["Alarm", "Complaint"]
  drill.skip_to(65)
  expect on_offer(drill) == ["Thanks"]
}

test "only urgent news gets through a hold, and its countdown runs from the reading that cued it" {
  var drill = drill_at(45)
  expect drill.read_out(complaint) and drill.hold_news(true)
  drill.skip_to(64)
  expect on_offer(drill).is_empty()
  drill.skip_to(65)
  expect on_offer(drill) == ["Boss"]
  expect drill.drop(boss) and drill.hold_news(false)
  expect on_offer(drill) == ["Alarm"]
}

test "postponed news returns after a minute, if it's still true" {
  var drill = drill_at(30)
  expect drill.postpone(alarm) and drill.act(roll_back)
  drill.skip_to(89)
  expect on_offer(drill) == ["Complaint"]
  drill.skip_to(90)
  expect on_offer(drill) == ["Thanks"]

  drill = drill_at(30)
  expect drill.postpone(alarm)
  drill.skip_to(90)
  expect on_offer(drill) == ["Complaint", "Alarm"]
}

fn response_times(drill: Drill) -> List<Int?> {
  drill.responses.readings.map(it => it.response_time())
}

test "a response is timed from the reading to the first action that answers it" {
  var drill = drill_at(25)
  expect drill.read_out(alarm)
  drill.skip_to(30)
  expect drill.act(apologize) and response_times(drill) == [none]
  drill.skip_to(42)
  expect drill.act(roll_back)
  drill.skip_to(50)
  expect drill.act(switch_over) and not drill.mark_answered(alarm, 1)
  expect response_times(drill) == [17]
}

test "a clue that the team had already dealt with has no response time" {
  var drill = drill_at(35)
  expect drill.act(apologize) and drill.read_out(complaint)
  expect drill.responses.readings.map(it => it.outcome) == [:dealt_with]
}

test "an answer with times left deals with a clue only if it's taken after the cue" {
  var script = copy outage
  script.actions[2].times_at_most = 3
  script.injects[1].timing = after(:action(roll_back), 0)
  (actions, outcome): (List<Id>, Outcome) = each(
    ([apologize, roll_back], :awaited),
    ([apologize, apologize, roll_back], :awaited),
    ([roll_back, apologize], :dealt_with),
    ([apologize, apologize, apologize, roll_back], :dealt_with),
  )

  var drill = Drill(script)
  for action in actions { expect drill.act(action) }
  expect drill.read_out(complaint) and drill.responses.readings[0].outcome == outcome
}

test "the taking that cues a clue hasn't dealt with it" {
  var script = copy outage
  script.actions[2].times_at_most = 2
  script.injects[1].timing = after(:action(apologize), 0)

  var drill = Drill(script)
  expect drill.act(apologize) and drill.read_out(complaint)
  expect drill.responses.readings[0].outcome == :awaited
}

test "unanswered clues swamp the team, until one is answered or set aside" {
  var drill = Drill(Script { ..outage, capacity: 1 })
  drill.skip_to(30)
  expect drill.read_out(alarm) and on_offer(drill).is_empty()
  expect match each(0..3) {
    0 => drill.act(roll_back)
    1 => drill.mark_answered(alarm, 1)
    else => drill.set_aside(alarm, 1)
  }

  expect on_offer(drill) == ["Complaint"]
}

test "a clue that was set aside can still be answered" {
  var drill = drill_at(10)
  expect drill.read_out(alarm) and drill.set_aside(alarm, 1)
  drill.skip_to(70)
  expect drill.act(roll_back) and response_times(drill) == [60]
}
