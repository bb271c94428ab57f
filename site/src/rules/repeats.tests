// Scripts in which things happen more than once, followed by hand.
import ./by_hand { on_offer, play_all, rows }
import ./drill { Drill, Move, Taking, marking_answered }
import ./forecast
import ./outlook
import ./run { Run }
import ./script { Action, Consequence, Fact, Inject, Script, after, at, fine, trouble }
import ./story
import ./wording { move_text }

const ping = 1
const pong = 2
const reply = 3

const ping_pong = Script {
  title: "Ping pong",
  actions: [
    Action { id: ping, title: "Ping", times_at_most: 9 },
    Action { id: reply, title: "Reply", times_at_most: 9 },
  ],
  injects: [
    Inject {
      id: pong,
      title: "Pong",
      timing: after(:action(ping), 10),
      answers: [reply],
      times_at_most: 2,
    },
  ],
}

fn offers_at(edit drill: Drill, second: Int) -> List<Text> {
  drill.skip_to(second)
  on_offer(drill)
}

test "consequences that cue each other run to their limits in one second, and cue an inject once" {
  var drill = Drill(Script {
    title: "Flapping",
    facts: [Fact { id: 1, name: "It", fine: "fine", trouble: "broken" }],
    actions: [Action { id: 2, title: "Break", sets: [trouble(1)] }],
    consequences: [
      Consequence {
        id: 3,
        title: "Up",
        timing: after(:change(trouble(1)), 0),
        sets: [fine(1)],
        times_at_most: 3,
      },
      Consequence {
        id: 4,
        title: "Down",
        timing: after(:change(fine(1)), 0),
        sets: [trouble(1)],
        times_at_most: 2,
      },
    ],
    injects: [
      Inject {
        id: 5,
        title: "Alarm",
        timing: after(:change(trouble(1)), 0),
        needs: [trouble(1)],
        times_at_most: 9,
      },
    ],
  })

  play_all(edit drill, [(10, :act(2))])
  expect drill.offered().is_empty() and drill.end_of_lull() is none and drill.facts.holds(fine(1))
  expect story.tell(drill)
      .filter(it => it.strand == :system and not it.text.starts_with("It:"))
      .map(it => it.text)
    == ["Up", "Down", "Up", "Down", "Up"]
  expect rows(drill) == ["Alarm, 10: Withdrawn (It: fine)"]
}

test "a cue is ignored while its inject is counting down or put off, and once it's used up" {
  var drill = Drill(ping_pong)
  play_all(edit drill, [(0, :act(ping)), (5, :act(ping))])
  expect offers_at(edit drill, 9).is_empty() and offers_at(edit drill, 10) == ["Pong"]
  play_all(edit drill, [(15, :postpone(pong)), (20, :act(ping))])
  expect outlook.upcoming(drill).map(it => it.title) == ["Pong"]
  expect offers_at(edit drill, 74).is_empty() and offers_at(edit drill, 75) == ["Pong"]
  play_all(edit drill, [(80, :drop(pong)), (90, :act(ping))])
  expect outlook.upcoming(drill).map(it => it.title) == ["Pong (2)"]
  expect offers_at(edit drill, 99).is_empty() and offers_at(edit drill, 100) == ["Pong (2)"]
  expect move_text(drill, :drop(pong)) == "dropping “Pong”"
  play_all(edit drill, [(105, :read_out(pong)), (110, :act(ping))])
  expect offers_at(edit drill, 3600).is_empty()
  expect rows(drill) == ["Pong, 10: Dropped", "Pong (2), 100: Unanswered"]
}

test "a cue is ignored while its inject is on offer, held back or waiting" {
  var script = copy ping_pong
  script.facts = [Fact { id: 9, name: "It", fine: "fine", trouble: "broken" }]
  script.injects[0].waits = true
  script.injects[0].needs = [each(fine(9), trouble(9))]

  var drill = Drill(script)
  if each(true, false) { expect drill.hold_news(true) }
  play_all(edit drill, [(0, :act(ping)), (15, :act(ping)), (16, :drop(pong))])
  drill.skip_to(3600)
  expect rows(drill) == ["Pong, 10: Dropped"]
}

test "each card faces the swamping afresh, and the story says so" {
  var drill = Drill(ping_pong)
  play_all(edit drill, [
    (0, :hold_news(true)),
    (0, :act(ping)),
    (20, :drop(pong)),
    (20, :act(ping)),
  ])
  expect offers_at(edit drill, 30).is_empty()
    and outlook.kept_back(drill).map(it => it.title) == ["Pong (2)"]
  expect story.tell(drill).filter(it => it.text.starts_with("Held")).map(it => it.text)
    == ["Held “Pong” from a swamped team", "Held “Pong (2)” from a swamped team"]
}

test "a taking that answered an earlier reading hasn't dealt with the next, but another has" {
  var drill = Drill(ping_pong)
  play_all(edit drill, [(0, :act(ping)), (10, :read_out(pong)), (10, :act(ping))])
  (moves, fate): (List<Move>, Str) = each(
    ([:act(reply)], "Unanswered"),
    ([:set_aside(pong), :act(reply)], "Unanswered"),
    ([:act(reply), :act(reply)], "Already dealt with"),
    ([:mark_answered(pong), :act(reply)], "Already dealt with"),
  )

  // Neither putting the card off nor a cue that's ignored changes when it was cued.
  play_all(edit drill, moves.map(it => (15, it)))
  play_all(edit drill, [(16, :act(ping)), (20, :postpone(pong)), (80, :read_out(pong))])
  expect rows(drill)[1] == "Pong (2), 20: {fate}"
}

test "Answered stays with its reading when an untick changes that card's number" {
  var script = copy ping_pong
  script.facts = [Fact { id: 9, name: "It", fine: "fine", trouble: "broken" }]
  script.actions[1].sets = [trouble(9)]
  script.injects[0].needs = [trouble(9)]

  start = Clock.now()
  var run = Run(script, start)
  moves: List<(Int, Move)> = [
    (0, :act(ping)),
    (15, :act(reply)),
    (20, :act(ping)),
    (30, :read_out(pong)),
  ]
  for (second, move) in moves { expect run.play(move, start + 1s * second) }
  expect run.play(marking_answered(run.drill_at(30).responses.readings[0]), start + 37s)
  expect rows(run.drill_at(40))
    == ["Pong, 10: Withdrawn (It: fine)", "Pong (2), 30: Answered off the script"]

  expect run.untick(Taking { action: ping, number: 1, at: 0 }, start + 40s)
  expect rows(run.drill_at(40)) == ["Pong, 30: Answered off the script"]
}

test "an inject comes back after a reading, but not after it's dropped" {
  var script = copy ping_pong
  script.injects[0].comes_back_after = 30

  var drill = Drill(script)
  (move, offers): (Move, List<Text>) = each((:read_out(pong), ["Pong (2)"]), (:drop(pong), []))
  play_all(edit drill, [(0, :act(ping)), (15, move)])
  expect offers_at(edit drill, 44).is_empty() and offers_at(edit drill, 45) == offers
}

test "the forecast has every repeat, and none swamps the team" {
  var script = Script { ..ping_pong, capacity: 1 }
  script.injects[0] = Inject {
    ..ping_pong.injects[0],
    timing: at(5),
    times_at_most: 9,
    comes_back_after: 1,
  }

  expect forecast.if_nobody_acts(script).responses.readings.map(it => Int(it.at))
    == [5, 6, 7, 8, 9, 10, 11, 12, 13]
}
