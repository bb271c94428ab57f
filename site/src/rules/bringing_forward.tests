// Cards that are brought forward in the small outage, followed by hand.
import ./by_hand { drill_after, on_offer, rows }
import ./run { Run }
import ./script { after, trouble }
import ./small_outage {
  alarm, apologize, boss, complaint, outage, overflow, payments, roll_back, switch_over, thanks,
}
import ./story
import ./wording { move_text }

test "only true news that's counting down or held can be brought forward" {
  var drill = drill_after(outage, [(0, :act(switch_over))])
  expect not drill.bring_forward(complaint) and drill.timers[complaint].due == 30

  // These are on offer, not cued, untrue, a consequence, an action and nothing at all.
  drill = drill_after(outage, [])
  drill.skip_to(10)
  expect not drill.bring_forward(each(alarm, boss, thanks, overflow, roll_back, 99))

  drill.skip_to(50)
  expect drill.tray.any(it => it.id == thanks) and not drill.bring_forward(thanks)
}

test "a card that was brought forward stays on offer when the team gets swamped" {
  drill = drill_after(outage, [(5, :bring_forward(complaint)), (15, :hold_news(true))])
  expect on_offer(drill) == ["Complaint"]
  expect story.tell(drill).map(it => it.text)
    == ["Brought “Complaint” forward", "Began to hold the news", "Held “Alarm” from a swamped team"]
}

test "a card that was brought forward is withdrawn if it turns untrue, and doesn't come again" {
  var drill = drill_after(outage, [(5, :bring_forward(complaint)), (8, :act(switch_over))])
  expect on_offer(drill).is_empty()
  drill.skip_to(40)
  expect rows(drill)
    == ["Complaint, 5: Withdrawn (Payments: Up)", "Alarm, 10: Withdrawn (Payments: Up)"]
}

test "a card that was brought forward and has to wait gets through once it's true again" {
  var script = copy outage
  script.actions[0].sets = [trouble(payments)]

  var drill = drill_after(script, [
    (0, :hold_news(true)),
    (1, :act(switch_over)),
    (2, :bring_forward(thanks)),
    (3, :act(roll_back)),
  ])
  expect on_offer(drill).is_empty()
  drill.skip_to(63)
  expect on_offer(drill) == ["Thanks"]
}

test "a held card keeps its place, and one that was put off goes last" {
  held = drill_after(outage, [
    (0, :hold_news(true)),
    (30, :bring_forward(complaint)),
    (31, :bring_forward(alarm)),
  ])
  expect on_offer(held) == ["Alarm", "Complaint"]

  put_off = drill_after(outage, [(30, :postpone(alarm)), (31, :bring_forward(alarm))])
  expect on_offer(put_off) == ["Complaint", "Alarm"]
  expect not put_off.is_put_away(put_off.card(alarm))
  expect rows(each(held, put_off)) == ["Alarm, 10: Not read out", "Complaint, 30: Not read out"]
}

test "an answer from before the press has still dealt with the card" {
  var script = copy outage
  script.actions[2].times_at_most = 2

  moves: List<(Int, Move)> = [
    (1, :act(apologize)),
    (2, :bring_forward(complaint)),
    (3, :read_out(complaint)),
  ]
  expect rows(drill_after(script, moves)) == ["Complaint, 2: Already dealt with"]
}

test "a repeat that's brought forward uses a time, and is named by its number" {
  var script = copy outage
  script.injects[0].times_at_most = 2
  script.injects[0].comes_back_after = 30

  var drill = drill_after(script, [(10, :read_out(alarm)), (11, :bring_forward(alarm))])
  expect story.tell(drill).last()?.text == "Brought “Alarm (2)” forward"
  expect move_text(drill, :bring_forward(alarm)) == "bringing “Alarm (2)” forward"
  expect drill.read_out(alarm) and not drill.bring_forward(alarm)
}

test "the taking that cued a card can't be unticked until its Now is undone" {
  var script = copy outage
  script.injects[1].timing = after(:action(apologize), 30)

  now = Clock.now()
  taking = Taking { action: apologize, number: 1, at: 0 }
  var run = Run(script, now)
  expect run.play(:act(apologize), now) and run.play(:bring_forward(complaint), now)
  expect not run.untick(taking, now)
  run.undo(now)
  expect run.untick(taking, now)
}
