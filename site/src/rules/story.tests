import ./small_outage { alarm, eventful_drill, outage, roll_back }

test "the story has every turn of a drill, in order" {
  expect tell(eventful_drill()).map(it => "{clock_text(it.at)} {it.strand.label}: {it.text}") == [
    "0:25 News: Alarm",
    "0:25 Backstage: Began to hold the news",
    "0:25 Backstage: Skipped to 0:30",
    "0:30 Backstage: Held “Complaint” from a swamped team",
    "0:38 Team: Roll back, which answered “Alarm” in 0:13",
    "0:38 Note: Quick call",
    "0:50 Backstage: Delayed “Thanks” (Payments: Down)",
    "1:38 System: Recovery",
    "1:38 System: Payments: Up",
    "1:38 Backstage: Withdrew “Complaint” (Payments: Up)",
    "1:38 Backstage: Held “Thanks” from a swamped team",
    "1:40 Backstage: “Overflow” didn't happen (Payments: Up)",
  ]
}

test "of two takings in one second, only the first is credited with the answer" {
  var script = copy outage
  script.actions[0].times_at_most = 2

  var drill = Drill(script)
  drill.skip_to(10)
  expect drill.read_out(alarm) and drill.act(roll_back) and drill.act(roll_back)
  expect tell(drill).map(it => it.text)
    == ["Alarm", "Roll back, which answered “Alarm” in 0:00", "Roll back"]
}
