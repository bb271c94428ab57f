import ./small_outage { eventful_drill }

test "the story has every turn of a drill, in order" {
  expect tell(eventful_drill()).map(it => "{clock_text(it.at)} {it.strand.label}: {it.text}") == [
    "0:25 News: Alarm",
    "0:25 Backstage: Began to hold the news",
    "0:25 Backstage: Skipped to 0:30",
    "0:30 Backstage: Held “Complaint” from a swamped team",
    "0:38 Team: Roll back, which answered “Alarm” in 0:13",
    "0:38 Note: Quick call",
    "0:50 Backstage: Delayed “Thanks” (Payments: Down)",
    "1:38 System: Recovery",
    "1:38 System: Payments: Up",
    "1:38 Backstage: Withdrew “Complaint” (Payments: Up)",
    "1:38 Backstage: Held “Thanks” from a swamped team",
    "1:40 Backstage: “Overflow” didn't happen (Payments: Up)",
  ]
}
