import ./small_outage { complaint, outage, payments, queue, roll_back }

test "a script is flawed if an id is repeated, missing or of the wrong kind" {
  expect flaw(outage) is none

  var script = copy outage
  script.injects[1].answers = [each(payments, 99)]
  expect flaw(script) == "“Complaint” refers to something that isn't in the script."
  script.actions[2].id = payments
  expect flaw(script) == "“Apologize” has the same id as something else."
}

test "an item's users are found through cues, needs, changes and answers" {
  expect users(outage, roll_back) == ["Alarm", "Recovery"]
  expect users(outage, complaint) == ["Boss"]
  expect users(outage, queue) == ["Overflow"]
  expect users(outage, payments)
    == ["Switch over", "Alarm", "Complaint", "Thanks", "Recovery", "Overflow"]
}

expect unused_id(outage) == 3
