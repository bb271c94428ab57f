import ./script { at }
import ./small_outage { outage }

test "a consequence is listed before an inject that's due in the same second, as it'll be run" {
  var script = copy outage
  script.injects[0].timing = at(100)
  expect upcoming(Drill(script)).map(it => it.title) == ["Complaint", "Thanks", "Overflow", "Alarm"]
}
