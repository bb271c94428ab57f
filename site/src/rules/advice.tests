import ./script { after, trouble }
import ./small_outage { boss, complaint, outage, queue }

expect dead_ends(outage).is_empty()

test "news that can't come true is a dead end, and so is what it would cue" {
  var script = Script { ..outage, consequences: [] }
  script.injects[1].needs = [trouble(queue)]
  expect dead_ends(script).values()
    == ["Nothing makes “Queue: Long”.", "Nothing leads to reading out “Complaint”."]
}

test "injects that only cue each other are dead ends" {
  var script = copy outage
  script.injects[1].timing = after(:reading(boss), 5)
  expect dead_ends(script).keys() == [complaint, boss]
}
