import ./by_hand { on_offer }
import ./small_outage { alarm, complaint, outage, roll_back, switch_over, thanks }

fn wall(seconds: Int) -> Moment {
  Moment.checked_from_ms(1_000_000_000 + seconds * 1000) else panic("The tests' times are small.")
}

test "the clock stands still while it's paused, and a reading starts it again" {
  var run = Run(outage, wall(0))
  run.pause(wall(15))
  expect run.time(wall(100)) == 15
  expect run.play(:read_out(alarm), wall(100))
  expect run.time(wall(107)) == 22
}

test "a click that comes after its card was withdrawn does nothing" {
  var run = Run(outage, wall(0))
  expect run.play(:act(roll_back), wall(0))
  expect not run.play(:read_out(complaint), wall(60))
}

test "undoing a skip gives back just the time that was skipped" {
  var run = Run(outage, wall(0))
  expect run.play(:skip(10), wall(2)) and run.time(wall(5)) == 13
  run.undo(wall(5))
  expect run.time(wall(6)) == 6 and run.steps.is_empty()
}

test "undoing an action brings back the news that it withdrew" {
  var run = Run(outage, wall(0))
  expect run.play(:act(switch_over), wall(20)) and run.drill_at(35).offered().is_empty()
  run.undo(wall(35))
  expect on_offer(run.drill_at(35)) == ["Alarm", "Complaint"]
}

test "a lull runs past news that will be withdrawn" {
  var run = Run(outage, wall(0))
  expect run.drill_at(0).end_of_lull() == 10 and run.drill_at(10).end_of_lull() is none
  expect run.play(:act(switch_over), wall(1)) and run.drill_at(1).end_of_lull() == 50
  expect run.play(:read_out(thanks), wall(50)) and run.drill_at(50).end_of_lull() is none
}

test "the clock keeps within bounds when the device's is changed" {
  var run = Run(outage, wall(0))
  expect run.play(:read_out(alarm), wall(20))
  expect run.time(wall(-500)) == 20 and run.time(wall(900_000_000)) == max_seconds
}

test "a run that has stopped can't be changed" {
  var run = Run(outage, wall(0))
  expect run.play(:read_out(alarm), wall(20))
  run.stop(wall(30))
  run.undo(wall(31))
  run.resume(wall(32))
  expect not run.play(:act(roll_back), wall(33))
  expect run.steps.size == 1 and run.time(wall(99)) == 30
}

test "an action can't be unticked once the run has stopped" {
  var run = Run(outage, wall(0))
  expect run.play(:act(roll_back), wall(20))
  run.stop(wall(30))
  expect not run.untick(Taking { action: roll_back, number: 1, at: 20 }, wall(31))
    and run.steps.size == 1
}

test "an untick takes back just its own taking, even of two in one second" {
  var script = copy outage
  script.actions[0].times_at_most = 3

  var run = Run(script, wall(0))
  moves: List<Move> = [:act(roll_back), :note("Between"), :act(roll_back)]
  for move in moves { expect run.play(move, wall(5)) }

  // The last is a taking that another tab has unticked.
  (number, at, left) = each((1, 5, moves[1..]), (2, 5, moves[..2]), (1, 3, moves[..]))
  expect run.untick(Taking { action: roll_back, number, at }, wall(9))
  expect run.steps.map(it => it.move) == left
}

test "an absence pauses the clock only if it's over 15 minutes" {
  run = Run(outage, wall(0))
  expect run.abandoned_at(wall(40), wall(40 + 900)) is none
  expect run.abandoned_at(wall(40), wall(40 + 901)) == wall(40)

  // The page was last seen long before this run began.
  expect run.abandoned_at(wall(-5000), wall(1)) is none
}
