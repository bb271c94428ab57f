// Plays a script through with no team, to show the facilitator where it leads.
import ./drill { Drill }
import ./script { Script }
import ./seconds { max_seconds }

// How many seconds the forecast runs on after the last thing that happens.
const tail = 60

// Every inject is read as soon as it's offered, and is set aside so that none is held back.
pub fn if_nobody_acts(script: Script) -> Drill {
  var drill = Drill(script)
  loop {
    while drill.offered().first()?.id is some(id) {
      _ = drill.read_out(id)
      if drill.responses.awaited().last() is some(open) { _ = drill.set_aside(id, open.nth) }
    }

    drill.skip_to(drill.end_of_lull() else break)
  }

  drill.skip_to(min(drill.now + tail, max_seconds))
  drill
}
