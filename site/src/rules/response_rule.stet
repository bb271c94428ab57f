// The rule about response times, from one end to the other.
import ./drill { Drill }
import ./script { Id }
import ./seconds { Seconds }

// In any drill, a clue is read out, time passes, and the team answers it. However long it had been
// due or held back, their time is just what passed since the reading.
pub fn is_timed_from_the_reading(
  take drill: Drill,
  inject: Id,
  action: Id,
  later: Seconds,
) -> Bool {
  claim result

  read_at = drill.now
  position = drill.responses.readings.size
  if later < read_at or not drill.read_out(inject) { return true }

  reading = drill.responses.readings[position]
  if not reading.is_unanswered() or not reading.answers.has(action) { return true }

  drill.skip_to(later)
  if not drill.act(action) { return true }

  drill.responses.readings[position].response_time() == later - read_at
}
