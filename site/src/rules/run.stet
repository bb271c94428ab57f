// One sitting at the table: a script, a stopwatch and the moves that were made. Only this is saved.
// The drill is worked out from it, so a reload or an undo can't leave one half changed.
import json { Json }
import ./drill { Drill, Move }
import ./script { Id, Script }
import ./seconds { Seconds, max_seconds }

// A phone's screen may lock for a while in the middle of a drill, but not for this long.
const longest_absence = 15m

type Milliseconds = Int where 0 <= it <= max_seconds * 1000

pub data Step { at: Seconds, move: Move }

pub type Watch = running(since: Moment) | paused | stopped

pub type Run {
  pub readonly script: Script,
  pub readonly started_at: Moment,
  pub readonly steps: List<Step> = [],
  pub readonly watch: Watch,
  // What the stopwatch showed when it was last started or stopped.
  banked: Milliseconds = 0,
}

pub Run is Json

pub fn Run.new(script: Script, now: Moment) -> Run {
  Run { script, started_at: now, watch: :running(now) }
}

pub fn Run.time(self, now: Moment) -> Seconds { @elapsed(now) / 1000 }

pub fn Run.drill_at(self, time: Seconds) -> Drill {
  var drill = Drill(@script)
  for step in @steps {
    drill.skip_to(step.at)
    _ = drill.play(step.move)
  }

  drill.skip_to(time)
  drill
}

// The drill as it was when the run stopped.
pub fn Run.final_drill(self) -> Drill { @drill_at(@banked / 1000) }

// The move is judged by the drill as it is at `now`, and not as it was last drawn.
pub fn Run.play(edit self, move: Move, now: Moment) -> Bool {
  claim if not result { identical(self, old self) }

  var drill = @drill_at(@time(now))
  at = drill.now
  if @watch is :stopped or not drill.play(move) { return false }

  @steps.push(Step { at, move })
  @set_elapsed(max(@elapsed(now), drill.now * 1000), now)

  // If the clock stood still after a reading, the team's thinking would go uncounted.
  if move is :read_out(_) { @resume(now) }
  true
}

pub fn Run.skip_lull(edit self, now: Moment) -> Bool {
  @drill_at(@time(now)).end_of_lull() is some(end) and @play(:skip(end), now)
}

// Takes back the latest move. The clock runs on, but loses any time that the move skipped.
pub fn Run.undo(edit self, now: Moment) {
  if @watch is :stopped { return }
  step = @steps.pop() else return
  if step.move is :skip(to) { @set_elapsed(@elapsed(now) - (to - step.at) * 1000, now) }
}

// Takes back an action that was ticked by mistake, however long ago. Returns false if a later move
// depends on it, since news that was read out on the strength of it can't be unsaid.
pub fn Run.untick(edit self, action: Id) -> Bool {
  claim if not result { identical(self, old self) }

  others = @steps.filter(step => step.move != :act(action))
  if @watch is :stopped or not can_replay(@script, others) { return false }
  @steps = others
  true
}

fn can_replay(script: Script, steps: [Step]) -> Bool {
  var drill = Drill(script)
  for step in steps {
    drill.skip_to(step.at)
    if not drill.play(step.move) { return false }
  }

  true
}

// The drill's time when the latest move was over.
pub fn Run.last_active(self) -> Seconds {
  step = @steps.last() else return 0
  if step.move is :skip(to) { to } else { step.at }
}

// When the page was left, if its clock has been running unwatched for too long since.
pub fn Run.abandoned_at(self, last_seen: Moment, now: Moment) -> Moment? {
  :running(since) = @watch else return none
  left_at = max(since, last_seen)
  if now - left_at > longest_absence { left_at } else { none }
}

// The device's clock has been set back from `last_seen` to `now`. The stopwatch goes on from what
// it showed then, or a team's thinking time would be lost.
pub fn Run.carry_on(edit self, last_seen: Moment, now: Moment) {
  @set_elapsed(@elapsed(last_seen), now)
}

pub fn Run.pause(edit self, now: Moment) {
  @set_elapsed(@elapsed(now), now)
  if @watch is :running(_) { @watch = :paused }
}

pub fn Run.resume(edit self, now: Moment) {
  if @watch is :paused { @watch = :running(now) }
}

pub fn Run.stop(edit self, now: Moment) {
  @pause(now)
  @watch = :stopped
}

// The device's clock may be set back, and the drill's mustn't then go back past a move.
fn Run.elapsed(self, now: Moment) -> Milliseconds {
  :running(since) = @watch else return @banked
  @banked + (now - since).ms().clamp(0, max_seconds * 1000 - @banked)
}

fn Run.set_elapsed(edit self, elapsed: Int, now: Moment) {
  @banked = elapsed.clamp(0, max_seconds * 1000)
  if @watch is :running(_) { @watch = :running(now) }
}
