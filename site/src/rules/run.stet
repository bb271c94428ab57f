// One sitting at the table: a script, a stopwatch and the moves that were made. Only this is saved.
// The drill is worked out from it, so a reload or an undo can't leave one half changed.
import json { Json }
import ./drill { Drill, Move, Taking, answering_move }
import ./responses { Reading }
import ./script { Id, Script }
import ./seconds { Seconds, max_seconds }

part replay
part run_rules

// A phone's screen may lock for a while in the middle of a drill, but not for this long.
const longest_absence = 15m

type Milliseconds = Int where 0 <= it <= max_seconds * 1000

pub data Step { at: Seconds, move: Move }

pub type Watch = running(since: Moment) | paused | stopped

pub type Run {
  pub readonly script: Script,
  pub readonly started_at: Moment,
  pub readonly steps: List<Step> = [],
  pub readonly watch: Watch,
  // What the stopwatch showed when the run was last changed.
  banked: Milliseconds = 0,
}
  // No move is ever left that the replay would ignore, or make at another second.
  claim every pub method {
    if (old self).is_sound() { @is_sound() }
  }

  // Nothing that's done to the stopwatch changes the moves.
  claim every pub method except [play, skip_lull, undo, untick] { @steps == old @steps }

  // A run that has stopped never changes.
  claim every pub method {
    if old @watch is :stopped { identical(self, old self) }
  }

pub Run is Json

pub fn Run.new(script: Script, now: Moment) -> Run {
  claim if Drill(script) returns _ { result.is_sound() }

  Run { script, started_at: now, watch: :running(now) }
}

pub fn Run.time(self, now: Moment) -> Seconds {
  // Whatever the device's clock says, the drill's is behind no move.
  claim if @is_sound() {
    every step in @steps { step.end() <= result }
  }

  @elapsed(now) / 1000
}

// While it runs, the drill's clock keeps pace with the device's, until it has run for a day.
pub proof fn keeps_pace(run: Run, now: Moment, later: Moment, seconds: Seconds) {
  require run.watch is :running(since) and since <= now and later - now == 1s * seconds
  claim run.time(later) == min(run.time(now) + seconds, max_seconds)
}

pub fn Run.drill_at(self, time: Seconds) -> Drill {
  // It's what every move leaves, with only time passing since the latest.
  claim if replayed(@script, @steps) is some(latest) { identical(result, skipped_to(latest, time)) }
  claim if replayed(@script, @steps) is some(latest) {
    result.now == max(time, end_of(@steps))
      and identical(result.responses, latest.responses)
      and if time <= latest.now { identical(result, latest) }
  }

  var drill = Drill(@script)
  for done, step in @steps {
    invariant if replayed(@script, @steps[..done]) is some(it) { identical(drill, it) }

    drill.skip_to(step.at)
    _ = drill.play(step.move)
  }

  drill.skip_to(time)
  drill
}

// The drill as it was when the run stopped.
pub fn Run.final_drill(self) -> Drill { @drill_at(@banked / 1000) }

// The move is judged by the drill as it is at `now`, and not as it was last drawn.
pub fn Run.play(edit self, move: Move, now: Moment) -> Bool {
  claim if not result { identical(self, old self) }

  // It's taken just if it applies, and is saved under the second that the clock shows.
  spec step = Step { at: (old self).time(now), move }
  claim result
    == (old @watch is not :stopped and played((old self).drill_at(step.at), move) is not none)
  claim if result and (old self).is_sound() {
    @steps == old @steps + [step]
      and @time(now) == step.end()
      and identical(replayed(@script, @steps), played((old self).drill_at(step.at), move))
  }

  claim if result and move is :read_out(_) { @watch == :running(now) }

  // No other move restarts a paused clock.
  claim if old @watch is :paused and move is not :read_out(_) { @watch is :paused }

  var drill = @drill_at(@time(now))
  at = drill.now
  if @watch is :stopped or not drill.play(move) { return false }

  @steps.push(Step { at, move })
  @set_elapsed(max(@elapsed(now), drill.now * 1000), now)

  // This keeps the proof quick.
  prove @watch is :paused or @watch == :running(now)

  // If the clock stood still after a reading, the team's thinking would go uncounted.
  if move is :read_out(_) { @resume(now) }
  true
}

pub fn Run.skip_lull(edit self, now: Moment) -> Bool {
  spec lull_end = (old self).drill_at((old self).time(now)).end_of_lull()
  claim result == (old @watch is not :stopped and lull_end is not none)
  claim if result and (old self).is_sound() and lull_end is some(end) {
    @time(now) == end
      and identical(
        replayed(@script, @steps),
        played((old self).drill_at((old self).time(now)), :skip(end)),
      )
  }

  @drill_at(@time(now)).end_of_lull() is some(end) and @play(:skip(end), now)
}

// Takes back the latest move. The clock runs on, but loses any time that the move skipped.
pub fn Run.undo(edit self, now: Moment) {
  claim if (old self).is_sound() and @watch is not :stopped and (old @steps).last() is some(last) {
    @steps + [last] == old @steps and @time(now) == (old self).time(now) - (last.end() - last.at)
  }

  if @watch is :stopped { return }
  step = @steps.pop() else return
  skipped = if step.move is :skip(to) { to - step.at } else { 0 }
  @set_elapsed(@elapsed(now) - skipped * 1000, now)
}

pub fn Run.times_taken(self, action: Id) -> Int { @steps.count(it => it.move == :act(action)) }

// Takes back one taking that was ticked by mistake, however long ago. Returns false if a later move
// depends on it, since news that was read out on the strength of it can't be unsaid.
pub fn Run.untick(edit self, taking: Taking, now: Moment) -> Bool {
  claim if not result { identical(self, old self) }

  // The other moves keep their seconds, and the clock loses no time.
  spec kept = without(old @steps, taking)
  claim if result {
    @steps == kept
      and identical(@script, old @script)
      and @time(now) == (old self).time(now)
      and @watch == if old @watch is :paused { :paused } else { :running(now) }
  }

  claim if @watch is not :stopped and replayed(@script, kept) is not none { result }

  others = without(@steps, taking)
  if @watch is :stopped or not can_replay(@script, others) { return false }
  @steps = others
  @set_elapsed(@elapsed(now), now)
  true
}

// Another tab may have unticked an earlier taking, so its second has to match as well as its
// number.
fn without(steps: [Step], taking: Taking) -> List<Step> {
  claim every i in 0..steps.size {
    if is_taking(steps, i, taking) { result == steps.without(i) }
  }

  claim result == steps or any i in 0..steps.size { is_taking(steps, i, taking) }

  var others: List<Step> = steps, number = 0
  for position, step in steps {
    if step.move != :act(taking.action) { continue }
    number += 1
    if number == taking.number and step.at == taking.at {
      _ = others.remove(position)
      break
    }
  }

  others
}

spec fn is_taking(steps: [Step], position: Int, taking: Taking) -> Bool {
  steps.get(position) == Step { at: taking.at, move: :act(taking.action) }
    and steps[..position].count(it => it.move == :act(taking.action)) == taking.number - 1
}

// It's false of a run that was damaged in storage, or that a version with other rules saved.
pub fn Run.is_intact(self) -> Bool { can_replay(@script, @steps) }

fn can_replay(script: Script, steps: [Step]) -> Bool {
  claim result == (replayed(script, steps) is not none)

  var drill = Drill(script)
  for done, step in steps {
    invariant replayed(script, steps[..done]) is some(it) and identical(drill, it)

    proof earlier_moves_replay(script, steps, done + 1)
    drill.skip_to(step.at)
    if drill.now != step.at or not drill.play(step.move) { return false }
  }

  true
}

// The drill's time when a move was last made or taken back, or the clock was last stopped or set.
pub fn Run.last_active(self) -> Seconds { @banked / 1000 }

// When the page was left, if its clock has been running unwatched for too long since.
pub fn Run.abandoned_at(self, last_seen: Moment?, now: Moment) -> Moment? {
  :running(since) = @watch else return none
  left_at = max(since, last_seen else since)
  if now - left_at > longest_absence { left_at } else { none }
}

pub fn Run.pause_if_abandoned(edit self, last_seen: Moment?, now: Moment) {
  // None of an absence of over 15 minutes counts, and a shorter one changes nothing.
  claim if old @watch is :running(since) {
    left_at = max(since, last_seen else since)
    if now - left_at > 15m {
      @watch is :paused and @time(now) == (old self).time(left_at)
    } else {
      identical(self, old self)
    }
  }

  if @abandoned_at(last_seen, now) is some(left_at) { @pause(left_at) }
}

// What to note as the time when the clock was last seen running. After a crash, `shown` may be an
// older copy of the run, or none, and the absence has to be there still when the newest comes back.
pub fn last_seen_after(shown: Run?, last_seen: Moment?, now: Moment) -> Moment? {
  // If the page has been closed for over 15 minutes, opening it notes no later time.
  claim every closed_at: Moment {
    is_from_before = (last_seen else closed_at) <= closed_at
      and if shown is some(run) and run.watch is :running(since) { since <= closed_at }
    if is_from_before and now - closed_at > 15m { result == last_seen }
  }

  if shown is some(run) and run.watch is :running(_) and run.abandoned_at(last_seen, now) is none {
    return now
  }

  // It follows a device's clock that's set back, or the next stretch would make up for that jump.
  min(try last_seen, now)
}

// The device's clock has been set back from `last_seen` to `now`. The stopwatch goes on from what
// it showed then, or a team's thinking time would be lost.
pub fn Run.carry_on(edit self, last_seen: Moment, now: Moment) {
  claim @time(now) == (old self).time(last_seen)

  @set_elapsed(@elapsed(last_seen), now)
}

pub fn Run.pause(edit self, now: Moment) {
  claim every later: Moment { @time(later) == (old self).time(now) }

  @set_elapsed(@elapsed(now), now)
  if @watch is :running(_) { @watch = :paused }
}

pub fn Run.resume(edit self, now: Moment) {
  claim @time(now) == (old self).time(now)
  claim @watch == if old @watch is :paused { :running(now) } else { old @watch }

  if @watch is :paused { @watch = :running(now) }
}

pub fn Run.stop(edit self, now: Moment) {
  claim @watch is :stopped and @banked / 1000 == (old self).time(now)

  @pause(now)
  @watch = :stopped
}

// The device's clock may be set back, and the drill's mustn't then go back past a move.
fn Run.elapsed(self, now: Moment) -> Milliseconds {
  :running(since) = @watch else return @banked
  @banked + (now - since).ms().clamp(0, max_seconds * 1000 - @banked)
}

fn Run.set_elapsed(edit self, elapsed: Int, now: Moment) {
  @banked = elapsed.clamp(0, max_seconds * 1000)
  if @watch is :running(_) { @watch = :running(now) }
}
