// The drill that's under way, and those that have ended. Every tab shares them.
import json { Json }
import storage
import widgets/toasts
import ../rules/drill { Drill, Move, Taking }
import ../rules/run { Run, last_seen_after }
import ../rules/script { Id, Script }
import ../rules/wording { move_text }
import ./auto_skip
import ./jotting

// Another tab may have read the same clock a moment later, which doesn't mean that it was set back.
const jitter = 1s

// After a crash the page opens on older saves, and gets the newest back well within this time.
const recovery_time = 2s

data Runs { current: Run? = none, ended: List<Run> = [] }
Runs is Json

live runs = storage.slot("runs", Runs {}, area: :unsent, on.outside_change: read_clock())

// Earlier versions kept `last_seen` where a crash could lose minutes of it.
live seen_by_old_version = storage.slot<Moment?>("last-seen", none, shows_notice: false)

// When any tab last saw the clock running. It has its own slot, so that saving it can never
// overwrite a move from another tab.
live last_seen =
  storage.slot<Moment?>("last-seen", @seen_by_old_version.value, area: :unsent, shows_notice: false)

// The device's time, as of the latest tick or move.
var wall = Clock.now()

// The clock stands still from here even before that pause is saved, whichever copy of the run turns
// up.
live left_at = @runs.value.current?.abandoned_at(@last_seen.value, @wall)

live time = @runs.value.current?.time(@left_at else @wall) else 0
pub live drill: Drill? = @runs.value.current?.drill_at(@time)
pub live current_start = @runs.value.current?.started_at
pub live is_running = @runs.value.current?.watch is some(:running(_)) and @left_at is none
pub live end_of_lull = @drill?.end_of_lull()
pub live last_move = @runs.value.current?.steps.last()?.move
pub live is_unreadable = @runs.is_unreadable
pub live is_intact = @runs.value.current?.is_intact() else true
pub live ended = @runs.value.ended

// The seconds since she last did anything to the drill.
pub live quiet_for = @time - (@runs.value.current?.last_active() else 0)

task tick {
  restart on @is_running

  while @is_running {
    tell_of_absence.stop()
    read_clock()
    await sleep(250ms)
  }
}

task pause_for_absence {
  run while @left_at is not none

  tell_of_absence()

  // The newest saves may yet show that she left later, or wasn't away for so long.
  await sleep(recovery_time)
  now = read_clock()
  seen = @last_seen.value
  _ = change_run(current => current.pause_if_abandoned(seen, now))
}

// Only a toast with a button can be taken down again, once it's no longer true.
action tell_of_absence() {
  skip if running

  notice = "You were away, so the clock is paused where you left it."
  _ = await toasts.show_with_button(notice, "OK", duration: 0s)
}

// All that follows the device's clock reads it here, so that nothing acts on a jump in it before
// the stopwatch has been put right.
fn read_clock() -> ignorable Moment {
  now = Clock.now()
  is_recent = @last_seen.value is some(seen) and seen - jitter <= now < seen + 5s
  if not is_recent { check_in(now) }
  @wall = now
  now
}

fn check_in(now: Moment) {
  shown = @runs.value.current

  // Only one tab gets the earlier time, so no jump is made up for twice.
  seen = @last_seen.change(it => replace(edit it, last_seen_after(shown, it, now))) else return
  if now < seen - jitter { _ = change_run(current => current.carry_on(seen, now)) }
}

pub fn start(script: Script) {
  fresh = Run(script, read_clock())
  @runs.change(it => if it.current is none { it.current = fresh })
}

// Another tab may have ended that drill already, and started the next.
pub fn finish(started_at: Moment) {
  now = read_clock()
  seen = @last_seen.value
  last_note = Move.note(jotting.text)
  has_ended = @runs.change(it => {
    if it.current?.started_at != started_at { return false }
    var current = it.current.take() else return false
    current.pause_if_abandoned(seen, now)
    _ = current.play(last_note, now)
    current.stop(now)
    it.ended.push(current)
    true
  })

  if has_ended { jotting.set("") }
}

pub fn add_note() {
  play(:note(jotting.text))
  jotting.set("")
}

pub fn forget(started_at: Moment) {
  @runs.change(it => it.ended.retain(other => other.started_at != started_at))
}

pub fn play(move: Move) { _ = change((current, now) => current.play(move, now)) }

// If another tab has just ticked the same box, that mustn't count as the team doing it again.
pub fn tick_off(action: Id, nth: Int) {
  _ = change(
    (current, now) => current.times_taken(action) == nth - 1 and current.play(:act(action), now)
  )
}

pub fn skip() { _ = change((current, now) => current.skip_lull(now)) }

pub fn undo() {
  @runs.read_again()
  move = copy (@last_move else return)
  toasts.show("Undid {move_text(@drill else return, move)}.")

  // Otherwise the page would at once make the same skip again.
  if move is :skip(_) { auto_skip.set_on(false) }

  // She may only be undoing it to get at an earlier move.
  if move is :note(text) { jotting.put_back(text) }
  _ = change((current, now) => current.undo(now))
}

// While she was being asked, another tab may have ended that drill and started the next.
pub fn untick(started_at: Moment, taking: Taking) {
  is_refused =
    change((current, now) => current.started_at == started_at and not current.untick(taking, now))
  if is_refused == true {
    toasts.show("That action led to news that you've since used. Undo that first.")
  }
}

pub fn set_running(is_running: Bool) {
  _ = change((current, now) => if is_running { current.resume(now) } else { current.pause(now) })
}

fn change<R: Owned>(make_change: pure fn(edit Run, Moment) -> R) -> R? {
  now = read_clock()
  seen = @last_seen.value
  if @left_at is not none { tell_of_absence() }
  change_run(current => {
    current.pause_if_abandoned(seen, now)
    make_change(edit current, now)
  })
}

// Changes the newest saved run. The result is none if another tab has just ended it.
fn change_run<R: Owned>(make_change: pure fn(edit Run) -> R) -> R? {
  @runs.change(it => if edit it.current is some(current) {
    some(make_change(edit current))
  } else {
    none
  })
}
