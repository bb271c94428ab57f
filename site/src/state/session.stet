// The drill that's under way, and those that have ended. Every tab shares them.
import json { Json }
import storage
import widgets/toasts
import ../rules/drill { Drill, Move, Taking }
import ../rules/run { Run }
import ../rules/script { Id, Script }
import ../rules/wording { move_text }

// How many seconds of quiet make a lull that the page may skip by itself.
pub const patience = 20

// Another tab may have read the same clock a moment later, which doesn't mean that it was set back.
const jitter = 1s

data Runs { current: Run? = none, ended: List<Run> = [] }
Runs is Json

live runs = storage.slot("runs", Runs {}, area: :unsent, on.outside_change: read_clock())

// When any tab last saw the clock running. It has its own slot, so that saving it can never
// overwrite a move from another tab.
live last_seen = storage.slot<Moment?>("last-seen", none, shows_notice: false)

// A note that has been typed but not yet added.
live saved_jotting = storage.slot("jotting", "", shows_notice: false)

// The device's time, as of the latest tick or move.
var wall = Clock.now()

pub var skips_lulls = false

live time = @runs.value.current?.time(@wall) else 0
pub live drill: Drill? = @runs.value.current?.drill_at(@time)
pub live current_start = @runs.value.current?.started_at
pub live is_running = @runs.value.current?.watch is some(:running(_))
pub live end_of_lull = @drill?.end_of_lull()
pub live last_move = @runs.value.current?.steps.last()?.move
pub live jotting = @saved_jotting.value
pub live is_unreadable = @runs.is_unreadable
pub live is_intact = @runs.value.current?.is_intact() else true
pub live ended = @runs.value.ended

// The seconds until the page skips by itself. It won't while the team has a clue to think about.
pub live auto_skip_in: Int? = if @skips_lulls
    and @is_running
    and @end_of_lull is not none
    and @drill?.is_team_idle() == true {
  max(0, (@runs.value.current?.last_active() else 0) + patience - @time)
} else {
  none
}

task skip_lulls {
  restart on @auto_skip_in

  if @auto_skip_in == 0 { skip() }
}

task tick {
  restart on @is_running

  while @is_running {
    read_clock()
    await sleep(250ms)
  }
}

// All that follows the device's clock reads it here, so that nothing acts on a jump in it before
// the stopwatch has been put right.
fn read_clock() -> ignorable Moment {
  now = Clock.now()
  is_recent = @last_seen.value is some(seen) and seen - jitter <= now < seen + 5s
  if not is_recent { check_in(now) }
  @wall = now
  now
}

fn check_in(now: Moment) {
  // Only one tab gets the earlier time, so no jump is made up for twice.
  seen = @last_seen.change(it => replace(edit it, now)) else return
  if now < seen - jitter {
    _ = change_run(current => current.carry_on(seen, now))
  } else if @runs.value.current?.abandoned_at(seen, now) is some(left_at) {
    _ = change_run(current => current.pause(left_at))
    toasts.show("You were away, so the clock is paused where you left it.", duration: 0s)
  }
}

pub fn start(script: Script) {
  fresh = Run(script, read_clock())
  @runs.change(it => if it.current is none { it.current = fresh })
}

// Another tab may have ended that drill already, and started the next.
pub fn finish(started_at: Moment) {
  now = read_clock()
  last_note = Move.note(@jotting)
  has_ended = @runs.change(it => {
    if it.current?.started_at != started_at { return false }
    var current = it.current.take() else return false
    _ = current.play(last_note, now)
    current.stop(now)
    it.ended.push(current)
    true
  })

  if has_ended { jot("") }
}

pub fn jot(text: Str) { @saved_jotting.set(text) }

pub fn add_note() {
  play(:note(@jotting))
  jot("")
}

pub fn forget(started_at: Moment) {
  @runs.change(it => it.ended.retain(other => other.started_at != started_at))
}

pub fn play(move: Move) { _ = change((current, now) => current.play(move, now)) }

// If another tab has just ticked the same box, that mustn't count as the team doing it again.
pub fn tick_off(action: Id, nth: Int) {
  _ = change(
    (current, now) => current.times_taken(action) == nth - 1 and current.play(:act(action), now)
  )
}

pub fn skip() { _ = change((current, now) => current.skip_lull(now)) }

pub fn set_skips_lulls(is_on: Bool) { @skips_lulls = is_on }

pub fn undo() {
  @runs.read_again()
  move = copy (@last_move else return)
  toasts.show("Undid {move_text(@drill else return, move)}.")

  // Otherwise the page would at once make the same skip again.
  if move is :skip(_) { @skips_lulls = false }

  // She may only be undoing it to get at an earlier move.
  if move is :note(text) { jot("{text.trim()} {@jotting}".trim()) }
  _ = change((current, now) => current.undo(now))
}

pub fn untick(taking: Taking) {
  if change((current, now) => current.untick(taking, now)) == false {
    toasts.show("That action led to news that you've since used. Undo that first.")
  }
}

pub fn set_running(is_running: Bool) {
  _ = change((current, now) => if is_running { current.resume(now) } else { current.pause(now) })
}

fn change<R: Owned>(make_change: pure fn(edit Run, Moment) -> R) -> R? {
  now = read_clock()
  change_run(current => make_change(edit current, now))
}

// Changes the newest saved run. The result is none if another tab has just ended it.
fn change_run<R: Owned>(make_change: pure fn(edit Run) -> R) -> R? {
  @runs.change(it => if edit it.current is some(current) {
    some(make_change(edit current))
  } else {
    none
  })
}
