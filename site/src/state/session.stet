// The drill that's under way, and those that have ended. Every tab shares them.
import json { Json }
import storage
import widgets/toasts
import ../rules/drill { Drill, Move, Taking }
import ../rules/run { Run, last_seen_after }
import ../rules/script { Id, Script }
import ../rules/wording { move_text }
import ./auto_skip
import ./jotting

part timekeeping

data Runs { current: Run? = none, ended: List<Run> = [] }
Runs is Json

live runs = storage.slot("runs", Runs {}, area: :unsent, on.outside_change: read_clock())

pub live drill: Drill? = @runs.value.current?.drill_at(@time)
pub live current_start = @runs.value.current?.started_at
pub live end_of_lull = @drill?.end_of_lull()
pub live last_move = @runs.value.current?.steps.last()?.move
pub live is_unreadable = @runs.is_unreadable
pub live is_intact = @runs.value.current?.is_intact() else true
pub live ended = @runs.value.ended

// The seconds since she last did anything to the drill.
pub live quiet_for = @time - (@runs.value.current?.last_active() else 0)

pub fn start(script: Script) {
  fresh = Run(script, read_clock().now)
  @runs.change(it => if it.current is none { it.current = fresh })
}

// Another tab may have ended that drill already, and started the next.
pub fn finish(started_at: Moment) {
  glance = read_clock()
  last_note = Move.note(jotting.text)
  has_ended = @runs.change(it => {
    if it.current?.started_at != started_at { return false }
    var current = it.current.take() else return false
    now = glance.catch_up(edit current)
    _ = current.play(last_note, now)
    current.stop(now)
    it.ended.push(current)
    true
  })

  if has_ended { jotting.set("") }
}

pub fn add_note() {
  play(:note(jotting.text))
  jotting.set("")
}

pub fn forget(started_at: Moment) {
  @runs.change(it => it.ended.retain(other => other.started_at != started_at))
}

pub fn play(move: Move) { _ = change((current, now) => current.play(move, now)) }

// If another tab has just ticked the same box, that mustn't count as the team doing it again.
pub fn tick_off(action: Id, number: Int) {
  _ = change(
    (current, now) => current.times_taken(action) == number - 1 and current.play(:act(action), now)
  )
}

pub fn skip() { _ = change((current, now) => current.skip_lull(now)) }

pub fn undo() {
  @runs.read_again()
  move = copy (@last_move else return)
  toasts.show("Undid {move_text(@drill else return, move)}.")

  // Otherwise the page would at once make the same skip again.
  if move is :skip(_) { auto_skip.set_on(false) }

  // She may only be undoing it to get at an earlier move.
  if move is :note(text) { jotting.put_back(text) }
  _ = change((current, now) => current.undo(now))
}

// While she was being asked, another tab may have ended that drill and started the next.
pub fn untick(started_at: Moment, taking: Taking) {
  is_refused =
    change((current, now) => current.started_at == started_at and not current.untick(taking, now))
  if is_refused == true {
    toasts.show("That action led to news that you've since used. Undo that first.")
  }
}

pub fn set_running(is_running: Bool) {
  _ = change((current, now) => if is_running { current.resume(now) } else { current.pause(now) })
}

// Changes the newest saved run. The result is none if another tab has just ended it.
fn change_run<R: Owned>(make_change: pure fn(edit Run) -> R) -> R? {
  @runs.change(it => if edit it.current is some(current) {
    some(make_change(edit current))
  } else {
    none
  })
}
