// The drill that's under way, and those that have ended. Every tab shares them.
import json { Json }
import storage
import widgets/toasts
import ../rules/drill { Drill, Move }
import ../rules/run { Run }
import ../rules/script { Id, Script }

data Runs { current: Run? = none, ended: List<Run> = [] }
Runs is Json

live runs = storage.slot("runs", Runs {}, area: :unsent, on.outside_change: @wall = Clock.now())

// The device's time, as of the latest tick or move.
var wall = Clock.now()

live time = @runs.value.current?.time(@wall) else 0
pub live drill: Drill? = @runs.value.current?.drill_at(@time)
pub live is_running = @runs.value.current?.watch is some(:running(_))
pub live ended = @runs.value.ended

task tick {
  run while @is_running

  loop {
    @wall = Clock.now()
    await sleep(250ms)
  }
}

pub fn start(script: Script) {
  @wall = Clock.now()
  fresh = Run(script, @wall)
  @runs.change(it => if it.current is none { it.current = fresh })
}

pub fn play(move: Move) { _ = change((current, now) => current.play(move, now)) }

// The next card slides under the pointer, so a double click would act on that one too.
pub fn play_once(click: PointerEvent, move: Move) {
  if click.click_count <= 1 { play(move) }
}

pub fn untick(action: Id) {
  if change((current, _) => current.untick(action)) == false {
    toasts.show("That action led to news that you've since used. Undo that first.")
  }
}

pub fn set_running(is_running: Bool) {
  _ = change((current, now) => if is_running { current.resume(now) } else { current.pause(now) })
}

// Changes the newest saved run. The result is none if another tab has just ended it.
fn change<R: Owned>(make_change: pure fn(edit Run, Moment) -> R) -> R? {
  now = Clock.now()
  @wall = now
  @runs.change(it => if edit it.current is some(current) {
    some(make_change(edit current, now))
  } else {
    none
  })
}
