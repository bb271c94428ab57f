// The drill that's under way, and those that have ended. Every tab shares them.
import json { Json }
import storage
import ../rules/drill { Drill, Move }
import ../rules/run { Run }
import ../rules/script { Script }

data Runs { current: Run? = none, ended: List<Run> = [] }
Runs is Json

live runs = storage.slot("runs", Runs {}, area: :unsent, on.outside_change: @wall = Clock.now())

// The device's time, as of the latest tick or move.
var wall = Clock.now()

live time = @runs.value.current?.time(@wall) else 0
pub live drill: Drill? = @runs.value.current?.drill_at(@time)
pub live is_running = @runs.value.current?.watch is some(:running(_))
pub live ended = @runs.value.ended

task tick {
  run while @is_running

  loop {
    @wall = Clock.now()
    await sleep(250ms)
  }
}

pub fn start(script: Script) {
  @wall = Clock.now()
  fresh = Run(script, @wall)
  @runs.change(it => if it.current is none { it.current = fresh })
}

pub fn play(move: Move) {
  @wall = Clock.now()
  now = @wall
  @runs.change(it => if edit it.current is some(current) { _ = current.play(move, now) })
}

pub fn set_running(is_running: Bool) {
  @wall = Clock.now()
  now = @wall
  @runs.change(it => if edit it.current is some(current) {
    if is_running { current.resume(now) } else { current.pause(now) }
  })
}
