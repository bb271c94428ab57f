// What a run's moves mean.
part of run

// The drill once these moves have been made, or none if one of them can't be made at its second.
spec fn replayed(script: Script, steps: [Step]) -> Drill? {
  claim if result is some(drill) {
    identical(drill.script, script) and drill.now == end_of(steps)
  }

  // No card gets past a swamped team as brought forward unless Now was pressed on its inject.
  claim if result is some(drill) {
    every id in drill.brought_forward { steps.any(it => it.move == :bring_forward(id)) }
  }

  last = steps.last() else return at_start(script)
  after_step(try replayed(script, steps[..steps.size - 1]), last)
}

// This is optional only so that a recursive spec can call it (`stet doc PROVE-MORE.grows`).
fn at_start(script: Script) -> Drill? { Drill(script) }

fn after_step(take drill: Drill, step: Step) -> Drill? {
  drill.skip_to(step.at)
  if drill.now == step.at { played(drill, step.move) } else { none }
}

fn played(take drill: Drill, move: Move) -> Drill? {
  if drill.play(move) { drill } else { none }
}

fn skipped_to(take drill: Drill, time: Seconds) -> Drill {
  drill.skip_to(time)
  drill
}

spec fn Step.end(self) -> Int {
  if @move is :skip(to) { max(to, @at) } else { @at }
}

spec fn end_of(steps: [Step]) -> Int {
  if steps.last() is some(last) { last.end() } else { 0 }
}

spec fn are_in_order(steps: [Step]) -> Bool {
  every later in 0..steps.size {
    every earlier in 0..later { steps[earlier].end() <= steps[later].at }
  }
}

// Every move can be made again at its own second, and the stopwatch is behind none of them.
spec fn Run.is_sound(self) -> Bool {
  replayed(@script, @steps) is not none
    and are_in_order(@steps)
    and every step in @steps { step.end() * 1000 <= @banked }
}

proof fn earlier_moves_replay(script: Script, steps: [Step], count: Int) {
  require 0 <= count <= steps.size
  claim if replayed(script, steps) is not none { replayed(script, steps[..count]) is not none }

  if count < steps.size { earlier_moves_replay(script, steps[..steps.size - 1], count) }
}
