// Plays random moves against random scripts. These have only three of each thing, so that cues,
// needs and times keep running into each other.
import random
import ./drill { Drill, Move }
import ./run { Run }
import ./script { Action, Consequence, Cue, Fact, Inject, Script, State, Timing }

fn some_states(edit rng: random.Rng) -> List<State> {
  List.filled_by(rng.below(3), _ => State { fact: rng.below(3), is_trouble: rng.below(2) == 0 })
}

fn some_timing(edit rng: random.Rng) -> Timing {
  cue: Cue = match rng.below(5) {
    0 => :action(10 + rng.below(3))
    1 => :reading(30 + rng.below(3))
    2 => :change(State { fact: rng.below(3), is_trouble: rng.below(2) == 0 })
    else => :start
  }

  Timing { cue, delay: rng.below(4) * 5 }
}

pub fn some_script(edit rng: random.Rng) -> Script {
  var script = Script { title: "Tangle", capacity: 1 + rng.below(2) }
  for n in 0..3 {
    starts_in_trouble = rng.below(2) == 0
    script.facts.push(Fact { id: n, name: "Fact", fine: "Up", trouble: "Down", starts_in_trouble })
    script.actions.push(Action {
      id: 10 + n,
      title: "Action",
      sets: some_states(edit rng),
      times_at_most: 1 + rng.below(3),
    })

    script.consequences.push(Consequence {
      id: 20 + n,
      title: "Consequence",
      timing: some_timing(edit rng),
      needs: some_states(edit rng),
      sets: some_states(edit rng),
      times_at_most: 1 + rng.below(3),
    })

    script.injects.push(Inject {
      id: 30 + n,
      title: "Inject",
      timing: some_timing(edit rng),
      needs: some_states(edit rng),
      waits: rng.below(2) == 0,
      is_urgent: rng.below(4) == 0,
      answers: List.filled_by(rng.below(3), _ => 10 + rng.below(3)),
      times_at_most: 1 + rng.below(3),
      comes_back_after: if rng.below(2) == 0 { 1 + rng.below(3) * 2 } else { none },
    })
  }

  script
}

pub fn some_move(edit rng: random.Rng, drill: Drill) -> Move {
  inject = 30 + rng.below(3)
  match rng.below(14) {
    0 | 1 => :act(10 + rng.below(3))
    2 => :postpone(inject)
    3 => :drop(inject)
    4 => :mark_answered(inject)
    5 => :set_aside(inject)
    6 => :hold_news(rng.below(2) == 0)
    7 | 8 => :skip(drill.end_of_lull() else 0)
    9 | 10 => :bring_forward(inject)
    else => :read_out(inject)
  }
}

// Counts from the log alone, and goes by each item's own limit.
pub fn expect_within_limits(drill: Drill) {
  events = drill.entries.map(it => it.event)
  for action in drill.script.actions {
    expect events.count(it => it is :acted(id, _) and id == action.id) <= action.times_at_most
  }

  for consequence in drill.script.consequences {
    expect events.count(it => it == :happened(consequence.id)) <= consequence.times_at_most
  }

  for inject in drill.script.injects {
    endings = events.count(
      it => it is :read_out(card) | :dropped(card) | :withdrawn(card, _)
        and card.inject == inject.id
    )
    expect endings + drill.tray.count(it => it.id == inject.id) <= inject.times_at_most
  }
}

// Follows the facts through the log alone, and checks each reading against them.
pub fn expect_only_true_news(drill: Drill) {
  var is_trouble = drill.script.facts.map(it => it.starts_in_trouble)
  for entry in drill.entries {
    if entry.event is :changed(state) { is_trouble[state.fact] = state.is_trouble }
    if entry.event is :read_out(card) {
      expect drill.script.injects[card.inject - 30].needs.all(
        it => is_trouble[it.fact] == it.is_trouble
      )
    }
  }
}

test "a run that skips and replays agrees with a drill that sits through every second" (seed: u32) {
  var rng = random.new(seed), wall = Clock.now()
  script = some_script(edit rng)
  var run = Run(script, wall), patient = Drill(script)

  for _ in 0..25 {
    pause = rng.below(3)
    wall += 1s * pause
    patient.wait_until(patient.now + pause)
    move = some_move(edit rng, patient)
    was_played = run.play(move, wall)

    if move is :skip(to) {
      while patient.now < to {
        expect patient.offered().is_empty()  // A skip passes over no news.
        patient.wait_until(patient.now + 1)
      }
    } else {
      expect patient.play(move) == was_played
    }
  }

  replayed = run.drill_at(run.time(wall))
  expect replayed.entries.filter(it => it.event is not :skipped(_)) == patient.entries
  expect (replayed.now, replayed.facts, replayed.responses)
    == (patient.now, patient.facts, patient.responses)
  expect_only_true_news(replayed)
  expect_within_limits(replayed)
}
