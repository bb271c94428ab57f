// Steps that the tests of the rules share, to play a drill by hand and read it back.
import ./debrief
import ./drill { Drill, Move }
import ./script { Script }
import ./wording { card_title }

// Makes each move at its second. Every one of them has to apply.
pub fn play_all(edit drill: Drill, moves: [(Int, Move)]) {
  for (second, move) in moves {
    drill.skip_to(second)
    expect drill.play(move)
  }
}

pub fn drill_after(script: Script, moves: [(Int, Move)]) -> Drill {
  var drill = Drill(script)
  play_all(edit drill, moves)
  drill
}

pub fn on_offer(drill: Drill) -> List<Text> {
  drill.offered().map(it => card_title(drill.script, drill.card(it.id)))
}

// Each card's title, when it came due and what became of it.
pub fn rows(drill: Drill) -> List<Text> {
  debrief.clue_rows(drill).map(it => "{it.title}, {it.due}: {it.outcome}")
}
