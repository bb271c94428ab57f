import ./by_hand { drill_after }
import ./script { Inject, Script }
import ./small_outage { apologize, outage, roll_back, switch_over }

fn clue(id: Int, title: Str, answers: [Int]) -> Inject {
  Inject { id, title, answers: answers.map(it => it), is_urgent: true }
}

test "the report gives each clue's outcome, and credits only the move that answered it" {
  injects = [
    clue(30, "A", [roll_back, switch_over]),
    clue(31, "B", [switch_over]),
    clue(32, "C", [apologize]),
    clue(33, "D", [roll_back]),
    clue(34, "E", [apologize]),
    clue(35, "F", [apologize]),
    clue(36, "G", []),
  ]
  drill = drill_after(Script { ..outage, injects, consequences: [] }, [
    (1, :read_out(30)),
    (2, :skip(30)),
    (41, :act(roll_back)),
    (42, :read_out(31)),
    (43, :read_out(32)),
    (47, :act(switch_over)),
    (63, :mark_answered(32)),
    (64, :read_out(33)),
    (65, :read_out(34)),
    (66, :set_aside(34)),
    (67, :read_out(35)),
    (68, :read_out(36)),
  ])

  lines = markdown(drill, "Monday", true).lines()
  expect lines[3..6] == ["- Length: 1:08", "- Clues answered: 3 of 5", "- Median response: 0:20"]
  expect lines[9..16] == [
    "| A | 0:00 | 0:01 | 0:40 (0:28 skipped) | Roll back |",
    "| B | 0:00 | 0:42 | 0:05 | Switch over |",
    "| C | 0:00 | 0:43 | 0:20 | Answered off the script |",
    "| D | 0:00 | 1:04 | – | Already dealt with |",
    "| E | 0:00 | 1:05 | – | Set aside unanswered |",
    "| F | 0:00 | 1:07 | – | Unanswered |",
    "| G | 0:00 | 1:08 | – | Needed no answer |",
  ]
  expect lines.filter(it => it.contains("**Team**")) == [
    "- 0:41 **Team** Roll back, which answered “A” in 0:40",
    "- 0:47 **Team** Switch over, which answered “B” in 0:05",
    "- 1:03 **Team** Something unscripted, which answered “C” in 0:20",
  ]
}
