// The figures that a debrief is made of.
import fields
import ./drill { Drill }
import ./log { Card }
import ./responses { Reading }
import ./script { Inject, State }
import ./wording { card_title, state_text, title_of }

pub data Span { from: Int, to: Int }

pub type Fate = heard(Reading) | withdrawn(at: Int, need: State) | dropped(at: Int) | unread

// One time that an inject came due, and what became of that card.
pub data Clue { key card: Card, inject: Inject, due_at: Int, fate: Fate = :unread }

// A clue as the debrief's table and its Markdown both give it.
pub data ClueRow {
  id: Text,
  title: Text,
  due: Int,
  read_at: Int?,
  response: Int?,
  skipped: Int,
  outcome: Text,
}

pub ClueRow is fields.Fields

pub data Summary { asked: Int, answered: Int, median: Int?, slowest: Reading?, never_heard: Int }

// The clues in the order that they first came due.
pub fn clues(drill: Drill) -> List<Clue> {
  var found = Map<Card, Clue>()
  for entry in drill.entries {
    match entry.event {
      :came_due(card) => if drill.script.inject(card.inject) is some(inject) {
        found[card] = Clue { card, inject, due_at: entry.at }
      }
      :withdrawn(card, need) => found[card].fate = :withdrawn(entry.at, need)
      :dropped(card) => found[card].fate = :dropped(entry.at)
      else => {}
    }
  }

  for reading in drill.responses.readings { found[reading.card].fate = :heard(reading) }

  found.values()
}

pub fn Clue.reading(self) -> Reading? {
  if @fate is :heard(reading) { reading } else { none }
}

pub fn clue_rows(drill: Drill) -> List<ClueRow> { clues(drill).map(clue => clue_row(drill, clue)) }

fn clue_row(drill: Drill, clue: Clue) -> ClueRow {
  reading = clue.reading()
  ClueRow {
    id: "{clue.card.inject} {clue.card.number}",
    title: card_title(drill.script, clue.card),
    due: clue.due_at,
    read_at: reading.map(it => Int(it.at)),
    response: reading?.response_time(),
    skipped: reading.map(it => skipped_within(drill, it)) else 0,
    outcome: fate_text(drill, clue.fate),
  }
}

pub fn summary(drill: Drill) -> Summary {
  readings = drill.responses.readings
  timed = readings.filter(it => it.outcome is :answered(_, _))
  Summary {
    asked: timed.size + readings.count(it => it.is_unanswered()),
    answered: timed.size,
    median: median(timed.filter_map(it => it.response_time())),
    slowest: timed.max_by(it => it.response_time() else 0),
    never_heard: clues(drill).size - readings.size,
  }
}

// Halfway between two seconds is rounded down.
fn median(times: [Int]) -> Int? {
  if times.is_empty() { return none }
  sorted = times.sorted()
  (sorted[(sorted.size - 1) / 2] + sorted[sorted.size / 2]) / 2
}

pub fn skips(drill: Drill) -> List<Span> {
  drill.entries.filter_map(it => if it.event is :skipped(to) {
    Span { from: it.at, to }
  } else {
    none
  })
}

// How much of a clue's response time was skipped, and not sat through.
pub fn skipped_within(drill: Drill, reading: Reading) -> Int {
  :answered(answered_at, _) = reading.outcome else return 0
  skips(drill).sum(it => max(0, min(it.to, answered_at) - max(it.from, reading.at)))
}

fn fate_text(drill: Drill, fate: Fate) -> Text {
  match fate {
    :unread => "Not read out"
    :dropped(_) => "Dropped"
    :withdrawn(_, need) => "Withdrawn ({state_text(drill.script, need.opposite())})"
    :heard(reading) => match reading.outcome {
      :not_needed => "Needed no answer"
      :dealt_with => "Already dealt with"
      :awaited => "Unanswered"
      :set_aside => "Set aside unanswered"
      :answered(_, some(action)) => title_of(drill.script, action)
      :answered(_, none) => "Answered off the script"
    }
  }
}
