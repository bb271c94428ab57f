// A drill's log, told in sentences.
import ./drill { Drill }
import ./log { Card, Entry }
import ./seconds { Seconds, clock_text }
import ./wording { card_title, state_text, title_of }

pub table Strand | label: Str {
  news           | "News"
  team           | "Team"
  system         | "System"
  backstage      | "Backstage"
  note           | "Note"
}

pub data Line { at: Seconds, strand: Strand, text: Text }

pub fn tell(drill: Drill) -> List<Line> {
  drill.entries.filter_map(entry => line_for(drill, entry))
}

fn line_for(drill: Drill, entry: Entry) -> Line? {
  script = drill.script
  told: (Strand, Text) = match entry.event {
    :came_due(_) | :returned(_) => return none
    :read_out(card) => (:news, card_title(script, card))
    :acted(id, answered) => (:team, title_of(script, id) + answers_text(drill, answered))
    :marked_answered(card) => (:team, "Something unscripted" + answers_text(drill, [card]))
    :happened(id) => (:system, title_of(script, id))
    :changed(state) => (:system, state_text(script, state))
    :averted(id, need) =>
      (:backstage, "“{title_of(script, id)}” didn't happen ({state_text(script, need.opposite())})")
    :withdrawn(card, need) =>
      (:backstage, "Withdrew “{card_title(script, card)}” ({state_text(script, need.opposite())})")
    :waiting(card, need) =>
      (:backstage, "Delayed “{card_title(script, card)}” ({state_text(script, need.opposite())})")
    :held_back(card) => (:backstage, "Held “{card_title(script, card)}” from a swamped team")
    :brought_forward(card) => (:backstage, "Brought “{card_title(script, card)}” forward")
    :postponed(card) => (:backstage, "Put off “{card_title(script, card)}” for a minute")
    :dropped(card) => (:backstage, "Dropped “{card_title(script, card)}”")
    :set_aside(card) => (:backstage, "Set aside “{card_title(script, card)}”")
    :holding(true) => (:backstage, "Began to hold the news")
    :holding(false) => (:backstage, "Stopped holding the news")
    :skipped(to) => (:backstage, "Skipped to {clock_text(to)}")
    :noted(text) => (:note, text)
  }

  Line { at: entry.at, strand: told.0, text: told.1 }
}

fn answers_text(drill: Drill, answered: [Card]) -> Text {
  answers = drill.responses.readings
    .filter(it => answered.has(it.card))
    .filter_map(
      it => "“{card_title(drill.script, it.card)}” in {clock_text(try it.response_time())}"
    )
  if answers.is_empty() { "" } else { ", which answered {answers.join(" and ")}" }
}
