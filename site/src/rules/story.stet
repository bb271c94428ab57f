// A drill's log, told in sentences.
import ./drill { Drill }
import ./log { Entry }
import ./script { Id }
import ./seconds { Seconds, clock_text }
import ./wording { state_text, title_of }

pub table Strand | label: Str {
  news           | "News"
  team           | "Team"
  system         | "System"
  backstage      | "Backstage"
  note           | "Note"
}

pub data Line { at: Seconds, strand: Strand, text: Text }

pub fn tell(drill: Drill) -> List<Line> {
  drill.entries.filter_map(entry => line_for(drill, entry))
}

fn line_for(drill: Drill, entry: Entry) -> Line? {
  script = drill.script
  told: (Strand, Text) = match entry.event {
    :came_due(_) => return none
    :read_out(id) => (:news, title_of(script, id))
    :acted(id, answered) => (:team, title_of(script, id) + answers_text(drill, answered))
    :marked_answered(id) => (:team, "Something unscripted" + answers_text(drill, [id]))
    :happened(id) => (:system, title_of(script, id))
    :changed(state) => (:system, state_text(script, state))
    :averted(id, need) =>
      (:backstage, "“{title_of(script, id)}” didn't happen ({state_text(script, need.opposite())})")
    :withdrawn(id, need) =>
      (:backstage, "Withdrew “{title_of(script, id)}” ({state_text(script, need.opposite())})")
    :waiting(id, need) =>
      (:backstage, "Delayed “{title_of(script, id)}” ({state_text(script, need.opposite())})")
    :held_back(id) => (:backstage, "Held “{title_of(script, id)}” from a swamped team")
    :postponed(id) => (:backstage, "Put off “{title_of(script, id)}” for a minute")
    :dropped(id) => (:backstage, "Dropped “{title_of(script, id)}”")
    :set_aside(id) => (:backstage, "Set aside “{title_of(script, id)}”")
    :holding(true) => (:backstage, "Began to hold the news")
    :holding(false) => (:backstage, "Stopped holding the news")
    :skipped(to) => (:backstage, "Skipped to {clock_text(to)}")
    :noted(text) => (:note, text)
  }

  Line { at: entry.at, strand: told.0, text: told.1 }
}

fn answers_text(drill: Drill, answered: [Id]) -> Text {
  answers = drill.responses.readings
    .filter(it => answered.has(it.inject))
    .filter_map(
      it => "“{title_of(drill.script, it.inject)}” in {clock_text(try it.response_time())}"
    )
  if answers.is_empty() { "" } else { ", which answered {answers.join(" and ")}" }
}
