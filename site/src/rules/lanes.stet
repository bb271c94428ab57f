// A drill laid out along its clock, with a lane for each fact, clue and action.
import ./debrief { Clue }
import ./drill { Drill }
import ./responses { Reading }
import ./script { Fact }
import ./seconds { clock_text }
import ./wording { card_title, title_of }

pub table Shape | label: Str             | is_point: Bool {
  fine          | "Fine"                 | false
  trouble       | "In trouble"           | false
  unread        | "Due, but not read"    | false
  heard         | "Read out"             | true
  response      | "Response time"        | false
  unanswered    | "Never answered"       | false
  pulled        | "Withdrawn or dropped" | true
  acted         | "Action"               | true
}

pub data Mark { shape: Shape, from: Int, to: Int, text: Text = "" }

pub data Lane { title: Text, marks: List<Mark> }

fn point(shape: Shape, at: Int) -> Mark { Mark { shape, from: at, to: at } }

pub fn Mark.description(self) -> Text {
  if @shape.is_point { return "{@shape.label} at {clock_text(@from)}" }
  detail: Text = if @text.is_empty() { "" } else { " ({@text})" }
  "{@shape.label}{detail} from {clock_text(@from)} to {clock_text(@to)}"
}

pub fn of_facts(drill: Drill) -> List<Lane> {
  drill.script.facts.map(fact => fact_lane(drill, fact))
}

fn fact_lane(drill: Drill, fact: Fact) -> Lane {
  var marks = List<Mark>(), is_trouble = fact.starts_in_trouble, since = 0
  for entry in drill.entries {
    if entry.event is :changed(state) and state.fact == fact.id {
      marks.push(stretch(fact, is_trouble, since, entry.at))
      (is_trouble, since) = (state.is_trouble, entry.at)
    }
  }

  marks.push(stretch(fact, is_trouble, since, drill.now))
  Lane { title: fact.name, marks }
}

fn stretch(fact: Fact, is_trouble: Bool, from: Int, to: Int) -> Mark {
  Mark { shape: if is_trouble { :trouble } else { :fine }, from, to, text: fact.words(is_trouble) }
}

pub fn of_clues(drill: Drill) -> List<Lane> {
  debrief.clues(drill).map(clue => Lane {
    title: card_title(drill.script, clue.card),
    marks: clue_marks(clue, drill.now),
  })
}

fn clue_marks(clue: Clue, end: Int) -> List<Mark> {
  var marks: List<Mark> = match clue.fate {
    :unread => []
    :withdrawn(at, _) | :dropped(at) => [point(:pulled, at)]
    :heard(reading) => reading_marks(reading, end)
  }

  unread_until = marks.first()?.from else end
  if unread_until > clue.due_at {
    marks.insert(0, Mark { shape: :unread, from: clue.due_at, to: unread_until })
  }

  marks
}

fn reading_marks(reading: Reading, end: Int) -> List<Mark> {
  var marks: List<Mark> = [point(:heard, reading.at)]
  if reading.response_time() is some(time) {
    marks.push(Mark {
      shape: :response,
      from: reading.at,
      to: reading.at + time,
      text: clock_text(time),
    })
  } else if reading.is_unanswered() {
    marks.push(Mark { shape: :unanswered, from: reading.at, to: end })
  }

  marks
}

pub fn of_actions(drill: Drill) -> List<Lane> {
  drill.entries.filter_map(entry => {
    :acted(id, _) = entry.event else return none
    Lane { title: title_of(drill.script, id), marks: [point(:acted, entry.at)] }
  })
}

// Round times to label the axis with, of which there are never more than seven.
pub fn ticks(end: Int) -> List<Int> {
  steps = [10, 30, 60, 120, 180, 300, 600, 900, 1800, 3600, 7200]
  step = steps.first_where(it => end / it < 7) else 14_400
  List.filled_by(end / step + 1, n => n * step)
}

expect ticks(0) == [0] and ticks(250) == [0, 60, 120, 180, 240] and ticks(86_400).size == 7
