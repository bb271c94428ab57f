// A debrief as Markdown, for a team's wiki or chat.
import ./debrief { Clue }
import ./drill { Drill }
import ./seconds { clock_text, clock_text_or_dash }
import ./story
import ./wording { damage_warning }

pub fn markdown(drill: Drill, date: Str, is_intact: Bool) -> Text {
  summary = debrief.summary(drill)
  var lines: List<Text> = ["# Debrief: {escaped(drill.script.title)}", ""]
  if not is_intact { lines += ["**Warning:** {damage_warning}", ""] }

  lines += [
    "- Date: {date}",
    "- Length: {clock_text(drill.now)}",
    "- Clues answered: {summary.answered} of {summary.asked}",
    "- Median response: {clock_text_or_dash(summary.median)}",
    "",
    "| Clue | Due | Read out | Response time | Outcome |",
    "|-|-:|-:|-:|-|",
  ]

  lines += debrief.clues(drill).map(clue => clue_row(drill, clue))
  lines += ["", "## Timeline", ""]
  for line in story.tell(drill) {
    lines.push("- {clock_text(line.at)} **{line.strand.label}** {escaped(line.text)}")
  }

  lines.join("\n") + "\n"
}

fn clue_row(drill: Drill, clue: Clue) -> Text {
  reading = clue.reading()
  var response = clock_text_or_dash(reading?.response_time())
  skipped = reading.map(it => debrief.skipped_within(drill, it)) else 0
  if skipped > 0 { response += " ({clock_text(skipped)} skipped)" }

  cells = [
    escaped(clue.title()),
    clock_text(clue.due_at),
    clock_text_or_dash(reading.map(it => Int(it.at))),
    response,
    escaped(debrief.fate_text(drill, clue.fate)),
  ]

  "| {cells.join(" | ")} |"
}

// Keeps what people typed from being taken for markup, or for the edge of a cell.
fn escaped(text: Str) -> Text {
  var safe = ""
  for character in text.chars {
    if character is '\\' | '|' | '*' | '_' | '`' | '[' | '<' { safe.push('\\') }
    safe.push_char(if character == '\n' { ' ' } else { character })
  }

  safe
}

expect escaped("a|b *c*\nd") == `a\|b \*c\* d`
