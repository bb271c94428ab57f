// A debrief as Markdown, for a team's wiki or chat.
import ./debrief { ClueRow }
import ./drill { Drill }
import ./seconds { clock_text, clock_text_or_dash }
import ./story
import ./wording { damage_warning }

pub fn markdown(drill: Drill, date: Str, is_intact: Bool) -> Text {
  summary = debrief.summary(drill)
  var lines: List<Text> = ["# Debrief: {escaped(drill.script.title)}", ""]
  if not is_intact { lines += ["**Warning:** {damage_warning}", ""] }

  lines += [
    "- Date: {date}",
    "- Length: {clock_text(drill.now)}",
    "- Clues answered: {summary.answered} of {summary.asked}",
    "- Median response: {clock_text_or_dash(summary.median)}",
    "",
    "| Clue | Due | Read out | Response time | Outcome |",
    "|-|-:|-:|-:|-|",
  ]

  lines += debrief.clue_rows(drill).map(table_line)
  lines += ["", "## Timeline", ""]
  for line in story.tell(drill) {
    lines.push("- {clock_text(line.at)} **{line.strand.label}** {escaped(line.text)}")
  }

  lines.join("\n") + "\n"
}

fn table_line(row: ClueRow) -> Text {
  var response = clock_text_or_dash(row.response)
  if row.skipped > 0 { response += " ({clock_text(row.skipped)} skipped)" }

  cells = [
    escaped(row.title),
    clock_text(row.due),
    clock_text_or_dash(row.read_at),
    response,
    escaped(row.outcome),
  ]

  "| {cells.join(" | ")} |"
}

// Keeps what people typed from being taken for markup, or for the edge of a cell.
fn escaped(text: Str) -> Text {
  var safe = ""
  for character in text.chars {
    if character is '\\' | '|' | '*' | '_' | '`' | '[' | '<' { safe.push('\\') }
    safe.push_char(if character == '\n' { ' ' } else { character })
  }

  safe
}

expect escaped("a|b *c*\nd") == `a\|b \*c\* d`
