// Each clue's times, in a table that can be sorted.
import fields
import extra/data_table { column }
import ../rules/debrief { Clue }
import ../rules/drill { Drill }
import ../rules/seconds { clock_text, clock_text_or_dash }

data ClueRow {
  id: Text,
  title: Text,
  due: Int,
  read_at: Int?,
  response: Int?,
  skipped: Int,
  outcome: Text,
}

ClueRow is fields.Fields

fn row_for(drill: Drill, clue: Clue) -> ClueRow {
  reading = clue.reading()
  ClueRow {
    id: "{clue.card.inject} {clue.card.number}",
    title: clue.title(),
    due: clue.due_at,
    read_at: reading.map(it => Int(it.at)),
    response: reading?.response_time(),
    skipped: reading.map(it => debrief.skipped_within(drill, it)) else 0,
    outcome: debrief.fate_text(drill, clue.fate),
  }
}

pub view ClueTable(drill: Drill) {
  // One long page has every clue, so that none is missing from a printout.
  var query = data_table.Query { page_size: 10_000 }
  live columns = [
    column("title", "Clue"),
    column("due", "Due"),
    column("read_at", "Read out"),
    column("response", "Response time"),
    column("outcome", "Outcome", cell_class: "wrap"),
  ]
  live rows = debrief.clues(drill).map(clue => row_for(drill, clue))
  live table = data_table.table(@rows, row => row.id, @columns, @query, on.query: @query = value)

  <data_table.Table table={@table} class="panel" label="Clues" empty="No inject came due.">
    view cell(row, field) {
      match field {
        "due" => <Time seconds={row.due}/>
        "read_at" => <Time seconds={row.read_at}/>
        "response" => {
          if row.skipped > 0 { <small>"({clock_text(row.skipped)} of it skipped) "</small> }
          <strong><Time seconds={row.response}/></strong>
        }
        else => "{@table.cell_text(row, field)}"
      }
    }
  </data_table.Table>
}

view Time(seconds: Int?) {
  <time>{clock_text_or_dash(seconds)}</time>
}
