// Each clue's times, in a table that can be sorted.
import extra/data_table { column }
import ../rules/debrief
import ../rules/drill { Drill }
import ../rules/seconds { clock_text, clock_text_or_dash }

pub view ClueTable(drill: Drill) {
  // One long page has every clue, so that none is missing from a printout.
  var query = data_table.Query { page_size: 10_000 }
  live columns = [
    column("title", "Clue"),
    column("due", "Due"),
    column("read_at", "Read out"),
    column("response", "Response time"),
    column("outcome", "Outcome", cell_class: "wrap"),
  ]
  live rows = debrief.clue_rows(drill)
  live table = data_table.table(@rows, row => row.id, @columns, @query, on.query: @query = value)

  <data_table.Table table={@table} class="panel" label="Clues" empty="No inject came due.">
    view cell(row, field) {
      match field {
        "due" => <Time seconds={row.due}/>
        "read_at" => <Time seconds={row.read_at}/>
        "response" => {
          if row.skipped > 0 { <small>"({clock_text(row.skipped)} of it skipped) "</small> }
          <strong><Time seconds={row.response}/></strong>
        }
        else => "{@table.cell_text(row, field)}"
      }
    }
  </data_table.Table>
}

view Time(seconds: Int?) {
  <time>{clock_text_or_dash(seconds)}</time>
}
