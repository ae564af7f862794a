// What each adjustment of a clock's pendulum did.
import fields
import extra/data_table
import ../../share/czech_time
import ../../share/rate { Rate }
import ../../share/regulation { Adjustment }
import ./words

data Line { position: Int, at: Moment, move: Text, before: Rate?, after: Rate?, outcome: Text }

Line is fields.Fields

pub view AdjustmentsTable(adjustments: List<Adjustment>) {
  live lines = in_words(adjustments)
  live columns = [
    data_table.column("at", "Date"),
    data_table.column("move", "Move, in turns", sortable: false),
    data_table.column("before", "Rate before"),
    data_table.column("after", "Rate after"),
    data_table.column("outcome", "Outcome"),
  ]
  live table = data_table.table(@lines, line => "{line.position}", @columns)

  if adjustments.is_empty() {
    <p class="muted">"No adjustment of the pendulum has been reported."</p>
    return
  }
  <data_table.Table table={@table} label="Adjustments" class="adjustments">
    view cell(line, field) {
      match field {
        "at" => "{czech_time.full_date(line.at)}"
        "move" => "{line.move}"
        "before" => "{words.daily(line.before)}"
        "after" => "{words.daily(line.after)}"
        else => "{line.outcome}"
      }
    }
  </data_table.Table>
  if @table.page_count > 1 {
    <data_table.Footer table={@table} label="Pages of adjustments"/>
  }
}

fn in_words(adjustments: [Adjustment]) -> List<Line> {
  List.filled_by(adjustments.size, position => {
    Adjustment { at, move, before, after, outcome } = adjustments[position]
    size = move.map(made => words.move(made)) else "Size unknown"
    Line { position, at, move: size, before, after, outcome: outcome.label }
  })
}
