// What the bars' tooltips say, for those who have no mouse.
import fields
import extra/data_table
import ../../share/czech_time
import ../../share/history { ShownRun }
import ../../share/rate { Rate }
import ./words

data Line { from: Moment, to: Moment, rate: Rate }

Line is fields.Fields

pub view BarsTable(runs: List<ShownRun>) {
  live spans = runs.flat_map(run => run.spans).reversed()
  live lines = @spans.map(span => Line { from: span.from, to: span.to, rate: span.rate })
  live columns = [
    data_table.column("from", "From"),
    data_table.column("to", "To"),
    data_table.column("rate", "Daily gain or loss"),
  ]
  live table = data_table.table(@lines, line => "{line.from}", @columns)

  <details>
    <summary>"The figures for each bar"</summary>
    <data_table.Table table={@table} label="The figures for each bar" class="bars">
      view cell(line, field) {
        match field {
          "from" => "{czech_time.date_and_time(line.from)}"
          "to" => "{czech_time.date_and_time(line.to)}"
          else => "{words.daily(line.rate)}"
        }
      }
    </data_table.Table>
    if @table.page_count > 1 { <data_table.Footer table={@table} label="Pages of bars"/> }
  </details>
}
