// The average rate of each of a clock's runs, which shows what each adjustment achieved.
import fields
import extra/data_table
import ../../share/czech_time
import ../../share/history { ShownRun }
import ../../share/rate { Rate }
import ./words

data Line { began: Moment, cause: Text, measured_over: Duration, rate: Rate }

Line is fields.Fields

// Until a clock has a second run, this would only repeat the rest of its screen.
pub view RunsTable(runs: List<ShownRun>) {
  live lines = runs.reversed().filter_map(measured_line)
  live columns = [
    data_table.column("began", "From"),
    data_table.column("cause", "Began with"),
    data_table.column("measured_over", "Measured over", numeric: true),
    data_table.column("rate", "Average rate"),
  ]
  live table = data_table.table(@lines, line => "{line.began}", @columns)

  if runs.size < 2 or @lines.is_empty() { return }
  <section>
    <h2>"Average rates between stoppages and adjustments"</h2>
    <data_table.Table table={@table} label="Average rates" class="runs">
      view cell(line, field) {
        match field {
          "began" => "{czech_time.full_date(line.began)}"
          "cause" => "{line.cause}"
          "measured_over" => "{words.span(line.measured_over)}"
          else => "{words.daily(line.rate)}"
        }
      }
    </data_table.Table>
    if @table.page_count > 1 { <data_table.Footer table={@table} label="Pages of rates"/> }
  </section>
}

fn measured_line(run: ShownRun) -> Line? {
  ShownRun { began, cause, measured_over, .. } = run
  Line { began, cause: cause.label, measured_over, rate: try run.rate }
}
