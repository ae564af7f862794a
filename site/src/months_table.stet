// A clock's drift and rate in each calendar month.
import fields
import extra/data_table
import ../../share/month { MonthLine }
import ./words

data Line { month: Text, measured_over: Text, drift: Text, rate: Text, is_rough: Bool }

Line is fields.Fields

pub view MonthsTable(months: List<MonthLine>) {
  live lines = months.map(in_words)
  live columns = [
    data_table.column("month", "Month", sortable: false),
    data_table.column("measured_over", "Measured", sortable: false, numeric: true),
    data_table.column("drift", "Drift", sortable: false, numeric: true),
    data_table.column("rate", "Rate", sortable: false, numeric: true),
  ]
  live table = data_table.table(@lines, line => line.month, @columns)

  if months.is_empty() { return }
  <section class="months">
    <h2>"Month by month"</h2>
    // It stays a table on a phone, since months are compared by reading down a column.
    <data_table.Table table={@table} label="Month by month" cards={false}>
      view cell(line, field) {
        {@table.cell_text(line, field)}
        if field == "rate" and line.is_rough { " " <small>"rough"</small> }
      }
    </data_table.Table>
    if months.any(it => it.gain is not none and it.rate is none) {
      <p class="muted">
        "A month has no rate if it was measured on both sides of a stoppage or an adjustment."
      </p>
    }
  </section>
}

fn in_words(line: MonthLine) -> Line {
  Line {
    month: words.month(line.month),
    measured_over: line.measured_over.map(length => words.span(length)) else "—",
    drift: words.drift(line.gain),
    rate: words.daily(line.rate),
    is_rough: line.is_rough,
  }
}
