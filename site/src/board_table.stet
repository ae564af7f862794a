// Every clock in service, for the restorer to sort, search and filter.
import extra/data_table { DataTable, FilterOption }
import ../../share/condition { Verdict }
import ../../src/board { Summary }
import ./badges { VerdictBadge, WindingDue }
import ./time_ago { TimeAgo }
import ./words

pub view BoardTable(clocks: List<Summary>) {
  live table =
    data_table.table(clocks, clock => clock.id, columns(), default_sort: "condition.verdict")

  <DataTable table={@table} label="All clocks" class="all-clocks">
    view cell(clock, field) { <Cell clock={clock} field={field}/> }
  </DataTable>
}

fn columns() -> List<data_table.Column> {
  verdicts = Verdict.all.map(verdict => FilterOption { value: verdict.name, label: verdict.label })
  [
    data_table.column("details.town", "Clock", also_shows: ["details.building"]),
    data_table.column("condition.verdict", "Verdict", options: verdicts, cell_class: "card-top"),
    data_table.column("condition.rate", "True rate"),
    data_table.column("condition.dial", "Dial last left"),
    data_table.column("condition.resets", "Resets"),
    data_table.column("winding.due", "Winding"),
    data_table.column("condition.last_checked", "Checked", searchable: false),
    data_table.column("keeper", "Keeper"),
  ]
}

view Cell(clock: Summary, field: Str) {
  Summary { id, details, keeper, condition, winding, .. } = clock

  match field {
    "details.town" => {
      <a class="row-link" href="/clocks/{id}">{details.town}</a>
      <small>{details.building}</small>
    }
    "condition.verdict" => <VerdictBadge verdict={condition.verdict}/>
    "condition.rate" => "{words.daily(condition.rate)}"
    "condition.dial" => "{words.dial(condition.dial)}"
    "condition.resets" => "{condition.resets}"
    "winding.due" => <WindingDue winding={winding}/>
    "condition.last_checked" => {
      if condition.last_checked is some(at) {
        <TimeAgo at={at}/>
      } else {
        "Never"
      }
    }
    else => "{keeper else "No keeper"}"
  }
}
