// A clock's log, where the restorer can strike out a reading, or the rest of one.
import fields
import extra/data_table
import ../../share/czech_time
import ../../share/report { Finding, Report, StrikeScope }
import ../../src/readings { LogRow }
import ./strike_dialog { StrikeDialog }
import ./words

// A reading in words, so that the table's search finds whatever it shows.
pub data Line {
  number: Int,
  made_at: Moment,
  when: Text,
  entered_at: Moment,
  found: Text,
  is_found_a_figure: Bool,
  work: Text,
  author: Text,
  note: Text,
  struck: StrikeScope?,
  strike_notes: List<Text>,
}

pub Line is fields.Fields

pub view LogTable(clock_id: Text, rows: List<LogRow>, may_strike: Bool) {
  live lines = rows.map(in_words)
  live table = data_table.table(@lines, line => "{line.number}", columns(may_strike))
  var striking: Line? = none

  <header>
    <h2>"Log"</h2>
    if not rows.is_empty() { <div><data_table.Search table={@table}/></div> }
  </header>
  <data_table.Table table={@table} label="Log" empty="Nobody has checked in yet." class="log">
    view cell(line, field) {
      if field != "actions" {
        <Cell line={line} field={field} rows={rows}/>
      } else if line.struck is none {
        <button
          class="ghost small"
          aria-label="Strike out reading {line.number}"
          on.click={@striking = line}
        >
          "Strike out"
        </button>
      } else if line.struck == :figures {
        <button
          class="ghost small"
          aria-label="Strike the rest of reading {line.number}"
          on.click={@striking = line}
        >
          "Strike the rest"
        </button>
      }
    }
  </data_table.Table>
  if not rows.is_empty() { <data_table.Footer table={@table}/> }
  if @striking is some(line) {
    <StrikeDialog key={line.number} clock_id={clock_id} line={line} on.close={@striking = none}/>
  }
}

fn columns(may_strike: Bool) -> List<data_table.Column> {
  var shown: List<data_table.Column> = [
    // The table would search a Moment by its day in the browser's zone.
    data_table.column("made_at", "When", searchable: false, also_shows: ["when"]),
    data_table.column("found", "Found", sortable: false),
    data_table.column("work", "Work and notes", sortable: false, cell_class: "wrap", also_shows: [
      "note", "strike_notes",
    ]),
    data_table.column("author", "By"),
  ]
  if may_strike { shown.push(data_table.actions_column("Actions", width: 140)) }
  shown
}

view Cell(line: Line, field: Str, rows: List<LogRow>) {
  live is_void = line.struck == :everything

  match field {
    "made_at" => {
      <Struck is_struck={@is_void} text={line.when}/>
      if line.entered_at - line.made_at >= 24h {
        <small>"Entered {czech_time.day_and_month(line.entered_at)}"</small>
      }
    }
    "found" => {
      is_struck = @is_void or (line.struck == :figures and line.is_found_a_figure)
      <Struck is_struck={is_struck} text={line.found}/>
    }
    "work" => {
      <div>
        <Work line={line} rows={rows}/>
        if not line.note.is_blank() { <small class="written">"“{line.note.trim()}”"</small> }
        for i, note in line.strike_notes key i { <small class="strike written">{note}</small> }
      </div>
    }
    else => "{line.author}"
  }
}

// If only the figures are struck, the work around them still stands. The phrases come from the
// reading's row, since keeping them in each Line would slow the table's search.
view Work(line: Line, rows: List<LogRow>) {
  if line.struck == :figures and rows.first_where(it => it.number == line.number) is some(row) {
    for i, phrase in work(row.report) key i {
      if i > 0 { {separator} }
      {phrase.words}
      if not phrase.figure.is_empty() { <del>{phrase.figure}</del> }
    }
  } else {
    <Struck is_struck={line.struck == :everything} text={line.work}/>
  }
}

view Struck(is_struck: Bool, text: Str) {
  if is_struck { <del>{text}</del> } else { {text} }
}

fn in_words(row: LogRow) -> Line {
  Line {
    number: row.number,
    made_at: row.made_at,
    when: czech_time.date_and_time(row.made_at),
    entered_at: row.entered_at,
    found: found(row.report.finding),
    is_found_a_figure: row.report.finding is :running(_),
    work: sentence(work(row.report)),
    author: row.author,
    note: row.report.note,
    struck: row.strikes.last()?.scope,
    strike_notes: row.strikes.map(strike_note),
  }
}

fn found(finding: Finding) -> Text {
  match finding {
    :running(0) => "Exactly right"
    :running(offset) => words.offset(offset)
    :stopped => "Stopped"
    :not_checked => "Not checked"
  }
}

// One piece of work, as words and then any figure, which is kept apart so that it can be struck.
data Phrase { words: Text, figure: Text = "" }

fn work(report: Report) -> List<Phrase> {
  var done = List<Phrase>()
  if report.hands_set_to is some(offset) {
    verb = if report.finding is :stopped { "Restarted" } else { "Hands reset" }
    left = Phrase { words: "{verb}, left ", figure: words.offset(offset) }
    done.push(if offset == 0 { Phrase { words: verb } } else { left })
  }

  if report.is_adjusted { done.push(Phrase { words: "Pendulum adjusted" }) }
  if report.move is some(move) { done.push(Phrase { words: "", figure: words.move(move) }) }
  if report.is_wound { done.push(Phrase { words: "Wound" }) }
  done
}

const separator = " · "

fn sentence(phrases: [Phrase]) -> Text { phrases.map(it => it.words + it.figure).join(separator) }

fn strike_note(strike: readings.ShownStrike) -> Text {
  what = if strike.scope is :figures { "Figures struck out" } else { "Struck out" }
  "{what} by {strike.restorer} on {czech_time.full_date(strike.at)}: {strike.reason}"
}
