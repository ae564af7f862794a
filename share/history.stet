// A clock's runs, as the page charts and lists them.
import time
import ./rate { Rate }

// One stretch between two checks. `left` is how far out the hands were at its start, and `unreset`
// is how far out they would have been, had nobody reset them since the run's first stretch began.
// That leaves out the whole of any gap between two stretches that can't be measured: one with a
// reset of unknown size, a change of summer time or a jump of over six hours.
pub data Span { key from: Moment, to: Moment, left: Int, unreset: Int, gain: Int, rate: Rate }

pub table Cause | label: Str {
  first_reading | "First reading"
  adjustment    | "Adjustment"
  stoppage      | "Stoppage"
}

pub data ShownRun {
  began: Moment,
  cause: Cause,
  rate: Rate?,
  measured_over: time.Seconds,
  spans: List<Span>,
}

// A stoppage leaves the pendulum as it was, so this can be several runs.
pub fn since_last_adjustment(runs: [ShownRun]) -> List<ShownRun> {
  runs[(runs.find_last_where(run => run.cause is :adjustment) else 0)..]
}
