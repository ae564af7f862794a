// The figures that a clock's charts are drawn from.
import server/backend { User }
import ../share/history { Cause, ShownRun, Span }
import ../share/rate { is_rate_of, per_day }
import ./access
import ./runs { Run }
import ./state { State }
import ./stretches { Stretch, gain_between }
import ./visits { Visit }

// Gives the oldest run first.
export query runs_of(user: User, db: State, id: Text) -> List<ShownRun> {
  log = visits.from_log(access.tower(db, user, id).entries(db))
  if log.is_empty() { return [] }
  runs.all(log).map(run => shown(log, run))
}

fn shown(log: [Visit], run: Run) -> ShownRun {
  claim runs.have_rate(run.stretches, result.rate)
  claim result.measured_over == run.stretches.sum(it => it.length)

  // Each stretch has one bar, which covers its time and has its own gain and rate.
  claim result.spans.size == run.stretches.size
  claim every i, stretch in run.stretches { is_bar_of(log, stretch, result.spans[i]) }

  ShownRun {
    began: log[run.opener else 0].at,
    cause: cause(log, run),
    rate: run.rate(),
    measured_over: run.length(),
    spans: spans(log, run.stretches),
  }
}

fn cause(log: [Visit], run: Run) -> Cause {
  opener = run.opener else return :first_reading
  if log[opener].is_adjusted { :adjustment } else { :stoppage }
}

fn spans(log: [Visit], stretches: [Stretch]) -> List<Span> {
  claim result.size == stretches.size
  claim every i, stretch in stretches { is_bar_of(log, stretch, result[i]) }

  var found = List<Span>()
  for i, stretch in stretches {
    Stretch { from, to, gain, length } = stretch
    left = log[from].left() else panic("a stretch begins where the hands were known")
    unreset: Int = if found.last() is some(before) {
      // If the gap can't be measured, the line goes on from where it stood.
      before.unreset + before.gain + (gain_between(log, stretches[i - 1], stretch) else 0)
    } else {
      left
    }

    rate = per_day(gain, length)
    found.push(Span { from: log[from].at, to: log[to].at, left, unreset, gain, rate })
  }

  found
}

// ## What's proved

spec fn is_bar_of(log: [Visit], stretch: Stretch, bar: Span) -> Bool {
  log.get(stretch.from)?.at == bar.from
    and log.get(stretch.to)?.at == bar.to
    and bar.gain == stretch.gain
    and is_rate_of(bar.rate, stretch.gain, stretch.length.seconds())
}
