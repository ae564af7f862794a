// A run is the time that a clock goes with no stoppage and no change to its pendulum. Each has a
// rate of its own, and no rate is calculated from more than one.
import ../share/rate { Rate, is_rate_of, per_day }
import ./stretches { Stretch, ending_at, is_measurable }
import ./visits { Visit }

// `opener` is the position in the log of the stoppage or adjustment that the run follows, if there
// is one. `closer` is that of the one that ended it, or else the log's size.
pub type Run {
  pub readonly opener: Size?,
  pub readonly closer: Size,
  pub readonly stretches: List<Stretch>,
}

pub fn Run.gain(self) -> Int { @stretches.sum(stretch => stretch.gain) }

// This leaves out any time over which the drift couldn't be measured.
pub fn Run.length(self) -> Duration { @stretches.sum(stretch => stretch.length) }

pub fn Run.rate(self) -> Rate? {
  claim @has_rate(result)

  if @stretches.is_empty() { none } else { per_day(@gain(), @length()) }
}

pub fn current(log: [Visit]) -> Run {
  claim result.closer == log.size and result.is_true_to(log)

  closed_by(log, log.size)
}

// The oldest is first, and the last is the current one.
pub fn all(log: [Visit]) -> List<Run> {
  // Each stoppage or adjustment ends just one run.
  claim result.size > 0 and result[result.size - 1].closer == log.size
  claim every i in 0..log.size {
    is_break(log[i]) == any run in result { run.closer == i }
  }

  claim every i in 1..result.size { result[i - 1].closer < result[i].closer }
  claim every run in result { run.is_true_to(log) }

  var found = List<Run>()
  for position, visit in log {
    if breaks_run(visit) { found.push(closed_by(log, position)) }
  }

  found.push(current(log))
  found
}

fn breaks_run(visit: Visit) -> Bool { visit.finding is :stopped or visit.is_adjusted }

fn closed_by(log: [Visit], closer: Size) -> Run {
  require closer <= log.size
  claim result.closer == closer and result.is_true_to(log)

  opener = log[..closer].find_last_where(breaks_run)
  var stretches = List<Stretch>()

  // A time check is made before any work, so the one at the closing visit is still this run's.
  for to in (opener else 0) + 1..min(closer + 1, log.size) {
    invariant every earlier in stretches {
      (opener else 0) <= earlier.from and earlier.to < to and ending_at(log, earlier.to) == earlier
    }

    if ending_at(log, to) is some(stretch) { stretches.push(stretch) }
  }

  Run { opener, closer, stretches }
}

// ## What's proved

spec fn is_break(visit: Visit) -> Bool { visit.finding is :stopped or visit.is_adjusted }

pub spec fn Run.is_true_to(self, log: [Visit]) -> Bool {
  @closer <= log.size
    and @opens_at_last_break(log)
    and @has_only_true_stretches(log)
    and @crosses_no_break(log)
    and @leaves_no_stretch_out(log)
}

spec fn Run.opens_at_last_break(self, log: [Visit]) -> Bool {
  require @closer <= log.size

  (if @opener is some(opener) { opener < @closer and is_break(log[opener]) })
    and every i in 0..@closer {
      if is_break(log[i]) { @opener is some(opener) and i <= opener }
    }
}

// So what's proved about resets in stretches.stet holds for all that a run adds up, and nothing is
// added twice.
spec fn Run.has_only_true_stretches(self, log: [Visit]) -> Bool {
  (every stretch in @stretches {
    (@opener else 0) <= stretch.from
      and stretch.to <= @closer
      and stretch.to < log.size
      and ending_at(log, stretch.to) == stretch
  }) and every i in 1..@stretches.size { @stretches[i - 1].to < @stretches[i].to }
}

// No rate is calculated across a stoppage or a pendulum adjustment.
spec fn Run.crosses_no_break(self, log: [Visit]) -> Bool {
  every first in @stretches {
    every last in @stretches {
      last.to < log.size
        and (every i in first.from + 1..=last.to { log[i].finding is not :stopped })
        and (every i in first.from + 1..last.to { not log[i].is_adjusted })
    }
  }
}

spec fn Run.leaves_no_stretch_out(self, log: [Visit]) -> Bool {
  every to in 0..=@closer {
    every from in (@opener else 0)..to {
      if is_measurable(log, from, to) {
        any it in @stretches { it.from == from and it.to == to }
      }
    }
  }
}

// A run's rate is all of its measured drift over all of its measured time, in whole seconds.
pub spec fn Run.has_rate(self, rate: Rate?) -> Bool {
  known = rate else return @stretches.is_empty()
  not @stretches.is_empty()
    and is_rate_of(known, @stretches.sum(it => it.gain), @stretches.sum(it => it.length).seconds())
}
