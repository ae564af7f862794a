// A run is the time that a clock goes with no stoppage and no change to its pendulum. Each has a
// rate of its own, and no rate is calculated from more than one.
import ../share/rate { Rate, per_day }
import ./stretches { Stretch, ending_at }
import ./visits { Visit }

// `opener` is the position in the log of the stoppage or adjustment that the run follows, if there
// is one. `closer` is that of the one that ended it, or else the log's size.
pub type Run {
  pub readonly opener: Size?,
  pub readonly closer: Size,
  pub readonly stretches: List<Stretch>,
}

pub fn Run.gain(self) -> Int { @stretches.sum(stretch => stretch.gain) }

// This leaves out any time over which the drift couldn't be measured.
pub fn Run.length(self) -> Duration { @stretches.sum(stretch => stretch.length) }

pub fn Run.rate(self) -> Rate? {
  if @stretches.is_empty() { none } else { per_day(@gain(), @length()) }
}

pub fn current(log: [Visit]) -> Run { closed_by(log, log.size) }

// The oldest is first, and the last is the current one.
pub fn all(log: [Visit]) -> List<Run> {
  var found = List<Run>()
  for position, visit in log {
    if breaks_run(visit) { found.push(closed_by(log, position)) }
  }

  found.push(current(log))
  found
}

fn breaks_run(visit: Visit) -> Bool { visit.finding is :stopped or visit.is_adjusted }

fn closed_by(log: [Visit], closer: Size) -> Run {
  require closer <= log.size

  // No rate is calculated across a stoppage or a pendulum adjustment.
  claim every first in result.stretches {
    every last in result.stretches {
      (every i in first.from + 1..=last.to { log[i].finding is not :stopped })
        and (every i in first.from + 1..last.to { not log[i].is_adjusted })
    }
  }

  // So what's proved about resets in stretches.stet holds for all that a run adds up.
  claim every stretch in result.stretches {
    stretch.to < log.size and ending_at(log, stretch.to) == stretch
  }

  opener = log[..closer].find_last_where(breaks_run)
  var stretches = List<Stretch>()

  // A time check is made before any work, so the one at the closing visit is still this run's.
  for to in (opener else 0) + 1..min(closer + 1, log.size) {
    invariant every earlier in stretches {
      (opener else 0) <= earlier.from and earlier.to < to and ending_at(log, earlier.to) == earlier
    }

    if ending_at(log, to) is some(stretch) { stretches.push(stretch) }
  }

  Run { opener, closer, stretches }
}
