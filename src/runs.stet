// A run is the time that a clock goes with no stoppage and no change to its pendulum. Each has a
// rate of its own, and no rate is calculated from more than one.
import ../share/rate { Rate, is_rate_of, per_day }
import ./stretches { Stretch, ending_at, is_measurable }
import ./visits { Visit }

// A clock is judged by this much of its latest measured time, which is 28 days.
pub const recent_time = 672h

// One stretch may pull the rate this far from what the others give, if they make this much time.
const most_pull: Rate = 20.0
const enough_to_compare = 120h

// `opener` is the position in the log of the stoppage or adjustment that the run follows, if there
// is one. `closer` is that of the one that ended it, or else the log's size.
pub type Run {
  pub readonly opener: Size?,
  pub readonly closer: Size,
  pub readonly stretches: List<Stretch>,
}

pub fn Run.gain(self) -> Int { @stretches.sum(stretch => stretch.gain) }

// This leaves out any time over which the drift couldn't be measured.
pub fn Run.length(self) -> Duration { @stretches.sum(stretch => stretch.length) }

pub fn Run.rate(self) -> Rate? {
  claim have_rate(@stretches, result)

  if @stretches.is_empty() { none } else { per_day(@gain(), @length()) }
}

// Whether the rate leans so hard on one stretch that a check is likely to be wrong.
pub fn Run.disagrees(self) -> Bool {
  claim result == disagree(@stretches)

  rate = @rate() else return false
  (gain, length) = (@gain(), @length())
  @stretches.any(odd => {
    rest = length - odd.length
    rest >= enough_to_compare and (rate - per_day(gain - odd.gain, rest)).abs() > most_pull
  })
}

// The same run with just its recent stretches, each of which is taken whole.
pub fn Run.recent(self) -> Run {
  claim any first in 0..=@stretches.size {
    @is_recent_from(first) and result.stretches == @stretches[first..]
  }

  // Adding them up afresh costs little, since 28 days can't hold more than 112 stretches.
  var first = @stretches.size
  while first > 0 and @stretches[first..].sum(it => it.length) < recent_time {
    invariant every later in first + 1..@stretches.size {
      @stretches[later..].sum(it => it.length) < 672h
    }

    first -= 1
  }

  prove @is_recent_from(first)
  Run { opener: @opener, closer: @closer, stretches: @stretches[first..] }
}

// The same run with just its first 28 days, in whole stretches.
pub fn Run.earliest(self) -> Run {
  claim any end in 0..=@stretches.size {
    @is_earliest_until(end) and result.stretches == @stretches[..end]
  }

  var end = 0
  while end < @stretches.size and @stretches[..end].sum(it => it.length) < recent_time {
    invariant every sooner in 0..end { @stretches[..sooner].sum(it => it.length) < 672h }

    end += 1
  }

  prove @is_earliest_until(end)
  Run { opener: @opener, closer: @closer, stretches: @stretches[..end] }
}

pub fn current(log: [Visit]) -> Run {
  claim result.closer == log.size and result.is_true_to(log)

  closed_by(log, log.size)
}

// The oldest is first, and the last is the current one.
pub fn all(log: [Visit]) -> List<Run> {
  // Each stoppage or adjustment ends just one run.
  claim result.size > 0 and result[result.size - 1].closer == log.size
  claim every i in 0..log.size {
    is_break(log[i]) == any run in result { run.closer == i }
  }

  claim every i in 1..result.size { result[i - 1].closer < result[i].closer }
  claim every run in result { run.is_true_to(log) }

  var found = List<Run>()
  for position, visit in log {
    if breaks_run(visit) { found.push(closed_by(log, position)) }
  }

  found.push(current(log))
  found
}

pub fn breaks_run(visit: Visit) -> Bool { visit.finding is :stopped or visit.is_adjusted }

// The run that follows a stoppage or an adjustment.
pub fn opened_by(log: [Visit], opener: Size) -> Run {
  require opener < log.size and breaks_run(log[opener])
  claim result.opener == opener and result.is_true_to(log)
  claim result.closer == log.size or is_break(log[result.closer])

  between = log[opener + 1..].find_where(breaks_run) else return current(log)
  closed_by(log, opener + 1 + between)
}

pub fn closed_by(log: [Visit], closer: Size) -> Run {
  require closer <= log.size
  claim result.closer == closer and result.is_true_to(log)
  claim result.stretches
    == ending_within(log, (result.opener else 0) + 1, min(closer + 1, log.size))

  opener = log[..closer].find_last_where(breaks_run)
  var stretches = List<Stretch>()

  // A time check is made before any work, so the one at the closing visit is still this run's.
  for to in (opener else 0) + 1..min(closer + 1, log.size) {
    invariant every earlier in stretches {
      (opener else 0) <= earlier.from and earlier.to < to and ending_at(log, earlier.to) == earlier
    }

    invariant stretches == ending_within(log, (opener else 0) + 1, to)

    if ending_at(log, to) is some(stretch) { stretches.push(stretch) }
  }

  Run { opener, closer, stretches }
}

// ## What's proved

spec fn is_break(visit: Visit) -> Bool { visit.finding is :stopped or visit.is_adjusted }

spec fn ending_within(log: [Visit], start: Int, end: Int) -> [Stretch] {
  if not 0 <= start < end <= log.size { return [] }
  ending_within(log, start, end - 1) + if ending_at(log, end - 1) is some(it) { [it] } else { [] }
}

pub spec fn Run.is_true_to(self, log: [Visit]) -> Bool {
  @closer <= log.size
    and @opens_at_last_break(log)
    and @has_only_true_stretches(log)
    and cross_no_break(log, @stretches)
    and @leaves_no_stretch_out(log)
}

spec fn Run.opens_at_last_break(self, log: [Visit]) -> Bool {
  require @closer <= log.size

  (if @opener is some(opener) { opener < @closer and is_break(log[opener]) })
    and every i in 0..@closer {
      if is_break(log[i]) { @opener is some(opener) and i <= opener }
    }
}

// So what's proved about resets in stretches.stet holds for all that a run adds up, and nothing is
// added twice.
spec fn Run.has_only_true_stretches(self, log: [Visit]) -> Bool {
  (every stretch in @stretches {
    (@opener else 0) <= stretch.from
      and stretch.to <= @closer
      and stretch.to < log.size
      and ending_at(log, stretch.to) == stretch
  }) and every i in 1..@stretches.size { @stretches[i - 1].to < @stretches[i].to }
}

// No rate is calculated across a stoppage or a pendulum adjustment, whether it's a run's or a
// month's. So there's none from the start of any of its stretches to the end of any other.
pub spec fn cross_no_break(log: [Visit], stretches: [Stretch]) -> Bool {
  every first in stretches {
    every last in stretches {
      last.to < log.size
        and (every i in first.from + 1..=last.to { log[i].finding is not :stopped })
        and (every i in first.from + 1..last.to { not log[i].is_adjusted })
    }
  }
}

spec fn Run.leaves_no_stretch_out(self, log: [Visit]) -> Bool {
  every to in 0..=@closer {
    every from in (@opener else 0)..to {
      if is_measurable(log, from, to) {
        any it in @stretches { it.from == from and it.to == to }
      }
    }
  }
}

// The recent stretches are the fewest of the latest that make 28 days, or else all of the run's.
pub spec fn Run.is_recent_from(self, first: Int) -> Bool {
  0 <= first <= @stretches.size
    and (first == 0 or @stretches[first..].sum(it => it.length) >= 672h)
    and every later in first + 1..@stretches.size {
      @stretches[later..].sum(it => it.length) < 672h
    }
}

// The earliest stretches are the fewest of the first that make 28 days, or else all of the run's.
pub spec fn Run.is_earliest_until(self, end: Int) -> Bool {
  0 <= end <= @stretches.size
    and (end == @stretches.size or @stretches[..end].sum(it => it.length) >= 672h)
    and every sooner in 0..end { @stretches[..sooner].sum(it => it.length) < 672h }
}

// A rate is all of the stretches' drift over all of their time, in whole seconds.
pub spec fn have_rate(stretches: [Stretch], rate: Rate?) -> Bool {
  known = rate else return stretches.is_empty()
  not stretches.is_empty()
    and is_rate_of(known, stretches.sum(it => it.gain), stretches.sum(it => it.length).seconds())
}

// Leaving out one of them, with at least 120 hours still measured, would change their rate by more
// than 20.0 s/day.
pub spec fn disagree(stretches: [Stretch]) -> Bool {
  (gain, length) = (stretches.sum(it => it.gain), stretches.sum(it => it.length))
  any odd in stretches {
    length - odd.length >= 120h and any rate: Rate {
      is_rate_of(rate, gain, length.seconds()) and any without: Rate {
        is_rate_of(without, gain - odd.gain, (length - odd.length).seconds())
          and (rate.units - without.units).abs() > 200
      }
    }
  }
}

// Whether the two logs differ in nothing but their adjustments' turns.
pub spec fn differ_only_in_turns(log: [Visit], other: [Visit]) -> Bool {
  log.size == other.size
    and every i in 0..log.size { other[i] == Visit { ..log[i], move: other[i].move } }
}

pub proof fn turns_change_no_run(log: [Visit], other: [Visit], closer: Size) {
  require differ_only_in_turns(log, other) and closer <= log.size
  claim closed_by(log, closer) == closed_by(other, closer)

  start = (closed_by(log, closer).opener else 0) + 1
  turns_change_no_stretch(log, other, start, min(closer + 1, log.size))
}

proof fn turns_change_no_stretch(log: [Visit], other: [Visit], start: Int, end: Int) {
  require differ_only_in_turns(log, other)
  claim ending_within(log, start, end) == ending_within(other, start, end)

  if 0 <= start < end <= log.size {
    prove ending_at(log, end - 1) == ending_at(other, end - 1)
    turns_change_no_stretch(log, other, start, end - 1)
  }
}
