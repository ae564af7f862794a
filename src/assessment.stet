// Judges a clock by its log.
import time
import ../share/clock_details { Tolerance, WindingDays }
import ../share/condition { Condition, Verdict, Winding }
import ../share/czech_time
import ../share/rate { is_within, only_one_rate }
import ./runs { Run, recent_time }
import ./stretches { Stretch }
import ./visits { Visit }

// From the street, a dial that's within this many seconds looks right.
const unnoticed = 60

// One reset may be putting an accident right, but two are a habit.
const habitual_resets = 2

pub fn condition(log: [Visit], tolerance: Tolerance) -> Condition {
  claim is_condition_of(log, tolerance, result)

  // Whatever the rule and its rounding, a good clock is never accused, a bad one is never passed by
  // as much as a twentieth of a second a day, and nobody is sent to move a bob the wrong way.
  spec seconds = result.measured_over.seconds()
  spec excess = result.gain.abs() * 86_400 - tolerance * seconds
  claim if result.verdict is :only_looks_right | :gaining | :losing { excess > 0 }
  claim if result.verdict is :keeping_time { 20 * excess < seconds }
  claim if result.verdict is :gaining | :losing {
    (result.verdict is :gaining) == (result.gain > 0)
  }

  // Once the latest stretches make 28 days, nothing before them counts for or against the clock.
  claim every first in 0..runs.current(log).stretches.size {
    latest = runs.current(log).stretches[first..]
    if latest.sum(it => it.length) >= 672h { rests_only_on(log, latest, result) }
  }

  run = runs.current(log)
  recent = run.recent()
  is_whole_run = recent.length() < recent_time
  run_start = if run.opener is some(opener) { opener + 1 } else { 0 }
  counted_from = if is_whole_run { run_start } else { recent.stretches[0].from + 1 }

  figures = Condition {
    verdict: :unknown,
    rate: recent.rate(),
    gain: recent.gain(),
    measured_over: recent.length(),
    measured_from: recent.stretches.first().map(stretch => log[stretch.from].at),
    is_whole_run,
    resets: count_resets(log, since: counted_from),
    checks_disagree: recent.disagrees(),
    dial: last_seen(log)?.left(),
    last_checked: log.last_where(visit => visit.finding is not :not_checked)?.at,
  }

  Condition {
    ..figures,
    verdict: if is_standing(log) { :stopped } else { judge(figures, tolerance) },
  }
}

fn last_seen(log: [Visit]) -> Visit? {
  log.last_where(visit => visit.finding is not :not_checked or visit.hands is not :untouched)
}

fn is_standing(log: [Visit]) -> Bool {
  claim result == is_still_stopped(log)

  last_seen(log) is some(Visit { finding: :stopped, hands: :untouched, .. })
}

// A restart isn't one, even if it's reported after the stoppage.
fn count_resets(log: [Visit], since: Size) -> Int {
  claim result == resets_since(log, since)

  var resets = 0
  for position in since..log.size {
    if log[position].hands is not :untouched and not is_standing(log[..position]) { resets += 1 }
  }

  resets
}

fn judge(figures: Condition, tolerance: Tolerance) -> Verdict {
  // However right its dial is kept, a clock is only passed on its rate.
  claim (result is :keeping_time)
    == (figures.rate is some(known) and -10 * tolerance <= known.units <= 10 * tolerance)

  rate = figures.rate else return :unknown
  if is_within(rate, tolerance) { return :keeping_time }

  looks_right = figures.dial is some(offset) and offset.abs() <= unnoticed
  if looks_right and figures.gain.abs() > unnoticed and figures.resets >= habitual_resets {
    return :only_looks_right
  }

  if rate > 0.0 { :gaining } else { :losing }
}

// This counts by the calendar, so a keeper who winds every Sunday isn't late on a Sunday evening.
pub fn winding(log: [Visit], every_days: WindingDays, added_at: Moment, now: Moment) -> Winding {
  claim is_winding_of(log, every_days, added_at, now, result)

  // Calling in without winding never keeps a neglected clock off the overdue list.
  spec too_long_ago = day_of(now) - every_days - 1
  claim if day_of(added_at) <= too_long_ago
      and every it in log { not it.is_wound or day_of(it.at) <= too_long_ago } {
    result.is_overdue()
  }

  last_wound = log.last_where(visit => visit.is_wound).map(visit => czech_time.date(visit.at))
  due = (last_wound else czech_time.date(added_at)).plus_days(every_days)
    else panic("a saved date is long before the year 9999")
  Winding { last_wound, due, days_left: time.days_between(czech_time.date(now), due) }
}

// ## What's proved

// The limits here are those in NOTES.md, written out so that a slip in a constant would show.
pub spec fn is_condition_of(log: [Visit], tolerance: Tolerance, shown: Condition) -> Bool {
  run = runs.current(log)
  has_last_sighting(log, shown) and any first in 0..=run.stretches.size {
    run.is_recent_from(first) and is_judged_from(log, run, first, tolerance, shown)
  }
}

// `first` is the earliest of the run's recent stretches.
spec fn is_judged_from(
  log: [Visit],
  run: Run,
  first: Int,
  tolerance: Tolerance,
  shown: Condition,
) -> Bool {
  require run.is_recent_from(first)

  recent = run.stretches[first..]
  in_run = resets_since(log, if run.opener is some(opener) { opener + 1 } else { 0 })
  in_recent = if recent.first() is some(it) { resets_since(log, it.from + 1) } else { 0 }
  runs.have_rate(recent, shown.rate)
    and shown.gain == recent.sum(it => it.gain)
    and shown.measured_over == recent.sum(it => it.length)
    and shown.measured_from
      == (if recent.first() is some(it) { log.get(it.from)?.at } else { none })
    and shown.is_whole_run == (shown.measured_over < 672h)
    and shown.resets == (if shown.measured_over < 672h { in_run } else { in_recent })
    and shown.checks_disagree == runs.disagree(recent)
    and shown.verdict == due_verdict(log, tolerance, shown)
}

// The drift, the time and the resets are those of some of these stretches, and it takes two of
// those resets to say that the clock only looks right.
spec fn rests_only_on(log: [Visit], latest: [Stretch], shown: Condition) -> Bool {
  any i in 0..latest.size {
    shown.gain == latest[i..].sum(it => it.gain)
      and shown.measured_over == latest[i..].sum(it => it.length)
      and shown.resets == resets_since(log, latest[i].from + 1)
      and if shown.verdict is :only_looks_right { shown.resets >= 2 }
  }
}

spec fn resets_since(log: [Visit], since: Int) -> Int {
  range_list(since, log.size).count(i => moves_going_hands(log, i))
}

// Setting the hands of a clock that was standing hides no drift.
spec fn moves_going_hands(log: [Visit], position: Int) -> Bool {
  0 <= position < log.size
    and log[position].hands is not :untouched
    and not is_still_stopped(log[..position])
}

spec fn shows_dial(visit: Visit) -> Bool {
  visit.finding is not :not_checked or visit.hands is not :untouched
}

spec fn has_last_sighting(log: [Visit], shown: Condition) -> Bool {
  shown.dial == log.last_where(it => shows_dial(it))?.left()
    and shown.last_checked == log.last_where(it => it.finding is not :not_checked)?.at
}

// It was found stopped, and since then nobody has set its hands or read a time from it.
spec fn is_still_stopped(log: [Visit]) -> Bool {
  any i in 0..log.size {
    log[i].finding is :stopped and every j in i..log.size {
      log[j].hands is :untouched and log[j].finding is not :running(_)
    }
  }
}

spec fn due_verdict(log: [Visit], tolerance: Tolerance, shown: Condition) -> Verdict {
  if is_still_stopped(log) { return :stopped }
  rate = shown.rate else return :unknown
  if -10 * tolerance <= rate.units <= 10 * tolerance { return :keeping_time }
  if shown.dial is some(-60..=60) and shown.gain is not -60..=60 and shown.resets >= 2 {
    return :only_looks_right
  }

  if rate.units > 0 { :gaining } else { :losing }
}

spec fn day_of(at: Moment) -> Int { czech_time.date(at).day_number() }

// Winding is due a set number of days after the last, and is overdue from the day after that.
pub spec fn is_winding_of(
  log: [Visit],
  every_days: WindingDays,
  added_at: Moment,
  now: Moment,
  shown: Winding,
) -> Bool {
  wound_at = log.last_where(it => it.is_wound)?.at
  due_day = day_of(wound_at else added_at) + every_days
  shown.last_wound == wound_at.map(at => czech_time.date(at))
    and shown.due.day_number() == due_day
    and shown.days_left == due_day - day_of(now)
    and shown.is_overdue() == (day_of(now) > due_day)
}

// Whatever turns are reported, the rate, the count of resets and the verdict are the same. Nor can
// the pitch change them, since the visits and the tolerance leave only one answer.
pub proof fn turns_change_no_condition(
  log: [Visit],
  other: [Visit],
  tolerance: Tolerance,
  one: Condition,
  two: Condition,
) {
  require runs.differ_only_in_turns(log, other)
  require is_condition_of(log, tolerance, one) and is_condition_of(other, tolerance, two)
  claim one == two

  runs.turns_change_no_run(log, other, log.size)

  // The same visits show the dial.
  prove log.find_last_where(it => shows_dial(it)) == other.find_last_where(it => shows_dial(it))
  prove log.find_last_where(it => it.finding is not :not_checked)
    == other.find_last_where(it => it.finding is not :not_checked)
  prove one.dial == two.dial and one.last_checked == two.last_checked

  // The same stretches are recent.
  prove runs.current(log) == runs.current(other)
  prove one.gain == two.gain and one.measured_over == two.measured_over
  if (one.rate, two.rate) is (some(a), some(b)) {
    only_one_rate(a, b, one.gain, one.measured_over.seconds())
  }

  prove one.rate == two.rate

  // The same visits are resets, and not restarts.
  prove every end in 0..=log.size {
    is_still_stopped(log[..end]) == is_still_stopped(other[..end])
  }

  prove every i in 0..log.size { moves_going_hands(log, i) == moves_going_hands(other, i) }
  prove every since in 0..=log.size { resets_since(log, since) == resets_since(other, since) }
  prove one.resets == two.resets
  prove is_still_stopped(log) == is_still_stopped(other)
}
