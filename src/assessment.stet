// Judges a clock by its log.
import time
import ../share/clock_details { Tolerance, WindingDays }
import ../share/condition { Condition, Verdict, Winding }
import ../share/czech_time
import ../share/rate { is_within }
import ./runs
import ./visits { Visit }

// From the street, a dial that's within this many seconds looks right.
const unnoticed = 60

// One reset may be putting an accident right, but two are a habit.
const habitual_resets = 2

pub fn condition(log: [Visit], tolerance: Tolerance) -> Condition {
  run = runs.current(log)
  last_seen =
    log.last_where(visit => visit.finding is not :not_checked or visit.hands is not :untouched)
  figures = Condition {
    verdict: :unknown,
    rate: run.rate(),
    gain: run.gain(),
    measured_over: run.length(),
    resets: count_resets(if run.opener is some(opener) { log[opener + 1..] } else { log }),
    dial: last_seen?.left(),
    last_checked: log.last_where(visit => visit.finding is not :not_checked)?.at,
  }

  is_standing = last_seen is some(Visit { finding: :stopped, hands: :untouched, .. })
  Condition { ..figures, verdict: if is_standing { :stopped } else { judge(figures, tolerance) } }
}

fn count_resets(visits: [Visit]) -> Int { visits.count(visit => visit.hands is not :untouched) }

fn judge(figures: Condition, tolerance: Tolerance) -> Verdict {
  // However right its dial is kept, a clock is only passed on its rate.
  claim (result is :keeping_time)
    == (figures.rate is some(known) and -10 * tolerance <= known.units <= 10 * tolerance)

  rate = figures.rate else return :unknown
  if is_within(rate, tolerance) { return :keeping_time }

  looks_right = figures.dial is some(offset) and offset.abs() <= unnoticed
  if looks_right and figures.gain.abs() > unnoticed and figures.resets >= habitual_resets {
    return :only_looks_right
  }

  if rate > 0.0 { :gaining } else { :losing }
}

// This counts by the calendar, so a keeper who winds every Sunday isn't late on a Sunday evening.
pub fn winding(log: [Visit], every_days: WindingDays, added_at: Moment, now: Moment) -> Winding {
  last_wound = log.last_where(visit => visit.is_wound).map(visit => czech_time.date(visit.at))
  due = (last_wound else czech_time.date(added_at)).plus_days(every_days)
    else panic("a saved date is long before the year 9999")
  Winding { last_wound, due, days_left: time.days_between(czech_time.date(now), due) }
}
