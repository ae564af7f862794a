// A clock's drift in each calendar month, for comparing one year's seasons with another's.
import time { YearMonth }
import server/backend { User }
import ../share/czech_time
import ../share/month { MonthLine }
import ../share/rate { is_firm, per_day }
import ./access
import ./runs { breaks_run, cross_no_break }
import ./state { State }
import ./stretches { Stretch, ending_at }
import ./visits { Visit }

part proofs/months

const most_lines = 24

// A stretch, and the month in which it ends.
data Dated { month: YearMonth, stretch: Stretch }

export query newest_first(user: User, db: State, id: Text) -> List<MonthLine> {
  lines(visits.from_log(access.tower(db, user, id).entries(db)))
}

// The newest is first.
pub fn lines(log: [Visit]) -> List<MonthLine> {
  claim are_months_of(log, result)
  claim every shown in result { has_figures_of(log, ending_in(log, shown.month), shown) }

  // No stretch counts in more than one month.
  claim every j in 0..result.size {
    every i in 0..j {
      every stretch in ending_in(log, result[i].month) {
        not ending_in(log, result[j].month).has(stretch)
      }
    }
  }

  // Until old months drop off, the table's drift adds up to the log's, with none lost or doubled.
  claim result.size == 24 or result.sum(it => it.gain else 0) == measured(log).sum(it => it.gain)

  // No rate is calculated across a stoppage or a pendulum adjustment.
  claim every shown in result {
    shown.rate is none or cross_no_break(log, ending_in(log, shown.month))
  }

  dated = dated_stretches(log)
  months = dated.map(it => it.month)
  (some(earliest), some(latest)) = (months.min(), months.max()) else return []
  found = List.filled_by(min(earliest.months_until(latest) + 1, most_lines), back => {
    month = latest.plus_months(-back) else panic("it's no earlier than a stretch's month")
    line(log, month, stretches_in(log, dated, month))
  })

  proof drift_adds_up(log, found)
  found
}

fn dated_stretches(log: [Visit]) -> List<Dated> {
  claim result.map(it => it.stretch) == measured(log)
  claim every it in result { month_of(log, it.stretch) == it.month }
  claim are_in_order(log, measured(log))

  var found = List<Dated>()
  for to, visit in log {
    invariant are_in_order(log, found.map(it => it.stretch))
    invariant every it in found { it.stretch.to < to }

    if ending_at(log, to) is some(stretch) {
      found.push(Dated { month: czech_time.date(visit.at).year_month(), stretch })
    }
  }

  found
}

fn stretches_in(log: [Visit], dated: [Dated], month: YearMonth) -> List<Stretch> {
  proved require dated.map(it => it.stretch) == measured(log) and are_in_order(log, measured(log))
  proved require every it in dated { month_of(log, it.stretch) == it.month }
  claim result == ending_in(log, month) and are_in_order(log, result)

  var own = List<Stretch>()
  for it in dated {
    if it.month == month { own.push(it.stretch) }
  }

  own
}

fn line(log: [Visit], month: YearMonth, own: [Stretch]) -> MonthLine {
  proved require are_in_order(log, own)
  claim result.month == month and has_figures_of(log, own, result)

  (some(first), some(last)) = (own.first(), own.last()) else return MonthLine { month }
  (gain, length) = (own.sum(it => it.gain), own.sum(it => it.length))

  // No rate is calculated across a stoppage or an adjustment. One that's made at the last visit
  // follows its time check, so it doesn't count.
  is_one_run = not log[first.to..last.to].any(breaks_run)
  MonthLine {
    month,
    measured_over: length,
    gain,
    rate: if is_one_run { per_day(gain, length) } else { none },
    is_rough: is_one_run and not is_firm(gain, length),
  }
}

// ## What's proved

// Every stretch in the log, once.
spec fn measured(log: [Visit]) -> [Stretch] {
  range_list(0, log.size)
    .filter_map(to => if 0 <= to < log.size { ending_at(log, to) } else { none })
}

// Each is one of the log's stretches, and they're in its order.
spec fn are_in_order(log: [Visit], own: [Stretch]) -> Bool {
  (every it in own { it.to < log.size and ending_at(log, it.to) == it })
    and every j in 0..own.size {
      every i in 0..j { own[i].to < own[j].to }
    }
}

spec fn month_of(log: [Visit], stretch: Stretch) -> YearMonth? {
  end = czech_time.date((try log.get(stretch.to)).at)
  YearMonth { year: end.year, month: end.month }
}

spec fn ending_in(log: [Visit], month: YearMonth) -> [Stretch] {
  measured(log).filter(stretch => month_of(log, stretch) == month)
}

// Numbers the months, so that each is one more than the month before.
spec fn count_of(month: YearMonth) -> Int { 12 * Int(month.year) + month.month }

// They go back a month at a time from the latest with a stretch, to the earliest or for 24 lines.
spec fn are_months_of(log: [Visit], shown: [MonthLine]) -> Bool {
  if shown.is_empty() { return measured(log).is_empty() }
  (top, bottom) = (count_of(shown[0].month), count_of(shown[shown.size - 1].month))
  shown.size <= 24
    and (every i in 0..shown.size { count_of(shown[i].month) == top - i })
    and (any it in measured(log) { month_of(log, it) == shown[0].month })
    and (any it in measured(log) {
      month_of(log, it) is some(month) and count_of(month) <= bottom
    })
    and every it in measured(log) {
      month_of(log, it) is some(month)
        and count_of(month) <= top
        and (count_of(month) >= bottom or shown.size == 24)
    }
}

// The limits here are those in NOTES.md, written out so that a slip in a constant would show.
spec fn has_figures_of(log: [Visit], own: [Stretch], shown: MonthLine) -> Bool {
  if own.is_empty() { return shown == MonthLine { month: shown.month } }
  (gain, length) = (own.sum(it => it.gain), own.sum(it => it.length))
  shown.gain == gain
    and shown.measured_over == length
    and (if cross_no_break(log, own) {
      runs.have_rate(own, shown.rate)
    } else {
      shown.rate is none
    })
    and shown.is_rough == (shown.rate is not none and length < 120h and -60 <= gain <= 60)
}
