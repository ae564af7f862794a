// A clock's drift in each calendar month, for comparing one year's seasons with another's.
import time { YearMonth }
import server/backend { User }
import ../share/czech_time
import ../share/month { MonthLine }
import ../share/rate { is_firm, per_day }
import ./access
import ./runs { breaks_run }
import ./state { State }
import ./stretches { Stretch, ending_at }
import ./visits { Visit }

const most_lines = 24

// A stretch, and the month in which it ends.
data Dated { month: YearMonth, stretch: Stretch }

export query newest_first(user: User, db: State, id: Text) -> List<MonthLine> {
  lines(visits.from_log(access.tower(db, user, id).entries(db)))
}

// The newest is first.
pub fn lines(log: [Visit]) -> List<MonthLine> {
  dated = dated_stretches(log)
  months = dated.map(it => it.month)
  (some(earliest), some(latest)) = (months.min(), months.max()) else return []
  List.filled_by(min(earliest.months_until(latest) + 1, most_lines), back => {
    month = latest.plus_months(-back) else panic("it's no earlier than a stretch's month")
    line(log, month, dated.filter(it => it.month == month).map(it => it.stretch))
  })
}

fn dated_stretches(log: [Visit]) -> List<Dated> {
  var found = List<Dated>()
  for to, visit in log {
    if ending_at(log, to) is some(stretch) {
      found.push(Dated { month: czech_time.date(visit.at).year_month(), stretch })
    }
  }

  found
}

fn line(log: [Visit], month: YearMonth, own: [Stretch]) -> MonthLine {
  (some(first), some(last)) = (own.first(), own.last()) else return MonthLine { month }
  (gain, length) = (own.sum(it => it.gain), own.sum(it => it.length))

  // No rate is calculated across a stoppage or an adjustment. One that's made at the last visit
  // follows its time check, so it doesn't count.
  is_one_run = not log[first.to..last.to].any(breaks_run)
  MonthLine {
    month,
    measured_over: length,
    gain,
    rate: if is_one_run { per_day(gain, length) } else { none },
    is_rough: is_one_run and not is_firm(gain, length),
  }
}
