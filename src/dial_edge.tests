// A dial that drifts past six hours out has to be entered as six hours the other way. That isn't
// drift.
import test_tabs
import server/scenarios
import ../share/report { Offset }
import ./charts { current_spans, unreset_line }
import ./main { play }
import ./scenes { cast_in_2026, found }
import ./screens { advice, month_lines, rate, rate_period, verdict }
import ./visits { Visit, checked, day, wound }

test "the week in which a dial passes six hours out isn't measured" with scenarios, test_tabs {
  play(() => {
    people = cast_in_2026([("11-02", found(-21_560)), ("11-09", found(21_570))])
    tab = people.screen()
    expect verdict(tab) == "No rate yet" and rate(tab) == "—" and advice(tab) == ""
    expect month_lines(tab).is_empty()

    people.enter_days(2026, [("10-26", found(-21_490)), ("11-16", found(21_500))])
    tab.reload()
    expect verdict(tab) == "Losing" and rate(tab) == "−10.0 s/day"
    expect advice(tab) == "Raise the bob by ¼ of a turn."
    expect rate_period(tab) == "Over 14 days measured since 26 Oct 2026"
    expect month_lines(tab) == ["November 2026 14 days −140 s −10.0 s/day"]
    expect unreset_line(people) == [(-21_490, -21_560), (-21_560, -21_630)]
  })
}

test "six hours from how the hands were left is measured, and a second more isn't"
    with scenarios, test_tabs {
  play(() => {
    (left, offset, expected) = each<(Offset, Offset, Str)>(
      (0, 21_600, "+3085.7 s/day"),
      (-1, 21_600, "—"),
      (0, -21_600, "−3085.7 s/day"),
      (1, -21_600, "—"),
    )
    tab = cast_in_2026([("11-02", found(left)), ("11-09", found(offset))]).screen()
    expect rate(tab) == expected and (verdict(tab) == "No rate yet") == (expected == "—")
  })
}

// ## A simulated clock, whose hands are never far from six hours fast

type Pace = Int where -3 <= it <= 3  // seconds gained in an hour
type Hours = Int where 1 <= it <= 12
type Beyond = Int where -40 <= it <= 40  // seconds more than six hours
type Work = look | wind | reset(Beyond)

// These all come before summer time does.
type Calls = List<(Hours, Work)> where it.size <= 140

fn as_entered(beyond: Int) -> Offset {
  if beyond > 0 { beyond - 21_600 } else { beyond + 21_600 }
}

test "the bars and the line have only the movement's own drift, however often it passes the edge" (
  pace: Pace,
  start: Beyond,
  calls: Calls,
) {
  var log: List<Visit> = [checked(0, as_entered(start))], at = day(0)
  var beyond: Int = start, last_left: Int = start, left_at = day(0)
  var measurable = List<(Moment, Moment)>(), passed_by = List<Moment>()
  for (hours, work) in calls {
    at += 1h * hours
    beyond += pace * hours
    if work is :wind {
      log.push(Visit { ..wound(0), at })
      continue
    }

    if (beyond > 0) != (last_left > 0) {
      passed_by.push(at)
    } else if at - left_at >= 6h {
      measurable.push((left_at, at))
    }

    var visit = Visit { ..checked(0, as_entered(beyond)), at }
    if work is :reset(to) { (beyond, visit.hands) = (to, :set_to(as_entered(to))) }
    (last_left, left_at) = (beyond, at)
    log.push(visit)
  }

  spans = current_spans(log)
  expect spans.map(span => (span.from, span.to)) == measurable
  for span in spans { expect span.gain == pace * ((span.to - span.from) / 1h) }
  for i in 1..spans.size {
    (before, after) = (spans[i - 1], spans[i])
    is_left_out = passed_by.any(it => before.to < it <= after.from)
    drift = if is_left_out { 0 } else { pace * ((after.from - before.to) / 1h) }
    expect after.unreset == before.unreset + before.gain + drift
  }
}
