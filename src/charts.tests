// The scenes read back where each mark is drawn, in percentages of its chart.
import test_tabs { BrowserTab, css }
import server/scenarios
import ../share/report { Report }
import ./main { play }
import ./scenes { Cast, cast, cast_in_2026, enter, enter_weekly_resets, february, found }
import ./screens { rate }
import ./visits { checked, day, reset, summer, winter, wound }

with scenarios, test_tabs

pub fn has_line(tab: BrowserTab, kind: Str, from: (Str, Str), to: (Str, Str)) -> Bool {
  tab.count(css("line.{kind}[x1='{from.0}%'][y1='{from.1}%'][x2='{to.0}%'][y2='{to.1}%']")) == 1
}

fn box_of(tab: BrowserTab, selector: Str) -> Text {
  ["x", "y", "width", "height"].map(name => tab.attribute(css(selector), name) else "0").join(" ")
}

// Gives where "Had nobody reset it" begins and ends over each stretch, in seconds.
pub fn unreset_line(people: Cast) -> List<(Int, Int)> {
  drawn = people.josef.send(Server.charts.runs_of(people.telc)).flat_map(run => run.spans)
  drawn.map(span => (span.unreset, span.unreset + span.gain))
}

pub fn current_spans(log: [Visit]) -> List<Span> { spans(log, runs.current(log).stretches) }

pub fn rates_in_key(tab: BrowserTab) -> List<Text> { tab.texts(css("span.mean, span.true-rate")) }

test "the chart goes back to the last adjustment, and no rate crosses its stoppage" {
  play(() => {
    Cast { josef, telc, .. } = cast()
    enter(josef, telc, february(1), Report { finding: :running(0), is_adjusted: true })
    enter(josef, telc, february(5), Report { ..scenes.reset(200), is_adjusted: true })
    enter(josef, telc, february(7), found(20))
    enter(josef, telc, february(10), found(35))
    enter(josef, telc, february(15), Report { finding: :stopped, hands_set_to: 0 })
    enter(josef, telc, february(25), found(-80))
    tab = josef.open_tab("/clocks/{telc}")

    expect tab.is_visible("Since the adjustment on 5 Feb 2027")
    expect tab.texts(css(".rates .amount")) == ["−10", "−5", "0", "+5", "+10"]
    expect tab.texts(css(".rates .date")) == ["5 Feb", "10 Feb", "15 Feb", "20 Feb", "25 Feb"]
    expect box_of(tab, "rect.allowed") == "0 35% 100% 30.00%"

    expect tab.count(css(".bar")) == 3
    expect box_of(tab, ".gain[data-tip='5 Feb to 7 Feb: +10.0 s/day']") == "0% 0% 10.00% 50.00%"
    expect box_of(tab, ".gain[data-tip='7 Feb to 10 Feb: +5.0 s/day']") == "10% 25% 15.00% 25.00%"
    expect box_of(tab, ".loss[data-tip='15 Feb to 25 Feb: −8.0 s/day']") == "50% 50% 50.00% 40.00%"
    expect has_line(tab, "mean", ("0", "15"), ("25", "15"))
    expect has_line(tab, "mean", ("50", "90"), ("100", "90"))
    expect has_line(tab, "true-rate", ("50", "90"), ("100", "90"))
    expect tab.count(css("line.true-rate")) == 1
    expect rates_in_key(tab) == ["Average", "True rate, −8.0 s/day"]
    expect tab.attribute(css(".rates .stoppage"), "x1") == "50%"

    expect rate(tab) == "−8.0 s/day"
    expect tab.texts(css(".runs th")).last() == "Average rate"
    expect tab.texts(css(".runs tbody tr")) == [
      "15 Feb 2027 Stoppage 10 days −8.0 s/day",
      "5 Feb 2027 Adjustment 5 days +7.0 s/day",
      "1 Feb 2027 Adjustment 4 days +50.0 s/day",
    ]
  })
}

test "after a stoppage, the old run's average is drawn, and no true rate" {
  play(() => {
    Cast { josef, telc, .. } = cast()
    enter_weekly_resets(josef, telc)
    enter(josef, telc, february(27), Report { finding: :stopped, hands_set_to: 0 })
    tab = josef.open_tab("/clocks/{telc}")
    expect tab.count(css("line.mean")) == 1 and tab.count(css(".true-rate")) == 0
  })
}

test "the dial's line drops at each reset, while the true one keeps climbing" {
  play(() => {
    Cast { josef, telc, .. } = cast()
    enter_weekly_resets(josef, telc)
    tab = josef.open_tab("/clocks/{telc}")
    expect tab.texts(css(".offsets .amount"))
      == ["−50", "0", "+50", "+100", "+150", "+200", "+250", "+300"]

    // It was put back from 84 to −30 and went on to 68. Left alone, it would go from 159 to 257.
    expect has_line(tab, "reset", ("66.67", "61.71"), ("66.67", "94.29"))
    expect has_line(tab, "shown", ("66.67", "94.29"), ("100", "66.29"))
    expect has_line(tab, "unreset", ("66.67", "40.29"), ("100", "12.29"))
  })
}

test "the dial's line has a gap where nothing could be measured" {
  play(() => {
    Cast { josef, telc, .. } = cast()
    enter_weekly_resets(josef, telc)
    enter(josef, telc, february(15), Report { finding: :not_checked, hands_set_to: 0 })
    tab = josef.open_tab("/clocks/{telc}")
    expect tab.count(css("line.shown")) == 3 and tab.count(css("line.reset")) == 1
    expect tab.count(css(".bar[data-tip='15 Feb to 19 Feb: +21.0 s/day']")) == 1
  })
}

test "the two lines are one if nobody has reset the hands, however close some checks are" {
  play(() => {
    Cast { josef, telc, .. } = cast()
    for (when, offset) in [("1T13", 10), ("2T08", 48), ("2T13", 58), ("3T10", 100)] {
      enter(josef, telc, "2027-02-0{when}:00", found(offset))
    }

    tab = josef.open_tab("/clocks/{telc}")
    for kind in ["shown", "unreset"] { expect has_line(tab, kind, ("53.33", "42"), ("100", "0")) }
  })
}

test "someone with only a keyboard can get each bar's figures" {
  play(() => {
    Cast { josef, telc, .. } = cast()
    enter_weekly_resets(josef, telc)
    tab = josef.open_tab("/clocks/{telc}")
    tab.press_in("The figures for each bar", "enter")
    expect tab.texts(css(".bars tbody tr")) == [
      "19 Feb 2027, 09:00 26 Feb 2027, 09:00 +14.0 s/day",
      "12 Feb 2027, 09:00 19 Feb 2027, 09:00 +12.0 s/day",
      "5 Feb 2027, 09:00 12 Feb 2027, 09:00 +10.0 s/day",
    ]
  })
}

test "no screen has a tooltip for the mouse alone, unless a table has a row for it" {
  play(() => {
    Cast { restorer, josef, telc, .. } = cast()
    enter_weekly_resets(josef, telc)
    enter(josef, telc, february(15), Report { finding: :stopped, hands_set_to: 0 })
    for address in ["/", "/people", "/clocks/{telc}", "/clocks/{telc}/check-in"] {
      tab = restorer.open_tab(address)
      if tab.count(css("summary")) > 0 { tab.press_in(css("summary"), "enter") }
      expect tab.count(css("[data-tip]:not(a, button)")) == tab.count(css(".bars tbody tr"))
    }
  })
}

test "there's nothing to chart straight after an adjustment, even one made at a stoppage" {
  play(() => {
    Cast { josef, telc, .. } = cast()
    enter_weekly_resets(josef, telc)
    restart = Report { finding: :stopped, hands_set_to: 0, is_adjusted: true }
    enter(josef, telc, february(27), restart)
    tab = josef.open_tab("/clocks/{telc}")
    expect tab.is_visible("The charts begin once there are two time checks to compare.")
    expect tab.texts(css(".runs tbody tr")) == ["5 Feb 2027 First reading 21 days +12.0 s/day"]
  })
}

test "the line has a gap's drift past a winding, but not past a reset with no time check" {
  play(() => {
    (at_ten, second_week) = each<(Report, (Int, Int))>(
      (Report { finding: :not_checked, is_wound: true }, (75, 145)),
      (Report { finding: :not_checked, hands_set_to: 0 }, (70, 140)),
    )
    people = cast_in_2026([("11-02", found(0)), ("11-09", found(70))])
    people.enter("2026-11-09T10:00", at_ten)
    people.enter("2026-11-09T12:00", scenes.reset(75))
    people.enter("2026-11-16T12:00", found(70))
    expect rate(people.screen()) == "+10.0 s/day"
    expect unreset_line(people) == [(0, 70), second_week]
  })
}

test "the line for no resets skips a reset of unknown size, and one for summer time" {
  between = each(
    Visit { ..wound(2), hands: :set_to(0), season: winter },
    Visit { ..reset(2, -3_590), season: summer },
  )
  log = [checked(0, 5), checked(1, 15), between, Visit { ..checked(3, 10), season: between.season }]
  expect current_spans(log).map(span => span.unreset) == [5, 15]
}

// ## A simulated clock, whose drift is known whether or not it's measured

type Pace = Int where -3 <= it <= 3  // seconds gained in an hour
type Hours = Int where 1 <= it <= 12
type Setting = Int where -90 <= it <= 90
type Work = look | wind | reset(Setting)

// These all come before summer time does.
type Calls = List<(Hours, Work)> where it.size <= 140

test "the line for no resets is where the dial would have been, however the checks are spaced" (
  pace: Pace,
  calls: Calls,
) {
  var log = List<Visit>(), at = day(0), dial = 0
  for (hours, work) in calls {
    at += 1h * hours
    dial += pace * hours
    var visit = Visit {
      at,
      finding: if work is :wind { :not_checked } else { :running(dial) },
      season: winter,
    }

    if work is :reset(to) { (dial, visit.hands) = (to, :set_to(to)) }
    log.push(visit)
  }

  drawn = current_spans(log)
  for span in drawn {
    expect span.unreset == drawn[0].left + pace * ((span.from - drawn[0].from) / 1h)
  }
}
