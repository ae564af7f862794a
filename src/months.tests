import test_tabs { BrowserTab, css, open_blank_tab }
import time
import server/scenarios { anonymous, becomes_true, wait }
import ../share/report { Report }
import ./account { sign_in_by_form, signed_in }
import ./clocks
import ./main { play }
import ./people { invited }
import ./readings
import ./scenes { Cast, cast_after, cast_on, change_setup, enter, found, reset, town_hall }
import ./screens { month_lines, rate }
import ./visits { adjusted, checked, day, lowered, restarted, stopped, wound }

with scenarios, test_tabs

// Day 0 is 15 January 2027, so February has days 17 to 44.
fn in_2027(month: Int) -> YearMonth {
  YearMonth.parse("2027-{month.zero_pad(2)}") else panic("that isn't a month")
}

fn rates(log: [Visit]) -> List<Text> { lines(log).map(it => it.rate?.text() else "none") }

test "there are no lines until two checks can be compared" {
  expect lines([]).is_empty()
  expect lines([checked(0, 30), wound(20), restarted(50)]).is_empty()
}

test "a stretch counts whole in the month in which it ends, and a month with none has no figures" {
  expect lines([
    checked(0, 0), visits.reset(2, 8), visits.reset(52, -100), checked(53, -2), wound(90),
  ])
    == [
      MonthLine { month: in_2027(3), measured_over: 24h * 51, gain: -102, rate: -2.0 },
      MonthLine { month: in_2027(2) },
      MonthLine { month: in_2027(1), measured_over: 48h, gain: 8, rate: 4.0, is_rough: true },
    ]
}

test "a rate is rough unless it has 120 hours, or over 60 s once gains and losses have cancelled" {
  expect lines([checked(0, 0), checked(1, -60)])[0].is_rough
  expect not lines([checked(0, 0), checked(1, -61)])[0].is_rough
  expect lines([checked(0, 0), visits.reset(1, 100), visits.reset(2, -90)])[0].is_rough
  expect lines([checked(0, 0), Visit { ..checked(5, 1), at: day(5) - 1m }])[0].is_rough
  expect not lines([checked(0, 0), checked(5, 1)])[0].is_rough
}

test "a month that's measured on both sides of an adjustment or a stoppage has no rate" {
  log = each<List<Visit>>(
    [checked(0, 0), adjusted(2, 40), checked(4, 38)],
    [
      checked(0, 0),
      checked(2, 40),
      Visit { ..wound(3), is_adjusted: true },
      checked(4, 9),
      checked(6, 7),
    ],
    [checked(0, 0), checked(2, 40), restarted(3), checked(5, -2)],
    [checked(0, 0), checked(2, 40), stopped(3), checked(4, 9), checked(6, 7)],
  )
  expect lines(log) == [MonthLine { month: in_2027(1), measured_over: 96h, gain: 38 }]
}

test "an adjustment or a stoppage with all of a month's stretches on one side leaves it its rate" {
  expect rates([adjusted(0, 0), checked(1, 20), adjusted(2, 40), restarted(3)]) == ["20.0"]
  expect rates([checked(0, 0), adjusted(2, 40), checked(22, 20)]) == ["-1.0", "20.0"]
  expect rates([checked(0, 0), checked(2, 40), restarted(20), checked(22, 6)]) == ["3.0", "20.0"]
}

test "months with no stretch count towards the 24 lines" {
  // The second stretch ends in December 2028, or in January 2029.
  (last_day, oldest_gain) = each<(Int, Int?)>((716, 7), (717, none))
  shown = lines([checked(0, 0), visits.reset(1, 7), checked(last_day, 0)])
  expect shown.size == 24 and shown[23].gain == oldest_gain
}

// ## The table "Month by month", as a clock's screen shows it

fn footnotes(tab: BrowserTab) -> List<Text> { tab.texts(css(".months > p")) }

// It gains in April, and loses in May.
fn spring() -> List<Report> {
  [reset(0), reset(70), reset(70), reset(70), reset(-35), reset(-35)]
}

const april = "April 2027 21 days +210 s +10.0 s/day"
const may = "May 2027 14 days −70 s −5.0 s/day"

test "each month has its own rate, whether or not the hands are reset" {
  play(() => {
    never_reset = [found(0), found(70), found(140), found(210), found(175), found(140)]
    tab = cast_after(if each(true, false) { spring() } else { never_reset }).screen()
    expect tab.is_visible("Month by month")
    expect tab.texts(css(".months th")) == ["Month", "Measured", "Drift", "Rate"]
    expect month_lines(tab) == [may, april] and footnotes(tab).is_empty()
    expect rate(tab) == "+2.5 s/day"
  })
}

test "a month ends at Czech midnight, for a reader in New York too" {
  set_time_limit(120s)
  play(() => {
    (when, month) = each<(Str, Str)>(("2027-05-01T00:00", "May"), ("2027-04-30T23:59", "April"))
    people = cast_after([])
    people.enter("2027-04-24T00:00", reset(0))
    people.enter(when, reset(70))
    expected: List<Text> = ["{month} 2027 7 days +70 s +10.0 s/day"]
    expect month_lines(people.screen()) == expected

    abroad = open_blank_tab(browser: "New York")
    abroad.set_time_zone("America/New_York")
    abroad.visit("/clocks/{people.telc}")
    sign_in_by_form(abroad, "restorer", "a-password")
    expect month_lines(abroad) == expected
  })
}

test "a rate is marked rough until it's firm" {
  play(() => {
    people = cast_after([])
    people.enter_days(2027, [("06-01", reset(0)), ("06-02", reset(10)), ("06-05", reset(-9))])
    tab = people.screen()
    expect month_lines(tab) == ["June 2027 4 days +1 s +0.3 s/day rough"]

    people.enter_days(2027, [("06-06", reset(0))])
    expect becomes_true(5s, () => month_lines(tab) == ["June 2027 5 days +1 s +0.2 s/day"])
  })
}

test "there's no table without a stretch, and a month in which none ends has dashes" {
  play(() => {
    people = cast_after([reset(0)])
    expect people.screen().count(css(".months")) == 0

    people.enter_days(2027, [("04-12", reset(70)), ("06-14", reset(-126))])
    people.enter("2027-07-05T09:00", Report { finding: :not_checked, is_wound: true })
    tab = people.screen()
    expect footnotes(tab).is_empty()
    expect month_lines(tab) == [
      "June 2027 63 days −126 s −2.0 s/day",
      "May 2027 — — —",
      "April 2027 7 days +70 s +10.0 s/day",
    ]
  })
}

test "struck figures leave the table, and their correction enters it" {
  play(() => {
    people = cast_after(spring())
    people.restorer.send(Server.readings.strike_out(people.telc, 5, :figures, "Misread"))
    expect month_lines(people.screen()) == [april]

    people.enter_days(2027, [("05-03", reset(-49))])
    expect month_lines(people.screen()) == ["May 2027 14 days −84 s −6.0 s/day", april]
  })
}

test "the hour of summer time counts in no month" {
  play(() => {
    people = cast_after([])
    people.enter_days(2027, [
      ("10-18", reset(0)), ("10-25", reset(70)), ("11-01", reset(3_670)), ("11-08", reset(56)),
    ])
    expect month_lines(people.screen())
      == ["November 2027 7 days +56 s +8.0 s/day", "October 2027 7 days +70 s +10.0 s/day"]
  })
}

test "an adjustment at a month's last check leaves both months their rates" {
  play(() => {
    var reports = spring()
    reports[3] = Report { ..reports[3], is_adjusted: true, move: lowered(2) }
    tab = cast_after(reports).screen()
    expect month_lines(tab) == [may, april] and footnotes(tab).is_empty()
    expect rate(tab) == "−5.0 s/day"
  })
}

test "no month's rate is calculated across an adjustment or a stoppage, and the page says why" {
  play(() => {
    (on_19_april, expected) = each<(Report, Str)>(
      (Report { ..reset(70), is_adjusted: true }, "April 2027 21 days +210 s —"),
      (Report { finding: :stopped, hands_set_to: 0 }, "April 2027 14 days +140 s —"),
    )
    var reports = spring()
    reports[2] = on_19_april
    tab = cast_after(reports).screen()
    expect month_lines(tab) == [may, expected]
    expect footnotes(tab)
      == ["A month has no rate if it was measured on both sides of a stoppage or an adjustment."]
  })
}

test "the newest 24 months are shown, even once it's retired, and never to another keeper" {
  set_time_limit(120s)
  play(() => {
    Cast { telc, .. } = cast_on("2027-04-01T12:00")
    first = time.Date.parse("2027-04-01") else panic("that's a date")

    // A reading can't be entered over a year late, so these go in as the months pass.
    for count in 0..26 {
      month = (first.plus_months(count) else panic("that's a date")).year_month()
      wait(month.last_day().start_of_day() - Clock.now())
      keeper = signed_in("Josef")
      for day in [10, 17] { enter(keeper, telc, "{month}-{day}T09:00", reset(0)) }
    }

    (restorer, josef) = (signed_in("restorer"), signed_in("Josef"))
    shown = month_lines(josef.open_tab("/clocks/{telc}"))
    expect shown.size == 24
    expect shown[0] == "May 2029 30 days 0 s 0.0 s/day"
    expect shown[1] == "April 2029 7 days 0 s 0.0 s/day"  // Summer time began after 17 March.
    expect shown[23] == "June 2027 31 days 0 s 0.0 s/day"

    change_setup(restorer, telc, setup => { setup.is_retired = true })
    expect month_lines(josef.open_tab("/clocks/{telc}")) == shown
    expect month_lines(restorer.open_tab("/clocks/{telc}")) == shown

    (marie, marie_id) = invited("Marie")
    _ = restorer.send(Server.clocks.add(town_hall("Dačice", marie_id)))
    expect marie.send(Server.months.newest_first(telc)) fails e and e.kind is :not_found
    expect anonymous().send(Server.months.newest_first(telc)) fails e and e.kind is :signed_out
  })
}

test "every figure is in view on a phone, even with a long name and a large drift" {
  set_time_limit(120s)
  play(() => {
    people = cast_after([])
    people.enter_days(2027, [
      ("05-10", reset(0)), ("09-01", reset(-20_000)), ("11-01", reset(0)), ("11-02", reset(29)),
    ])
    tab = people.screen()
    for width in [320, 390, 490] {
      tab.resize(width, 800)
      cells = tab.bounding_boxes(css(".months td"))
      expect cells.size == 12 and cells.all(it => it.x >= 0.0 and it.x + it.width <= F64(width))
    }
  })
}
