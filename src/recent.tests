// A clock is judged by its recent stretches, so its past can't hide how it's going now.
import test_tabs { BrowserTab, css }
import server/scenarios
import ../share/report { Report }
import ./charts { has_line, rates_in_key }
import ./main { play }
import ./readings
import ./scenes { Cast, cast_on, enter_weekly, found, reset }
import ./screens { rate, rate_period, resets, resets_period, verdict }

with scenarios, test_tabs

fn weeks(count: Size, report: Report) -> List<Report> { List.filled(count, report) }

// Returns the screen of a clock that was exactly right on 5 April, and then had these weekly
// reports. `struck` is the number of a reading whose figures are then struck out.
fn screen_after(reports: [Report], struck: Int? = none) -> BrowserTab {
  Cast { restorer, josef, telc, .. } = cast_on("2027-10-19T12:00")
  enter_weekly(josef, telc, [found(0)] + reports)
  if struck is some(number) {
    restorer.send(Server.readings.strike_out(telc, number, :figures, "Misread"))
  }

  restorer.open_tab("/clocks/{telc}")
}

test "24 good weeks don't hide four bad ones" {
  play(() => {
    tab = screen_after(weeks(24, found(0)) + weeks(4, reset(-140)))
    expect verdict(tab) == "Only looks right" and rate(tab) == "−20.0 s/day"
    expect resets(tab) == "4 times"
    expect rate_period(tab) == "Over 28 days measured since 20 Sep 2027"
    expect resets_period(tab) == "After the visit on 20 Sep 2027"
    expect tab.texts(css(".verdict")) == [
      "Only looks right It has lost 9 min 20 s in 28 days, which 4 resets have hidden. Raising the bob by about 0.46 mm should correct it.",
    ]

    // The chart goes from +5 down to −20, and each week is a 28th of its width.
    expect tab.count(css(".bar")) == 28 and tab.count(css("line.true-rate")) == 4
    expect rates_in_key(tab) == ["Average, −2.9 s/day", "True rate, −20.0 s/day"]
    expect has_line(tab, "mean", ("0", "31.6"), ("100", "31.6"))
    expect has_line(tab, "true-rate", ("85.71", "100"), ("89.29", "100"))
    expect has_line(tab, "true-rate", ("96.43", "100"), ("100", "100"))

    tab.visit("/")
    expect tab.texts(css(".only-look-right a, .only-look-right strong"))
      == ["Telč, Town hall", "−20.0 s/day"]
    expect tab.texts(css(".all-clocks tbody tr")) == [
      "Telč Town hall Only looks right −20.0 s/day exactly right 4 Due in 7 days 1 day ago Josef",
    ]
    expect tab.has_text(css(".period"), "as far as it takes to measure 28 days")
  })
}

test "eight weeks of losing don't cancel eight of gaining" {
  play(() => {
    tab = screen_after(weeks(8, reset(-140)) + weeks(8, reset(140)))
    expect verdict(tab) == "Only looks right" and rate(tab) == "+20.0 s/day"
    expect resets(tab) == "4 times"
    expect tab.has_text(css(".verdict"), "in 28 days")
    expect tab.has_text(css(".verdict"), "Lowering the bob by about 0.46 mm")
    expect rates_in_key(tab) == ["Average, 0.0 s/day", "True rate, +20.0 s/day"]
  })
}

test "the first bad week is a quarter of the rate" {
  play(() => {
    tab = screen_after(weeks(24, found(0)) + [reset(-140)])
    expect verdict(tab) == "Losing" and rate(tab) == "−5.0 s/day" and resets(tab) == "1 time"
    expect tab.has_text(css(".verdict"), "It has lost 2 min 20 s in 28 days.")
  })
}

test "four good weeks clear a clock of its old drift and resets" {
  play(() => {
    tab = screen_after(weeks(8, reset(70)) + [found(7), found(14), found(21), found(28)])
    expect verdict(tab) == "Keeping time" and rate(tab) == "+1.0 s/day" and resets(tab) == "0 times"
    expect rates_in_key(tab) == ["Average, +7.0 s/day", "True rate, +1.0 s/day"]
  })
}

test "time that couldn't be measured doesn't count towards the 28 days" {
  play(() => {
    tab = screen_after(weeks(24, found(0)) + weeks(4, reset(-140)), struck: 27)
    expect verdict(tab) == "Only looks right" and rate(tab) == "−10.0 s/day"
    expect resets(tab) == "4 times"
    expect tab.has_text(css(".verdict"), "It has lost 4 min 40 s in 28 days")
    expect rate_period(tab) == "Over 28 days measured since 6 Sep 2027"
    expect resets_period(tab) == "After the visit on 6 Sep 2027"

    // The true rate is drawn over the four bars, and not over the gap between them.
    expect tab.count(css("line.true-rate")) == 4
    expect has_line(tab, "true-rate", ("85.71", "60"), ("89.29", "60"))
    expect has_line(tab, "true-rate", ("96.43", "60"), ("100", "60"))
  })
}

test "the recent stretches don't reach back past an adjustment" {
  play(() => {
    slow = reset(-140)
    tab = screen_after(
      weeks(24, found(0)) + [slow, slow, Report { ..slow, is_adjusted: true }, slow]
    )
    expect verdict(tab) == "Losing" and rate(tab) == "−20.0 s/day" and resets(tab) == "1 time"
    expect tab.has_text(css(".verdict"), "It has lost 2 min 20 s in 7 days.")
    expect rate_period(tab) == "Over 7 days measured since 11 Oct 2027"
    expect resets_period(tab) == "Since any stoppage or adjustment"
  })
}

test "a reset at the first reading leaves the count once 28 days are measured" {
  play(() => {
    Cast { josef, telc, .. } = cast_on("2027-05-04T12:00")
    enter_weekly(josef, telc, [reset(30), found(70), found(140), found(210), reset(280)])
    tab = josef.open_tab("/clocks/{telc}")
    expect verdict(tab) == "Gaining" and rate(tab) == "+10.0 s/day" and resets(tab) == "1 time"
    expect rate_period(tab) == "Over 28 days measured since 5 Apr 2027"
    expect resets_period(tab) == "After the visit on 5 Apr 2027"
  })
}
