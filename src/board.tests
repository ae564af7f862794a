// These scenes read back what the board and a clock's screen show.
import test_tabs { css }
import server/scenarios { TestClient, becomes_true, kill, start, wait }
import ../share/report { Report }
import ./account { signed_in }
import ./clocks { Setup }
import ./main { play }
import ./people { invited }
import ./readings
import ./scenes { Cast, cast, change_setup, enter, enter_weekly_resets, february, found, town_hall }
import ./screens { dial, rate, resets, verdict, winding }

with scenarios, test_tabs

// Adds a clock with no keeper, and a report for each of these days of February.
fn add_clock(restorer: TestClient, town: Str, reports: [(Int, Report)]) -> Text {
  id = restorer.send(Server.clocks.add(town_hall(town, none)))
  for (day, report) in reports { enter(restorer, id, february(day), report) }
  id
}

// ## The restorer's board

test "the board picks out the clocks that only look right, are overdue or have stopped" {
  play(() => {
    Cast { restorer, josef, telc, .. } = cast()
    enter_weekly_resets(josef, telc)
    wound = Report { finding: :running(0), is_wound: true }
    put_on = Report { finding: :running(-40), hands_set_to: 0 }
    _ = add_clock(restorer, "Třešť", [(22, wound), (23, put_on), (24, put_on)])
    _ = add_clock(restorer, "Dačice", [(21, wound), (26, found(10))])
    _ = add_clock(restorer, "Jemnice", [(12, wound), (25, Report { finding: :stopped })])
    gone = add_clock(restorer, "Slavonice", [(1, wound), (2, put_on), (3, put_on)])
    change_setup(restorer, gone, setup => { setup.is_retired = true })
    kill()
    start([])

    tab = restorer.open_tab("/")
    expect tab.is_visible("1 of 4 clocks keeping time")
    expect tab.texts(css(".only-look-right a, .only-look-right strong"))
      == ["Třešť, Town hall", "−40.0 s/day", "Telč, Town hall", "+12.0 s/day"]
    expect tab.texts(css(".overdue a, .overdue span.danger"))
      == ["Jemnice, Town hall", "10 days overdue", "Dačice, Town hall", "1 day overdue"]
    expect tab.texts(css(".stopped a, .stopped span")) == ["Jemnice, Town hall", "Seen 25 Feb"]
    expect tab.texts(css(".retired li")) == ["Slavonice, Town hall"]
    expect tab.texts(css(".all-clocks tbody tr")) == [
      "Jemnice Town hall Stopped — — 0 10 days overdue 4 days ago No keeper",
      "Telč Town hall Only looks right +12.0 s/day 12 s slow 3 Due in 4 days 3 days ago Josef",
      "Třešť Town hall Only looks right −40.0 s/day exactly right 2 Due today 5 days ago No keeper",
      "Dačice Town hall Keeping time +2.0 s/day 10 s fast 0 1 day overdue 3 days ago No keeper",
    ]
  })
}

test "an open board follows the calendar, and the keepers' reports" {
  play(() => {
    Cast { restorer, josef, telc, .. } = cast()
    wound = Report { finding: :not_checked, is_wound: true }
    enter(josef, telc, february(22), wound)
    wait(13h + 59m)

    tab = restorer.open_tab("/")
    expect tab.is_visible("No clock is overdue.")
    expect becomes_true(2m, () => tab.texts(css(".overdue span")) == ["1 day overdue"])
    josef.send(Server.readings.check_in(telc, wound, none))
    expect becomes_true(5s, () => tab.is_visible("No clock is overdue."))
  })
}

test "with no clocks, the restorer and a keeper are each told what comes next" {
  play(() => {
    (office, home) = (signed_in("restorer").open_tab("/"), invited("Josef").0.open_tab("/"))
    expect office.has_text(css(".empty"), "Invite their keepers")
    expect home.has_text(css(".empty"), "when the restorer gives you one")
    expect office.is_visible("Add a clock") and not home.is_visible("Add a clock")
    expect office.is_visible("People") and not home.is_visible("People")
  })
}

// ## A keeper's first screen

test "a keeper has a card for their own clock, which is judged by its own tolerance" {
  play(() => {
    Cast { restorer, josef, telc, .. } = cast()
    enter_weekly_resets(josef, telc)
    change_setup(restorer, telc, setup => { setup.details.tolerance = 12 })
    _ = add_clock(restorer, "Dačice", [])

    tab = josef.open_tab("/")
    expect tab.texts(css("article h2, article .badge, article dd")) == [
      "Telč",
      "Keeping time",
      "+12.0 s/day",
      "Over 21 days measured since 5 Feb 2027",
      "Due in 4 days",
    ]
    tab.click("Check in")
    expect tab.address() == "/clocks/{telc}/check-in"
  })
}

// ## One clock

test "a clock's screen sets its true rate beside what its dial shows" {
  play(() => {
    Cast { josef, telc, .. } = cast()
    enter_weekly_resets(josef, telc)
    tab = josef.open_tab("/clocks/{telc}")
    expect tab.texts(css(".nameplate hgroup")) == ["Telč Town hall, kept by Josef"]
    expect tab.texts(css(".stats > div")) == [
      "True rate +12.0 s/day Over 21 days measured since 5 Feb 2027",
      "Dial last left 12 s slow Checked 3 days ago",
      "Hands reset 3 times Since any stoppage or adjustment",
      "Winding Due in 4 days Last wound 26 Feb 2027",
    ]
    expect tab.texts(css(".verdict")) == [
      "Only looks right It has gained 4 min 12 s in 21 days, which 3 resets have hidden. Lowering the bob a little should correct it.",
    ]
    expect tab.attribute(css(".minute-hand"), "transform") == "rotate(-1.2)"
    expect tab.attribute(css(".hour-hand"), "transform") == "rotate(-0.1)"
    expect tab.attribute(css(".ghost-hand"), "transform") == "rotate(25.2)"
  })
}

test "a losing clock's bob is to be raised, by as much as its pendulum needs" {
  play(() => {
    Cast { restorer, .. } = cast()
    details = Details { town: "Dačice", building: "St Lawrence", pendulum_mm: 2_160 }
    id = restorer.send(Server.clocks.add(Setup { details, keeper_id: none }))
    enter(restorer, id, february(20), found(0))
    enter(restorer, id, february(25), found(-150))
    expect restorer.open_tab("/clocks/{id}").texts(css(".verdict")) == [
      "Losing It has lost 2 min 30 s in 5 days. Raising the bob by about 1.50 mm should correct it.",
    ]
  })
}

test "a clock that keeps time gets no remedy and no red hand" {
  play(() => {
    Cast { josef, telc, .. } = cast()
    enter(josef, telc, february(20), found(0))
    enter(josef, telc, february(25), found(10))
    tab = josef.open_tab("/clocks/{telc}")
    expect tab.texts(css(".verdict"))
      == ["Keeping time It's within the 3 s a day that's allowed for it."]
    expect tab.count(css(".ghost-hand")) == 0
  })
}

test "a new clock shows no figures, and another keeper can't open it" {
  play(() => {
    Cast { josef, telc, .. } = cast()
    tab = josef.open_tab("/clocks/{telc}")
    expect rate(tab) == "—" and dial(tab) == "—" and resets(tab) == "0 times"
    expect winding(tab) == "Due in 7 days"
    expect tab.is_visible("No rate yet") and tab.count(css(".minute-hand")) == 0
    expect invited("Marie").0
      .open_tab("/clocks/{telc}")
      .is_visible("That isn't one of your clocks.")
  })
}

test "restarting a stopped clock the next day isn't a reset that hides its drift" {
  play(() => {
    Cast { josef, telc, .. } = cast()
    enter(josef, telc, february(1), Report { finding: :stopped })
    enter(josef, telc, february(2), Report { finding: :not_checked, hands_set_to: 0 })
    enter(josef, telc, february(9), Report { finding: :running(70), hands_set_to: 0 })
    tab = josef.open_tab("/clocks/{telc}")
    expect verdict(tab) == "Gaining" and rate(tab) == "+10.0 s/day" and dial(tab) == "exactly right"
    expect resets(tab) == "1 time"
  })
}

test "an open screen keeps up with how long ago the clock was checked" {
  play(() => {
    Cast { josef, telc, .. } = cast()
    josef.send(Server.readings.check_in(telc, found(5), none))
    tab = josef.open_tab("/clocks/{telc}")
    expect tab.texts(css("time")) == ["now"]
    wait(5m + 30s)
    expect tab.texts(css("time")) == ["5 minutes ago"]
  })
}

test "a clock that's checked every four hours is told why it has no rate" {
  play(() => {
    Cast { josef, telc, .. } = cast()
    for hour in ["08", "12", "16"] { enter(josef, telc, "2027-02-01T{hour}:00", found(5)) }

    expect josef.open_tab("/clocks/{telc}").has_text(css(".verdict"), "two time checks in a row")
  })
}
