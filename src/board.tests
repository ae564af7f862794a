// These scenes read back what the board and a clock's screen show.
import test_tabs { css }
import server/scenarios
import ../share/report { Report }
import ./clocks { Cast, Setup, cast }
import ./main { play }
import ./people { invited }
import ./readings { enter, enter_weekly_resets }

with scenarios, test_tabs

// ## One clock

test "a clock's screen sets its true rate beside what its dial shows" {
  play(() => {
    Cast { josef, telc, .. } = cast()
    enter_weekly_resets(josef, telc)
    tab = josef.open_tab("/clocks/{telc}")
    expect tab.texts(css(".nameplate hgroup")) == ["Telč Town hall, kept by Josef"]
    expect tab.texts(css(".stats > div")) == [
      "True rate +12.0 s/day Over 21 days",
      "Dial last left 12 s slow Checked 3 days ago",
      "Hands reset 3 times Since any stoppage or adjustment",
      "Winding Due in 4 days Last wound 26 Feb 2027",
    ]
    expect tab.texts(css(".verdict")) == [
      "Only looks right It has gained 4 min 12 s in 21 days, which 3 resets have hidden. Lowering the bob a little should correct it.",
    ]
    expect tab.attribute(css(".minute-hand"), "transform") == "rotate(-1.2)"
    expect tab.attribute(css(".hour-hand"), "transform") == "rotate(-0.1)"
    expect tab.attribute(css(".ghost-hand"), "transform") == "rotate(25.2)"
  })
}

test "a losing clock's bob is to be raised, by as much as its pendulum needs" {
  play(() => {
    Cast { restorer, .. } = cast()
    details = Details { town: "Dačice", building: "St Lawrence", pendulum_mm: 2_160 }
    id = restorer.send(Server.clocks.add(Setup { details, keeper_id: none }))
    enter(restorer, id, 20, Report { finding: :running(0) })
    enter(restorer, id, 25, Report { finding: :running(-150) })
    expect restorer.open_tab("/clocks/{id}").texts(css(".verdict")) == [
      "Losing It has lost 2 min 30 s in 5 days. Raising the bob by about 1.50 mm should correct it.",
    ]
  })
}

test "a new clock shows no figures, and another keeper can't open it" {
  play(() => {
    Cast { josef, telc, .. } = cast()
    tab = josef.open_tab("/clocks/{telc}")
    expect tab.texts(css(".stats dt + dd")) == ["—", "—", "0 times", "Due in 7 days"]
    expect tab.is_visible("No rate yet") and tab.count(css(".minute-hand")) == 0
    expect invited("Marie").0
      .open_tab("/clocks/{telc}")
      .is_visible("That isn't one of your clocks.")
  })
}
