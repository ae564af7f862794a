// A strike of just a reading's figures can be widened to all of it.
import test_tabs { BrowserTab, css }
import server/scenarios { TestClient }
import ../share/report { Report, StrikeScope }
import ./clocks { Cast, cast_on }
import ./main { play }
import ./readings { enter_weekly, local }

with scenarios, test_tabs

fn strike(restorer: TestClient, clock_id: Str, number: Int, scope: StrikeScope) {
  restorer.send(Server.readings.strike_out(clock_id, number, scope, "Wrong tower"))
}

// The third reading was meant for another clock, and only its figures are struck. It's 16 April.
fn cast_with_false_stoppage() -> Cast {
  people = cast_on("2027-04-16T12:00")
  Cast { restorer, josef, telc, .. } = people
  put_back = Report { finding: :running(70), hands_set_to: 0, is_wound: true }
  enter_weekly(josef, telc, [Report { finding: :running(0) }, put_back])
  stray = Report { finding: :stopped, is_wound: true }
  josef.send(Server.readings.check_in(telc, stray, local("2027-04-15T09:00")))
  strike(restorer, telc, 3, :figures)
  people
}

// The rate, the dial, the resets, the winding and the verdict.
fn figures(tab: BrowserTab) -> List<Text> { tab.texts(css(".stats dt + dd, .verdict .badge")) }

test "widening a strike takes away a false stoppage and winding" {
  play(() => {
    Cast { restorer, telc, .. } = cast_with_false_stoppage()
    tab = restorer.open_tab("/clocks/{telc}")
    expect figures(tab) == ["—", "—", "0 times", "Due in 6 days", "Stopped"]

    strike(restorer, telc, 3, :everything)
    tab.reload()
    expect figures(tab) == ["+10.0 s/day", "exactly right", "1 time", "Due in 3 days", "Gaining"]
    expect tab.is_visible("Over 7 days measured since 5 Apr 2027")
  })
}
