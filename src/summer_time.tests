// A dial is read against Czech time, so it seems to jump by an hour twice a year. That isn't drift.
import test_tabs { css }
import time
import server/scenarios { TestClient, wait }
import ../share/report { Offset, Report }
import ./account { signed_in }
import ./clocks { Cast, cast }
import ./main { play }
import ./readings { local }

// Enters a visit at which the clock was found this far out, and was put right.
fn put_right(person: TestClient, clock_id: Str, when: Str, found: Offset) {
  report = Report { finding: :running(found), hands_set_to: 0 }
  person.send(Server.readings.check_in(clock_id, report, local(when)))
}

fn rate_and_verdict(person: TestClient, clock_id: Str) -> List<Text> {
  tab = person.open_tab("/clocks/{clock_id}")
  tab.texts(css(".stats dt + dd"))[..1] + tab.texts(css(".verdict .badge"))
}

test "a keeper who puts the hands back in the night, and says so later, has a good clock still"
    with scenarios, test_tabs {
  play(() => {
    Cast { josef, telc, .. } = cast()
    put_right(josef, telc, "2026-10-11T09:00", 0)
    put_right(josef, telc, "2026-10-18T09:00", 7)
    put_right(josef, telc, "2026-10-25T02:10", 3_607)  // This was the second 02:10.
    put_right(josef, telc, "2026-11-01T09:00", 7)
    expect rate_and_verdict(josef, telc) == ["+1.0 s/day", "Keeping time"]
  })
}

test "correcting a reading from autumn's second hour doesn't turn that hour into drift"
    with scenarios, test_tabs {
  play(() => {
    telc = cast().telc
    wait((time.parse("2027-10-31T01:10:20Z") else panic("that's a time")) - Clock.now())
    restorer = signed_in("restorer")
    put_right(restorer, telc, "2027-10-17T09:00", 0)
    put_right(restorer, telc, "2027-10-24T09:00", 7)
    restorer.send(Server.readings.check_in(telc, Report { finding: :running(6_307) }, none))
    restorer.send(Server.readings.strike_out(telc, 3, :figures, "Mistyped"))
    put_right(restorer, telc, "2027-10-31T02:10", 3_607)
    expect rate_and_verdict(restorer, telc) == ["+1.0 s/day", "Keeping time"]
  })
}

test "a clock that gains five minutes a day isn't said to lose when summer time begins"
    with scenarios, test_tabs {
  play(() => {
    Cast { josef, telc, .. } = cast()
    put_right(josef, telc, "2026-03-21T09:00", 0)
    put_right(josef, telc, "2026-03-22T09:00", 300)
    put_right(josef, telc, "2026-03-29T10:00", 2_100 - 3_600)
    expect rate_and_verdict(josef, telc) == ["+300.0 s/day", "Only looks right"]
  })
}
