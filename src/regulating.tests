// Regulating a clock by turns of its nut. These scenes read back what its screens say.
import test_tabs { BrowserTab, css }
import server/scenarios
import ../share/report { Move, Offset, Report }
import ./adjustments
import ./clocks { Cast, cast_on }
import ./main { play }
import ./people { invited }
import ./readings { enter_weekly, local }
import ./visits { lowered, raised }

with scenarios, test_tabs

fn reset(offset: Offset) -> Report { Report { finding: :running(offset), hands_set_to: 0 } }

fn turned(offset: Offset, move: Move?) -> Report {
  Report { ..reset(offset), is_adjusted: true, move }
}

// The clock was exactly right on 5 April, and then had these weekly reports.
fn cast_after(reports: [Report]) -> Cast {
  people = cast_on("2027-08-01T12:00")
  enter_weekly(people.josef, people.telc, [Report { finding: :running(0) }] + reports)
  people
}

fn Cast.screen(self) -> BrowserTab { @josef.open_tab("/clocks/{@telc}") }

fn Cast.enter(self, when: Str, report: Report) {
  @josef.send(Server.readings.check_in(@telc, report, local(when)))
}

fn rate(tab: BrowserTab) -> Text { tab.texts(css(".stats dt + dd"))[0] }
fn listed(tab: BrowserTab) -> List<Text> { tab.texts(css(".adjustments tbody tr")) }

test "an adjustment is measured by the check that follows it" {
  play(() => {
    people = cast_after([turned(-140, raised(4))])
    expect listed(people.screen()) == ["12 Apr 2027 Raised ½ −20.0 s/day — Not measured"]

    people.enter("2027-04-19T09:00", reset(-56))
    expect listed(people.screen()) == ["12 Apr 2027 Raised ½ −20.0 s/day −8.0 s/day As expected"]
  })
}

test "an adjustment may go the wrong way, or have no clear effect" {
  play(() => {
    (found, outcome) = each(
      (-224, "−32.0 s/day Went the wrong way"),
      (-127, "−18.1 s/day No clear effect"),
      (-126, "−18.0 s/day As expected"),
    )
    tab = cast_after([turned(-140, raised(4)), reset(found)]).screen()
    expect listed(tab) == ["12 Apr 2027 Raised ½ −20.0 s/day {outcome}"]
  })
}

test "every adjustment is listed, newest first" {
  play(() => {
    tab = cast_after([
      turned(-700, raised(8)),
      turned(-350, raised(4)),
      turned(-210, raised(8)),
      turned(70, lowered(1)),
      reset(28),
    ]).screen()
    expect listed(tab) == [
      "3 May 2027 Lowered ⅛ +10.0 s/day +4.0 s/day As expected",
      "26 Apr 2027 Raised 1 −30.0 s/day +10.0 s/day As expected",
      "19 Apr 2027 Raised ½ −50.0 s/day −30.0 s/day As expected",
      "12 Apr 2027 Raised 1 −100.0 s/day −50.0 s/day As expected",
    ]
  })
}

test "an adjustment is judged by the four weeks on each side of it" {
  play(() => {
    (right, slow) = (List.filled(4, reset(0)), List.filled(3, reset(-140)))
    fast = [reset(52), reset(53), reset(52), reset(53)]
    tab = cast_after(right + slow + [turned(-140, raised(4))] + right + fast).screen()
    expect listed(tab) == ["31 May 2027 Raised ½ −20.0 s/day 0.0 s/day As expected"]
    expect rate(tab) == "+7.5 s/day"
  })
}

fn cast_with_struck_turns() -> Cast {
  people = cast_after([turned(-140, raised(4)), reset(-56)])
  people.restorer.send(Server.readings.strike_out(people.telc, 2, :figures, "Mistyped"))
  people
}

test "struck turns leave an adjustment of unknown size, until a correction gives them" {
  play(() => {
    people = cast_with_struck_turns()
    tab = people.screen()
    expect tab.texts(css("del")) == ["2 min 20 s slow", "Raised ½"]
    expect listed(tab) == ["12 Apr 2027 Size unknown — — Not measured"] and rate(tab) == "—"

    people.enter("2027-04-12T09:00", turned(-140, raised(2)))
    tab.reload()
    expect listed(tab) == ["12 Apr 2027 Raised ¼ −20.0 s/day −8.0 s/day As expected"]
  })
}

test "a correction with no adjustment leaves one of unknown size, until the strike is widened" {
  play(() => {
    people = cast_with_struck_turns()
    people.enter("2027-04-12T09:00", reset(-140))
    tab = people.screen()
    expect listed(tab) == ["12 Apr 2027 Size unknown −20.0 s/day −8.0 s/day Not measured"]

    people.restorer.send(Server.readings.strike_out(people.telc, 2, :everything, "No adjustment"))
    tab.reload()
    expect listed(tab).is_empty() and rate(tab) == "−14.0 s/day"
  })
}

test "an adjustment that's made to a stopped clock isn't measured" {
  play(() => {
    restart = Report { ..turned(0, raised(4)), finding: :stopped }
    tab = cast_after([reset(-140), restart, reset(-56)]).screen()
    expect listed(tab) == ["19 Apr 2027 Raised ½ −20.0 s/day −8.0 s/day Not measured"]
  })
}

test "another clock's keeper can't ask for the adjustments" {
  play(() => {
    (Cast { telc, .. }, (marie, _)) = (cast_after([turned(-140, raised(4))]), invited("Marie"))
    expect marie.send(Server.adjustments.newest_first(telc)) fails e and e.kind is :not_found
  })
}
