// Regulating a clock by turns of its nut. These scenes read back what its screens say.
import calls { Edit }
import test_tabs { BrowserTab, css }
import server/scenarios { becomes_true }
import ../share/clock_details { Details }
import ../share/report { Offset, Report }
import ./adjustments
import ./board
import ./clocks { Setup }
import ./main { play }
import ./people { invited }
import ./readings
import ./scenes {
  Cast, cast_after, cast_in_2026, change_setup, enter, enter_weekly, found, reset, strike,
  town_hall, turned,
}
import ./screens { advice, rate, verdict }
import ./visits { lowered, raised }

with scenarios, test_tabs

fn listed(tab: BrowserTab) -> List<Text> { tab.texts(css(".adjustments tbody tr")) }

fn to_regulate(tab: BrowserTab) -> List<Text> { tab.texts(css(".to-regulate li")) }

fn worth(tab: BrowserTab) -> Text {
  tab.texts(css(".worth"))[0].replace("A turn of the nut is worth ", "")
}

const estimate = "43.5 s/day, estimated from the thread pitch and the pendulum's length."

test "until a turn's worth is learned, it's estimated from the pitch" {
  play(() => {
    people = cast_after([found(0), reset(-140)])
    expect rate(people.screen()) == "−20.0 s/day" and worth(people.screen()) == estimate
    expect advice(people.screen()) == "Raise the bob by ½ a turn."

    people.change_details(details => { details.pitch_mm = none })
    expect worth(people.screen()).starts_with("A turn's worth isn't known yet.")
    expect advice(people.screen()) == "Raising the bob by about 0.46 mm should correct it."
  })
}

test "a coarser thread makes a turn worth more" {
  play(() => {
    people = cast_after([found(0), reset(-35)])
    people.change_details(details => { details.pitch_mm = 2.00 })
    expect worth(people.screen()).starts_with("86.9 s/day, estimated")
    expect advice(people.screen()) == "Less than an eighth of a turn is needed."
    expect to_regulate(people.restorer.open_tab("/"))
      == ["Telč, Town hall Josef Less than an eighth of a turn is needed. −5.0 s/day"]
  })
}

test "no more than ten turns are advised" {
  play(() => {
    expect advice(cast_after([found(0), reset(-3_500)]).screen())
      == "Raise the bob by 10 turns. More may be needed."
  })
}

const check_again = "It's too soon to be sure of the rate, so leave the nut alone and check again."

test "the nut is left alone until the rate is firm" {
  play(() => {
    (when, offset, expected) = each<(Str, Offset, Str)>(
      ("2027-04-06T09:00", -60, check_again),
      ("2027-04-06T09:00", -61, "Raise the bob by 1⅜ turns."),
      ("2027-04-10T08:59", -25, check_again),
      ("2027-04-10T09:00", -25, "Raise the bob by ⅛ of a turn."),
    )
    people = cast_after([found(0)])
    people.enter(when, reset(offset))
    tab = people.screen()
    expect verdict(tab) == "Losing" and advice(tab) == expected
    expect to_regulate(people.restorer.open_tab("/")).is_empty() == (expected == check_again)
  })
}

test "an adjustment is measured by the check that follows it, with or without the pitch and length" {
  play(() => {
    people = cast_after([found(0), turned(-140, raised(4))])
    if each(false, true) {
      people.change_details(details => { (details.pitch_mm, details.pendulum_mm) = (none, none) })
    }

    expect listed(people.screen()) == ["12 Apr 2027 Raised ½ −20.0 s/day — Not measured"]
    expect advice(people.screen()) == ""

    people.enter("2027-04-19T09:00", reset(-56))
    expect listed(people.screen()) == ["12 Apr 2027 Raised ½ −20.0 s/day −8.0 s/day As expected"]
    expect worth(people.screen()) == "24.0 s/day, learned from 1 adjustment."
    expect advice(people.screen()) == "Raise the bob by ⅜ of a turn."
  })
}

test "a second adjustment puts the clock right, and adds to what's learned" {
  play(() => {
    tab = cast_after([found(0), turned(-140, raised(4)), turned(-56, raised(3)), reset(14)])
      .screen()
    expect rate(tab) == "+2.0 s/day" and worth(tab) == "25.1 s/day, learned from 2 adjustments."
    expect verdict(tab) == "Keeping time" and advice(tab) == ""
  })
}

test "an adjustment may go the wrong way, or have no clear effect" {
  play(() => {
    (offset, outcome, per_turn, turns) = each<(Offset, Str, Str, Str)>(
      (-224, "−32.0 s/day Went the wrong way", estimate, "¾ of a turn."),
      (-127, "−18.1 s/day No clear effect", estimate, "⅜ of a turn."),
      (
        -126,
        "−18.0 s/day As expected",
        "4.0 s/day, learned from 1 adjustment.",
        "1 turn. More may be needed.",
      ),
    )
    tab = cast_after([found(0), turned(-140, raised(4)), reset(offset)]).screen()
    expect listed(tab) == ["12 Apr 2027 Raised ½ −20.0 s/day {outcome}"]
    expect worth(tab) == per_turn and advice(tab) == "Raise the bob by {turns}"
  })
}

test "every adjustment is listed, newest first, and the last three give the worth" {
  play(() => {
    tab = cast_after([
      found(0),
      turned(-700, raised(8)),
      turned(-350, raised(4)),
      turned(-210, raised(8)),
      turned(70, lowered(1)),
      reset(28),
    ]).screen()
    expect listed(tab) == [
      "3 May 2027 Lowered ⅛ +10.0 s/day +4.0 s/day As expected",
      "26 Apr 2027 Raised 1 −30.0 s/day +10.0 s/day As expected",
      "19 Apr 2027 Raised ½ −50.0 s/day −30.0 s/day As expected",
      "12 Apr 2027 Raised 1 −100.0 s/day −50.0 s/day As expected",
    ]
    expect worth(tab) == "40.6 s/day, learned from 3 adjustments."
    expect advice(tab) == "Lower the bob by ⅛ of a turn."
  })
}

test "an adjustment is judged by the four weeks on each side of it" {
  play(() => {
    (right, slow) = (List.filled(4, reset(0)), List.filled(3, reset(-140)))
    fast = [reset(52), reset(53), reset(52), reset(53)]
    tab = cast_after([found(0)] + right + slow + [turned(-140, raised(4))] + right + fast).screen()
    expect listed(tab) == ["31 May 2027 Raised ½ −20.0 s/day 0.0 s/day As expected"]
    expect rate(tab) == "+7.5 s/day" and worth(tab) == "40.0 s/day, learned from 1 adjustment."
    expect advice(tab) == "Lower the bob by ⅛ of a turn."
  })
}

fn cast_with_struck_turns() -> Cast {
  people = cast_after([found(0), turned(-140, raised(4)), reset(-56)])
  people.restorer.send(Server.readings.strike_out(people.telc, 2, :figures, "Mistyped"))
  people
}

test "struck turns leave an adjustment of unknown size, until a correction gives them" {
  play(() => {
    people = cast_with_struck_turns()
    tab = people.screen()
    expect tab.texts(css("del")) == ["2 min 20 s slow", "Raised ½"]
    expect listed(tab) == ["12 Apr 2027 Size unknown — — Not measured"] and rate(tab) == "—"

    people.enter("2027-04-12T09:00", turned(-140, raised(2)))
    tab.reload()
    expect listed(tab) == ["12 Apr 2027 Raised ¼ −20.0 s/day −8.0 s/day As expected"]
    expect worth(tab) == "48.0 s/day, learned from 1 adjustment."
    expect advice(tab) == "Raise the bob by ⅛ of a turn."
  })
}

test "a correction with no adjustment leaves one of unknown size, until the strike is widened" {
  play(() => {
    people = cast_with_struck_turns()
    people.enter("2027-04-12T09:00", reset(-140))
    tab = people.screen()
    expect listed(tab) == ["12 Apr 2027 Size unknown −20.0 s/day −8.0 s/day Not measured"]
    expect worth(tab) == estimate

    people.restorer.send(Server.readings.strike_out(people.telc, 2, :everything, "No adjustment"))
    tab.reload()
    expect listed(tab).is_empty() and rate(tab) == "−14.0 s/day"
  })
}

test "an adjustment that's made to a stopped clock isn't measured" {
  play(() => {
    restart = Report { ..turned(0, raised(4)), finding: :stopped }
    tab = cast_after([found(0), reset(-140), restart, reset(-56)]).screen()
    expect listed(tab) == ["19 Apr 2027 Raised ½ −20.0 s/day −8.0 s/day Not measured"]
  })
}

test "another clock's keeper can't ask for the adjustments or the worth" {
  play(() => {
    (Cast { telc, .. }, (marie, _)) =
      (cast_after([found(0), turned(-140, raised(4))]), invited("Marie"))
    expect marie.send(Server.adjustments.newest_first(telc)) fails e and e.kind is :not_found
    expect marie.send(Server.board.one(telc)) fails e and e.kind is :not_found
  })
}

test "a keeper can't set the pitch" {
  play(() => {
    Cast { restorer, josef, telc, .. } = cast_after([found(0)])
    saved = restorer.send(Server.clocks.setup_of(telc))
    coarser = Setup { ..saved, details: Details { ..saved.details, pitch_mm: 2.00 } }
    expect josef.send(Server.clocks.update(telc, Edit.of(saved, coarser))) fails e
      and e.kind is :forbidden
    expect restorer.send(Server.clocks.setup_of(telc)) == saved
  })
}

test "a clock learns nothing from its keeper's other clock" {
  play(() => {
    Cast { restorer, josef, josef_id, .. } =
      cast_after([found(0), turned(-140, raised(4)), reset(-56)])
    dacice = restorer.send(Server.clocks.add(town_hall("Dačice", josef_id)))
    enter_weekly(josef, dacice, [reset(0), reset(-140), reset(-56)])
    expect josef.send(Server.board.list()).map(it => it.worth?.per_turn) == [24.0, none]
  })
}

// ## Checks that disagree

const disagreeing =
  "The recent checks disagree, so leave the nut alone and look through the log for a mistake."

fn cast_with_wild_reading() -> Cast {
  right = ["11-02", "11-09", "11-16", "11-23"].map(day => (day, found(0)))
  cast_in_2026(right + [("11-30", reset(-7_200))])
}

test "no screen has the nut turned for one wild reading, with or without the pitch" {
  play(() => {
    people = cast_with_wild_reading()
    if each(false, true) {
      people.change_details(details => { details.pitch_mm = none })
    }

    tab = people.screen()
    expect verdict(tab) == "Losing" and rate(tab) == "−257.1 s/day" and advice(tab) == disagreeing
    for address in ["/", "/clocks/{people.telc}/check-in"] {
      expect advice(people.josef.open_tab(address)) == disagreeing
    }

    expect to_regulate(people.restorer.open_tab("/"))
      == ["Telč, Town hall Josef {disagreeing} −257.1 s/day"]
  })
}

test "the checks disagree for as long as the wild reading is recent" {
  play(() => {
    people = cast_with_wild_reading()
    for day in ["12-07", "12-14", "12-21"] {
      people.enter_days(2026, [(day, found(0))])
      tab = people.screen()
      expect verdict(tab) == "Losing" and rate(tab) == "−257.1 s/day" and advice(tab) == disagreeing
    }

    people.enter_days(2026, [("12-28", found(0))])
    tab = people.screen()
    expect verdict(tab) == "Keeping time" and rate(tab) == "0.0 s/day" and advice(tab) == ""
  })
}

// The clock is found this far out in each of three weeks, and then in a fourth.
fn cast_after_november(usual: Offset, last: Offset) -> Cast {
  weeks = ["11-09", "11-16", "11-23"].map(day => (day, reset(usual)))
  cast_in_2026([("11-02", found(0))] + weeks + [("11-30", reset(last))])
}

test "one stretch may change the rate by 20.0 s/day, and no more" {
  play(() => {
    (usual, last, shown, advised) = each<(Offset, Offset, Str, Str)>(
      (70, 631, "+30.0 s/day", "Lower the bob by ¾ of a turn."),
      (70, 632, "+30.1 s/day", disagreeing),
      (-70, -631, "−30.0 s/day", "Raise the bob by ¾ of a turn."),
      (-70, -632, "−30.1 s/day", disagreeing),
      (-1_400, -1_400, "−200.0 s/day", "Raise the bob by 4⅝ turns."),
    )
    tab = cast_after_november(usual, last).screen()
    expect rate(tab) == shown and advice(tab) == advised
  })
}

test "striking out the wild figures brings the advice back" {
  play(() => {
    people = cast_after_november(70, 632)
    people.restorer.send(Server.readings.strike_out(people.telc, 5, :figures, "Misread"))
    tab = people.screen()
    expect rate(tab) == "+10.0 s/day" and advice(tab) == "Lower the bob by ¼ of a turn."
  })
}

test "a wild reading counts in an adjustment's outcome and a turn's worth until it's struck" {
  play(() => {
    people = cast_in_2026([
      ("11-02", found(0)),
      ("11-09", turned(-140, raised(4))),
      ("11-16", reset(-56)),
      ("11-23", reset(-56)),
      ("11-30", reset(1_400)),
    ])
    tab = people.screen()
    expect listed(tab) == ["9 Nov 2026 Raised ½ −20.0 s/day +61.3 s/day As expected"]
    expect worth(tab) == "162.6 s/day, learned from 1 adjustment." and advice(tab) == disagreeing

    strike(people.restorer, people.telc, 5, :figures)
    tab.reload()
    expect listed(tab) == ["9 Nov 2026 Raised ½ −20.0 s/day −8.0 s/day As expected"]
    expect worth(tab) == "24.0 s/day, learned from 1 adjustment."
    expect advice(tab) == "Raise the bob by ⅜ of a turn."
  })
}

test "a wild reading is only caught with 120 other hours to compare" {
  play(() => {
    (time, advised) =
      each<(Str, Str)>(("09:00", disagreeing), ("08:59", "Raise the bob by 2¼ turns."))
    people = cast_in_2026([("11-02", found(0)), ("11-08", found(-600))])
    people.enter("2026-11-07T{time}", found(0))
    tab = people.screen()
    expect verdict(tab) == "Losing" and rate(tab) == "−100.0 s/day" and advice(tab) == advised
  })
}

// ## Where the advice shows

test "the advice is on the keeper's card, the check-in form and the board, until it's followed" {
  play(() => {
    Cast { restorer, josef, telc, .. } = cast_after([found(0), reset(-140)])
    (office, tower) = (restorer.open_tab("/"), josef.open_tab("/"))
    expect to_regulate(office) == ["Telč, Town hall Josef Raise the bob by ½ a turn. −20.0 s/day"]
    expect advice(tower) == "Raise the bob by ½ a turn."

    tower.click("Check in")
    expect advice(tower) == "Raise the bob by ½ a turn."
    expect tower.has_text(css("main"), "Its true rate so far is −20.0 s/day.")
    for target in ["Didn't check", "Adjusted the pendulum"] { tower.click(target) }
    expect tower.value("The bob was") == "" and tower.value("By how many turns") == ""
    tower.click("Save reading")

    expect becomes_true(5s, () => office.is_visible("No clock is known to need regulating."))
    for address in ["/", "/clocks/{telc}", "/clocks/{telc}/check-in"] {
      tower.visit(address)
      expect advice(tower) == ""
    }
  })
}

test "the board lists the clocks to regulate, furthest from zero first and then by name" {
  play(() => {
    restorer = cast_after([found(0), reset(-140)]).restorer
    for (town, offset) in [
      ("Znojmo", -700), ("Třešť", -140), ("Čáslav", 140), ("Brno", 28), ("Cheb", 7),
    ] {
      id = restorer.send(Server.clocks.add(town_hall(town, none)))
      enter_weekly(restorer, id, [reset(0), reset(offset)])
    }

    expect to_regulate(restorer.open_tab("/")) == [
      "Znojmo, Town hall No keeper Raising the bob a little should correct it. −100.0 s/day",
      "Čáslav, Town hall No keeper Lowering the bob a little should correct it. +20.0 s/day",
      "Telč, Town hall Josef Raise the bob by ½ a turn. −20.0 s/day",
      "Třešť, Town hall No keeper Raising the bob a little should correct it. −20.0 s/day",
      "Brno, Town hall No keeper Lowering the bob a little should correct it. +4.0 s/day",
    ]
  })
}

test "a clock whose checks disagree takes its place on the board by its rate" {
  play(() => {
    restorer = cast_after_november(70, 632).restorer
    for (town, offset) in [("Cheb", 70), ("Brno", -280)] {
      details = Details { town, building: "Town hall", pendulum_mm: 994, pitch_mm: 1.00 }
      id = restorer.send(Server.clocks.add(Setup { details, keeper_id: none }))
      enter(restorer, id, "2026-11-02T09:00", found(0))
      for day in ["09", "16", "23", "30"] {
        enter(restorer, id, "2026-11-{day}T09:00", reset(offset))
      }
    }

    tab = restorer.open_tab("/")
    expect tab.texts(css(".only-look-right a"))
      == ["Brno, Town hall", "Telč, Town hall", "Cheb, Town hall"]
    expect to_regulate(tab) == [
      "Brno, Town hall No keeper Raise the bob by ⅞ of a turn. −40.0 s/day",
      "Telč, Town hall Josef {disagreeing} +30.1 s/day",
      "Cheb, Town hall No keeper Lower the bob by ¼ of a turn. +10.0 s/day",
    ]
  })
}

test "a retired clock gets no advice anywhere" {
  play(() => {
    Cast { restorer, telc, .. } = cast_after([found(0), reset(-140)])
    change_setup(restorer, telc, setup => { setup.is_retired = true })
    for address in ["/", "/clocks/{telc}", "/clocks/{telc}/check-in"] {
      expect advice(restorer.open_tab(address)) == ""
    }
  })
}
