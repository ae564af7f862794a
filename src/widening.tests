// A strike of just a reading's figures can be widened to all of it.
import tasks
import test_tabs { css }
import server/scenarios { becomes_true, kill, start, wait }
import ../share/report { Report, StrikeScope }
import ./adjustments
import ./board
import ./charts
import ./clocks
import ./main { play }
import ./months
import ./people { invited }
import ./readings
import ./scenes { Cast, cast, cast_on, enter, enter_weekly, february, found, strike, town_hall }
import ./screens { dial, rate, rate_period, resets, verdict, winding }

with scenarios, test_tabs

// The third reading was meant for another clock, and only its figures are struck. It's 16 April.
fn cast_with_false_stoppage() -> Cast {
  people = cast_on("2027-04-16T12:00")
  Cast { restorer, josef, telc, .. } = people
  put_back = Report { finding: :running(70), hands_set_to: 0, is_wound: true }
  enter_weekly(josef, telc, [found(0), put_back])
  stray = Report { finding: :stopped, is_wound: true }
  enter(josef, telc, "2027-04-15T09:00", stray)
  strike(restorer, telc, 3, :figures)
  people
}

test "widening a strike takes away a false stoppage and winding" {
  play(() => {
    Cast { restorer, telc, .. } = cast_with_false_stoppage()
    tab = restorer.open_tab("/clocks/{telc}")
    expect verdict(tab) == "Stopped" and rate(tab) == "—" and dial(tab) == "—"
    expect resets(tab) == "0 times" and winding(tab) == "Due in 6 days"

    strike(restorer, telc, 3, :everything)
    tab.reload()
    expect verdict(tab) == "Gaining" and rate(tab) == "+10.0 s/day" and dial(tab) == "exactly right"
    expect resets(tab) == "1 time" and winding(tab) == "Due in 3 days"
    expect tab.is_visible("Over 7 days measured since 5 Apr 2027")
  })
}

test "a correction outlives the reading that it corrected, but that reading's adjustment doesn't" {
  play(() => {
    Cast { restorer, josef, telc, .. } = cast_on("2027-04-20T12:00")
    adjusted = Report { finding: :running(700), is_adjusted: true }
    enter_weekly(josef, telc, [found(0), adjusted])
    strike(restorer, telc, 2, :figures)
    for (day, offset) in [(12, 70), (19, 140)] {
      enter(josef, telc, "2027-04-{day}T09:00", found(offset))
    }

    tab = josef.open_tab("/clocks/{telc}")
    expect josef.send(Server.charts.runs_of(telc)).size == 2
    expect rate(tab) == "+10.0 s/day"
    expect rate_period(tab) == "Over 7 days measured since 12 Apr 2027"

    strike(restorer, telc, 2, :everything)
    tab.reload()
    expect josef.send(Server.charts.runs_of(telc)).size == 1
    expect rate(tab) == "+10.0 s/day"
    expect rate_period(tab) == "Over 14 days measured since 5 Apr 2027"
    expect tab.count(css(".log tbody tr")) == 4
  })
}

test "a keeper can't widen a strike, and a restorer has to say why" {
  play(() => {
    Cast { restorer, josef, telc, .. } = cast_with_false_stoppage()
    before = josef.send(Server.readings.log(telc))
    expect strike(josef, telc, 3, :everything) fails e and e.kind is :forbidden
    for (reason, status) in [(" ", 400), ("", 400), ("Wrong tower", 200)] {
      expect josef.send(Server.readings.log(telc)) == before
      body = `{"id":"ID","number":3,"scope":"everything","reason":"WHY"}`
      call = body.replace("ID", telc).replace("WHY", reason)
      expect restorer.post("/_calls/readings/strike_out", call).status() == status
    }
  })
}

test "a reading that's struck out whole takes no further strike, even after a restart" {
  play(() => {
    Cast { restorer, josef, telc, .. } = cast_with_false_stoppage()
    number = each(2, 3)
    strike(restorer, telc, number, :everything)
    before = josef.send(Server.readings.log(telc))
    kill()
    start([])
    for scope in StrikeScope.all {
      expect strike(restorer, telc, number, scope) fails e
        and e.message == "That reading is already struck out."
    }

    expect josef.send(Server.readings.log(telc)) == before
  })
}

test "when two restorers widen one strike at once, just one of them succeeds" {
  play(() => {
    Cast { restorer, josef, telc, .. } = cast_with_false_stoppage()
    (both, names) = ([restorer, invited("Eva", :restorer).0], ["Restorer", "Eva"])
    simulate(only: [], () => {
      statuses = tasks.map_index(2, i => {
        both[i].post_call(Server.readings.strike_out(telc, 3, :everything, "Try {i}")).status()
      })

      expect statuses.sorted() == [200, 400]
      winner = if statuses[0] == 200 { 0 } else { 1 }
      expect josef.send(Server.readings.log(telc))[0].strikes
          .map(it => "{it.restorer}: {it.reason}")
        == ["Restorer: A mistake", "{names[winner]}: Try {winner}"]
    })
  })
}

// ## Through the page

test "the restorer widens a strike from its line, and everyone sees both strikes" {
  play(() => {
    Cast { josef, telc, .. } = cast_with_false_stoppage()
    wait(24h)
    office = invited("Eva", :restorer).0.open_tab("/clocks/{telc}")
    tower = josef.open_tab("/clocks/{telc}")
    expect office.count(css("del")) == 0 and not tower.is_visible("Strike the rest of reading 3")

    office.click("Strike the rest of reading 3")
    expect not office.is_visible("Only its figures")
    office.type("Reason", " ")
    office.click("Strike it out")
    expect office.is_visible("Say why, in up to 300 characters.")
    office.type("Reason", "None of it was here")
    office.click("Strike it out")
    expect becomes_true(5s, () => tower.is_visible("Gaining"))

    for tab in [office, tower] {
      expect verdict(tab) == "Gaining" and rate(tab) == "+10.0 s/day"
      expect dial(tab) == "exactly right" and resets(tab) == "1 time"
      expect winding(tab) == "Due in 2 days"
      expect tab.texts(css("del")) == ["15 Apr 2027, 09:00", "Stopped", "Wound"]
      expect tab.texts(css(".strike")) == [
        "Figures struck out by Restorer on 16 Apr 2027: A mistake",
        "Struck out by Eva on 17 Apr 2027: None of it was here",
      ]
    }

    expect office.texts(css(".log tbody button")) == ["Strike out", "Strike out"]
  })
}

test "the log can be searched for either strike's reason" {
  play(() => {
    Cast { restorer, josef, telc, .. } = cast_with_false_stoppage()
    restorer.send(Server.readings.strike_out(telc, 3, :everything, "None of it was here"))
    tab = josef.open_tab("/clocks/{telc}")
    tab.type(css("input[type=search]"), each("A mistake", "was here"))
    wait(1s)
    expect tab.count(css(".log tbody tr")) == 1 and tab.count(css(".strike")) == 2
  })
}

test "the dialog still starts with only the figures, even after a widening" {
  play(() => {
    Cast { restorer, telc, .. } = cast_with_false_stoppage()
    tab = restorer.open_tab("/clocks/{telc}")
    for button in ["Strike out reading 2", "Strike the rest of reading 2", "Strike out reading 1"] {
      tab.click(button)
      expect tab.value("Reason") == ""
      tab.type("Reason", "Misread")
      tab.click("Strike it out")
    }

    expect restorer.send(Server.readings.log(telc)).map(row => row.strikes.map(it => it.scope))
      == [[:figures], [:figures, :everything], [:figures]]
  })
}

test "a dialog that was open while someone else widened the strike is refused" {
  play(() => {
    Cast { restorer, telc, .. } = cast_with_false_stoppage()
    tab = invited("Eva", :restorer).0.open_tab("/clocks/{telc}")
    tab.click("Strike the rest of reading 3")
    tab.type("Reason", "Too late")
    strike(restorer, telc, 3, :everything)
    tab.click("Strike it out")
    expect tab.is_visible("That reading is already struck out.")
    expect restorer.send(Server.readings.log(telc))[0].strikes.map(it => it.restorer)
      == ["Restorer", "Restorer"]
  })
}

// ## Any readings, and any strikes

// With so few days, readings often correct each other.
type Day = Int where 1 <= it <= 4

// `first` is struck as soon as the reading is entered, and `later` once they all have been.
data Line { day: Day, report: Report, first: StrikeScope?, later: List<StrikeScope> }
  where later.size <= 3

type Lines = List<Line> where it.size <= 8

// Leaves out a line whose minute is taken, which checking in would refuse.
fn acceptable(drawn: [Line]) -> List<Line> {
  var lines = List<Line>()
  for line in drawn {
    if lines.any(it => it.day == line.day and it.first is none) { continue }
    lines.push(Line { ..line, report: Report { ..line.report, note: "Called in" } })
  }

  lines
}

test "however a log was struck, its answers are those of the widest strikes, made at once" (
  drawn: Lines,
) {
  play(() => {
    Cast { restorer, telc, .. } = cast()
    twin = restorer.send(Server.clocks.add(town_hall("Twin", none)))
    lines = acceptable(drawn)
    for i, line in lines {
      enter(restorer, telc, february(line.day), line.report)
      if line.first is some(scope) { strike(restorer, telc, i + 1, scope) }
    }

    for i, line in lines {
      var widest = line.first
      for scope in line.later {
        if widest is none or (widest == :figures and scope is :everything) {
          strike(restorer, telc, i + 1, scope)
          widest = scope
        } else {
          expect strike(restorer, telc, i + 1, scope) fails e and e.kind is :invalid
        }
      }

      enter(restorer, twin, february(line.day), line.report)
      if widest is some(scope) { strike(restorer, twin, i + 1, scope) }
    }

    [own, twins] = restorer.send(Server.board.list()) else panic("there are two clocks")
    expect own.condition == twins.condition and own.winding == twins.winding
    expect restorer.send(Server.charts.runs_of(telc)) == restorer.send(Server.charts.runs_of(twin))
    expect restorer.send(Server.adjustments.newest_first(telc))
      == restorer.send(Server.adjustments.newest_first(twin))
    expect restorer.send(Server.months.newest_first(telc))
      == restorer.send(Server.months.newest_first(twin))
  })
}
