// What the scenes share: their people and clocks, the reports that those people make, and the ways
// to enter them. To test a rule with no server, build its log from the visits in visits.tests.
//
// `Server.FILE.NAME(…)` makes the call that the page would. A client's `send` sends it and returns
// the result, or fails as it would on the page. `post_call` returns the whole reply.
import calls { Edit }
import test_tabs { BrowserTab }
import zone { LocalTime }
import server/scenarios { TestClient, wait }
import ../share/clock_details { Details }
import ../share/czech_time
import ../share/report { Move, Offset, Report, StrikeScope }
import ./account { signed_in }
import ./clocks { Setup }
import ./people { invited }
import ./readings

// ## People and clocks

// Most scenes begin with the restorer, and Josef, who keeps the clock in Telč.
pub data Cast { restorer: TestClient, josef: TestClient, josef_id: Text, telc: Text }

// It's Monday 1 March 2027, just after 10:00 in Czech time.
pub fn cast() -> Cast {
  (restorer, (josef, josef_id)) = (signed_in("restorer"), invited("Josef"))
  telc = restorer.send(Server.clocks.add(town_hall("Telč", josef_id)))
  Cast { restorer, josef, josef_id, telc }
}

// The same at a later Czech time, and with a seconds pendulum.
pub fn cast_on(when: Str) -> Cast {
  start = czech_time.moment(local(when)) else panic("that hour isn't skipped")
  wait(start - Clock.now())
  people = cast()
  people.change_details(details => { details.pendulum_mm = 994 })
  people
}

// Telč has a seconds pendulum with a pitch of 1 mm, and just these reports, which were made on the
// Mondays from 5 April 2027. It's now 1 December.
pub fn cast_after(reports: [Report]) -> Cast {
  people = cast_on("2027-12-01T12:00")
  people.change_details(details => { details.pitch_mm = 1.00 })
  enter_weekly(people.josef, people.telc, reports)
  people
}

// The same clock on 1 March 2027, with just these reports, each for 09:00 on a day such as "11-02".
pub fn cast_in_2026(reports: [(Str, Report)]) -> Cast {
  people = cast()
  people.change_details(details => { (details.pendulum_mm, details.pitch_mm) = (994, 1.00) })
  people.enter_days(2026, reports)
  people
}

pub fn town_hall(town: Str, keeper_id: Text?) -> Setup {
  Setup { details: Details { town, building: "Town hall" }, keeper_id }
}

pub fn change_setup(restorer: TestClient, id: Str, make_edit: fn(edit Setup)) {
  saved = restorer.send(Server.clocks.setup_of(id))
  var changed = copy saved
  make_edit(edit changed)
  _ = restorer.send(Server.clocks.update(id, Edit.of(saved, changed)))
}

pub fn Cast.change_details(self, make_edit: fn(edit Details)) {
  change_setup(@restorer, @telc, setup => make_edit(edit setup.details))
}

// Telč's screen, as Josef sees it.
pub fn Cast.screen(self) -> BrowserTab { @josef.open_tab("/clocks/{@telc}") }

// ## Reports

// The clock is found this far out, and isn't touched.
pub fn found(offset: Offset) -> Report { Report { finding: :running(offset) } }

// It's found this far out, and is left exactly right.
pub fn reset(offset: Offset) -> Report { Report { ..found(offset), hands_set_to: 0 } }

// It's reset, and its bob is moved too.
pub fn turned(offset: Offset, move: Move?) -> Report {
  Report { ..reset(offset), is_adjusted: true, move }
}

// ## Entering and striking them

pub fn local(text: Str) -> LocalTime { LocalTime.read(text) else panic("that isn't a time") }

// Gives 09:00 on a day of the month before `cast` begins.
pub fn february(day: Int) -> Text { "2027-02-{day.zero_pad(2)}T09:00" }

// Reports a visit at a Czech time, such as "2027-02-08T09:00".
pub fn enter(person: TestClient, clock_id: Str, when: Str, report: Report) {
  person.send(Server.readings.check_in(clock_id, report, local(when)))
}

// The same, for Josef and Telč.
pub fn Cast.enter(self, when: Str, report: Report) { enter(@josef, @telc, when, report) }

// Each of these is for 09:00 on a day such as "11-02".
pub fn Cast.enter_days(self, year: Int, reports: [(Str, Report)]) {
  for (day, report) in reports { @enter("{year}-{day}T09:00", report) }
}

// Reports a visit at 09:00 on each Monday from 5 April 2027.
pub fn enter_weekly(person: TestClient, clock_id: Str, reports: [Report]) {
  first = czech_time.moment(local("2027-04-05T09:00")) else panic("that hour isn't skipped")
  for week, report in reports {
    person.send(Server.readings.check_in(clock_id, report, czech_time.minute(first + 168h * week)))
  }
}

// The clock gains 70, 84 and then 98 seconds in a week, and is put back each time that it's wound.
pub fn enter_weekly_resets(person: TestClient, clock_id: Str) {
  weeks: [(Int, Offset, Offset?)] = [(5, 5, none), (12, 75, 0), (19, 84, -30), (26, 68, -12)]
  for (day, offset, left) in weeks {
    report = Report { ..found(offset), hands_set_to: left, is_wound: true }
    enter(person, clock_id, february(day), report)
  }
}

pub fn strike(restorer: TestClient, clock_id: Str, number: Int, scope: StrikeScope) {
  restorer.send(Server.readings.strike_out(clock_id, number, scope, "A mistake"))
}
