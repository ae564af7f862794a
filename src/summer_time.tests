// A dial is read against Czech time, so it seems to jump by an hour twice a year. That isn't drift.
import test_tabs { css }
import time
import server/scenarios { wait }
import ../share/czech_time { change_in }
import ../share/report { Report }
import ./account { signed_in }
import ./charts { current_spans, unreset_line }
import ./main { play }
import ./months
import ./readings
import ./runs
import ./scenes { Cast, cast, cast_in_2026, enter, found, reset }
import ./screens { advice, month_lines, rate, rate_period, verdict }
import ./visits { Book, Visit, day }

test "a keeper who puts the hands back in the night, and says so later, has a good clock still"
    with scenarios, test_tabs {
  play(() => {
    Cast { josef, telc, .. } = cast()
    enter(josef, telc, "2026-10-11T09:00", reset(0))
    enter(josef, telc, "2026-10-18T09:00", reset(7))
    enter(josef, telc, "2026-10-25T02:10", reset(3_607))  // This was the second 02:10.
    enter(josef, telc, "2026-11-01T09:00", reset(7))
    tab = josef.open_tab("/clocks/{telc}")
    expect verdict(tab) == "Keeping time" and rate(tab) == "+1.0 s/day"
  })
}

test "correcting a reading from autumn's second hour doesn't turn that hour into drift"
    with scenarios, test_tabs {
  play(() => {
    telc = cast().telc
    wait((time.parse("2027-10-31T01:10:20Z") else panic("that's a time")) - Clock.now())
    restorer = signed_in("restorer")
    enter(restorer, telc, "2027-10-17T09:00", reset(0))
    enter(restorer, telc, "2027-10-24T09:00", reset(7))
    restorer.send(Server.readings.check_in(telc, found(6_307), none))
    restorer.send(Server.readings.strike_out(telc, 3, :figures, "Mistyped"))
    enter(restorer, telc, "2027-10-31T02:10", reset(3_607))
    tab = restorer.open_tab("/clocks/{telc}")
    expect verdict(tab) == "Keeping time" and rate(tab) == "+1.0 s/day"
  })
}

test "a clock that gains five minutes a day isn't said to lose when summer time begins"
    with scenarios, test_tabs {
  play(() => {
    Cast { josef, telc, .. } = cast()
    enter(josef, telc, "2026-03-21T09:00", reset(0))
    enter(josef, telc, "2026-03-22T09:00", reset(300))
    enter(josef, telc, "2026-03-29T10:00", reset(2_100 - 3_600))
    tab = josef.open_tab("/clocks/{telc}")
    expect verdict(tab) == "Only looks right" and rate(tab) == "+300.0 s/day"
  })
}

test "nothing is measured across two changes, though both checks are in winter time"
    with scenarios, test_tabs {
  play(() => {
    wound = Report { finding: :not_checked, is_wound: true }
    people = cast_in_2026([("03-20", found(0)), ("06-01", wound), ("10-26", reset(3_600))])
    tab = people.screen()
    expect verdict(tab) == "No rate yet" and rate(tab) == "—" and advice(tab) == ""
    expect month_lines(tab).is_empty()

    people.enter_days(2026, [("11-02", found(70))])
    tab.reload()
    expect rate(tab) == "+10.0 s/day"
      and rate_period(tab) == "Over 7 days measured since 26 Oct 2026"
    expect month_lines(tab) == ["November 2026 7 days +70 s +10.0 s/day"]
  })
}

test "a whole summer can be measured in one stretch" with scenarios, test_tabs {
  play(() => {
    people = cast_in_2026([("03-30", found(0)), ("10-24", found(208))])
    tab = people.screen()
    expect verdict(tab) == "Keeping time" and rate(tab) == "+1.0 s/day" and advice(tab) == ""
    expect rate_period(tab) == "Over 208 days measured since 30 Mar 2026"
  })
}

test "a perfect clock's line stays at 0, though its hands are put right a day late"
    with scenarios, test_tabs {
  play(() => {
    people = cast_in_2026([
      ("03-15", found(0)),
      ("03-22", found(0)),
      ("03-29", found(-3_600)),
      ("03-30", reset(-3_600)),
      ("06-30", found(0)),
      ("10-18", found(0)),
      ("10-25", reset(3_600)),
      ("11-01", found(0)),
      ("12-20", found(0)),
    ])
    expect unreset_line(people) == List.filled(6, (0, 0))

    tab = people.josef.open_tab("/clocks/{people.telc}")
    expect tab.count(css("line.unreset[y1='0%'][y2='0%']")) == 6
    expect tab.texts(css(".offsets .amount")).last() == "0"
    expect tab.is_visible("“Had nobody reset it” leaves out the hour of summer time.")
  })
}

test "after a change, the line goes on from where it stood" with scenarios, test_tabs {
  play(() => {
    people = cast_in_2026([
      ("10-11", found(0)),
      ("10-18", found(70)),
      ("10-25", found(3_740)),
      ("10-26", reset(3_750)),
      ("11-02", found(70)),
    ])
    expect unreset_line(people) == [(0, 70), (70, 80), (80, 150)]
  })
}

test "the line begins where the dial stood, even with the hands an hour out"
    with scenarios, test_tabs {
  play(() => {
    people = cast_in_2026([("03-22", found(0)), ("03-29", found(-3_600)), ("04-05", found(-3_530))])
    tab = people.screen()
    expect verdict(tab) == "Gaining" and rate(tab) == "+10.0 s/day"
    expect rate_period(tab) == "Over 7 days measured since 29 Mar 2026"
    expect unreset_line(people) == [(-3_600, -3_530)]
  })
}

// ## A simulated clock, which is visited around a change

table Change | at: Str                | summer_after: Bool {
  spring     | "2027-03-28T01:00:00Z" | true
  autumn     | "2027-10-31T01:00:00Z" | false
}

// Times are in quarters of an hour from the change, and a pace is the seconds gained in each.
type Pace = Int where -4 <= it <= 4
type Near = Int where -6 <= it <= 6
type Far = Int where -1_900 <= it <= 1_900
type Time = near(Near) | far(Far)
type Entered = just_now | typed | corrected
data Call { time: Time, entered: Entered, skips_check: Bool, is_reset: Bool }

fn Call.quarter(self) -> Int {
  match @time {
    :near(quarter) => quarter
    :far(quarter) => quarter
  }
}

// Keeps one call for each time.
fn in_order(calls: [Call]) -> List<Call> {
  Map.of(calls, call => (call.quarter(), call)).values().sorted_by(call => call.quarter())
}

// Returns the log of a keeper who reads the dial rightly, and reports every reset.
fn kept(changed_at: Moment, summer_after: Bool, pace: Pace, calls: [Call]) -> Book {
  var book = Book {}, pushed = 0
  for call in calls {
    at = changed_at + 15m * call.quarter()
    is_summer = (call.quarter() >= 0) == summer_after
    dial = pace * call.quarter() + pushed - if is_summer { 3_600 } else { 0 }
    if call.is_reset { pushed -= dial }

    report = Report {
      finding: if call.skips_check { :not_checked } else { :running(dial) },
      hands_set_to: if call.is_reset { some(0) } else { none },
    }

    typed = czech_time.moment(czech_time.minute(at)) else panic("a clock has shown that time")
    if call.entered is :corrected { book.add(:just_now(at), report, struck: :figures) }
    book.add(if call.entered is :just_now { :just_now(at) } else { :typed(typed) }, report)
  }

  book
}

test "only the movement's own drift is measured around a change, however the visits are entered" (
  change: Change,
  pace: Pace,
  drawn: List<Call>,
) {
  changed_at = time.parse(change.at) else panic("that's a time")
  calls = in_order(drawn)
  log = kept(changed_at, change.summer_after, pace, calls).visits()
  stretches = runs.current(log).stretches
  for stretch in stretches { expect stretch.gain == pace * (stretch.length / 15m) }

  // Nothing is lost that's over an hour from the change.
  for i in 1..calls.size {
    (from, to) = (calls[i - 1].quarter(), calls[i].quarter())
    is_checked = not calls[i - 1].skips_check and not calls[i].skips_check
    if is_checked and to - from >= 24 and (to < -4 or from >= 4) {
      expect stretches.any(it => log[it.to].at == changed_at + 15m * to)
    }
  }
}

test "the line for no resets moves only by the movement's own drift, around a change" (
  change: Change,
  pace: Pace,
  drawn: List<Call>,
) {
  changed_at = time.parse(change.at) else panic("that's a time")

  // There's always a stretch on each side of the change.
  look = Call { time: :near(0), entered: :typed, skips_check: false, is_reset: false }
  outer = [-1_900, -1_800, 1_800, 1_900].map(quarter => Call { ..look, time: :far(quarter) })
  calls = in_order(drawn + outer)
  spans = current_spans(kept(changed_at, change.summer_after, pace, calls).visits())
  for i in 1..spans.size {
    (before, after) = (spans[i - 1], spans[i])
    (from, to) = ((before.to - changed_at) / 15m, (after.from - changed_at) / 15m)
    has_blind_reset = calls.any(it => from < it.quarter() <= to and it.skips_check and it.is_reset)
    drift = if from < 0 <= to or has_blind_reset { 0 } else { pace * (to - from) }
    expect after.unreset == before.unreset + before.gain + drift
  }
}

// ## A simulated clock, which may go for over a year between visits

type DailyPace = Int where -3 <= it <= 3
type Days = Int where 1 <= it <= 400
type Work = look | wind | reset

// A keeper who is `prompt` moves the hands by the hour at the first change, and doesn't report it.
data Spell { days: Days, is_prompt: Bool, work: Work }

// More than this could take the dial over six hours out, which no report can say.
type Spells = List<Spell> where it.size <= 12

// This goes by the law, and not by the app's seasons.
fn changes_between(from: Moment, to: Moment) -> Int {
  var count = 0
  for year in time.date(from).year..=time.date(to).year {
    count += [3, 10].count(month => from < change_in(year, month) <= to)
  }

  count
}

// The clock starts right, in winter. There's a visit at the end of each spell.
fn kept_for_years(pace: DailyPace, spells: [Spell]) -> List<Visit> {
  var book = Book {}, today = 0, drift = 0, shows_summer = false
  book.add(:typed(day(0)), found(0))
  for spell in spells {
    (from, to) = (day(today), day(today + spell.days))
    if spell.is_prompt and changes_between(from, to) > 0 {
      shows_summer = not czech_time.is_summer(from)
    }

    today += spell.days
    drift += pace * spell.days
    is_summer = czech_time.is_summer(to)
    dial = drift + (if shows_summer { 3_600 } else { 0 }) - (if is_summer { 3_600 } else { 0 })
    book.add(:typed(to), match spell.work {
      :look => found(dial)
      :wind => Report { finding: :not_checked, is_wound: true }
      :reset => reset(dial)
    })

    if spell.work is :reset { (drift, shows_summer) = (0, is_summer) }
  }

  book.visits()
}

test "two checks are compared just if no change is between them, however far apart they are" (
  pace: DailyPace,
  spells: Spells,
) {
  log = kept_for_years(pace, spells)
  checks = log.filter(visit => visit.found() is not none).map(visit => visit.at)
  pairs = List.filled_by(checks.size - 1, i => (checks[i], checks[i + 1]))
  run = runs.current(log)
  expect run.stretches.map(it => (log[it.from].at, log[it.to].at))
    == pairs.filter(((from, to)) => changes_between(from, to) == 0)

  for given in [run.rate(), run.recent().rate()] + months.lines(log).map(line => line.rate) {
    expect given is none or given?.units == 10 * pace
  }
}

test "over the years, the line for no resets moves only by the drift that's measured" (
  pace: DailyPace,
  spells: Spells,
) {
  spans = current_spans(kept_for_years(pace, spells))
  var days = 0
  for span in spans {
    expect span.unreset == spans[0].left + pace * days
    days += (span.to - span.from) / 24h
  }
}
