// A reading is put right by striking out its figures and entering it again.
import test_tabs { css }
import time
import server/scenarios { TestClient, wait }
import ../share/czech_time
import ../share/report { Report, StrikeScope }
import ./account { signed_in }
import ./charts
import ./main { play }
import ./readings
import ./scenes { Cast, cast, cast_in_2026, enter, february, found, local, reset, strike }
import ./screens { dial, rate, resets, verdict }

with scenarios, test_tabs

fn strike_mistyped_second_week(restorer: TestClient, clock_id: Str) {
  enter(restorer, clock_id, february(1), found(0))
  enter(restorer, clock_id, february(8), reset(70))
  enter(restorer, clock_id, february(15), reset(700))
  strike(restorer, clock_id, 3, :figures)
}

test "a correction brings back the dial, the verdict and the clock's place on the board" {
  play(() => {
    Cast { restorer, josef, telc, .. } = cast()
    strike_mistyped_second_week(restorer, telc)
    enter(josef, telc, february(15), reset(70))

    tab = restorer.open_tab("/clocks/{telc}")
    expect verdict(tab) == "Only looks right" and rate(tab) == "+10.0 s/day"
    expect dial(tab) == "exactly right" and resets(tab) == "2 times"
    expect tab.is_visible("Over 14 days measured since 1 Feb 2027")
      and tab.count(css(".log tbody tr")) == 4
    expect restorer.open_tab("/").texts(css(".only-look-right a")) == ["Telč, Town hall"]
  })
}

test "the week after a correction is measured, and a correction can be corrected" {
  play(() => {
    Cast { restorer, josef, telc, .. } = cast()
    strike_mistyped_second_week(restorer, telc)
    enter(josef, telc, february(15), reset(70))
    enter(josef, telc, february(22), reset(133))

    tab = josef.open_tab("/clocks/{telc}")
    expect verdict(tab) == "Only looks right" and rate(tab) == "+13.0 s/day"
    expect dial(tab) == "exactly right" and resets(tab) == "3 times"
    expect tab.is_visible("Over 21 days measured since 1 Feb 2027") and tab.count(css(".bar")) == 3
    for tip in ["1 Feb to 8 Feb: +10.0", "8 Feb to 15 Feb: +10.0", "15 Feb to 22 Feb: +19.0"] {
      expect tab.count(css(".bar[data-tip='{tip} s/day']")) == 1
    }

    strike(restorer, telc, 4, :figures)
    enter(josef, telc, february(15), reset(49))
    tab.reload()
    expect verdict(tab) == "Only looks right" and rate(tab) == "+12.0 s/day"
    expect dial(tab) == "exactly right" and resets(tab) == "3 times"
    expect tab.is_visible("Over 21 days measured since 1 Feb 2027")
  })
}

test "the log lists struck readings above their correction, and the later of them first" {
  play(() => {
    people = cast_in_2026([("11-02", found(0)), ("11-09", reset(700))])
    strike(people.restorer, people.telc, 2, :figures)
    people.enter("2026-11-09T09:00", reset(77))
    tab = people.screen()
    as_found = css(".log tbody td:nth-child(2)")
    expect tab.texts(as_found) == ["11 min 40 s fast", "1 min 17 s fast", "Exactly right"]
    expect rate(tab) == "+11.0 s/day"

    strike(people.restorer, people.telc, 3, :figures)
    people.enter("2026-11-09T09:00", reset(70))
    tab.reload()
    expect tab.texts(as_found)
      == ["1 min 17 s fast", "11 min 40 s fast", "1 min 10 s fast", "Exactly right"]
    expect rate(tab) == "+10.0 s/day" and resets(tab) == "1 time"
  })
}

test "a corrected adjustment begins one run, whether or not the correction notes it" {
  play(() => {
    Cast { restorer, josef, telc, .. } = cast()
    enter(josef, telc, february(1), found(0))
    enter(josef, telc, february(8), Report { ..found(700), is_adjusted: true })
    strike(restorer, telc, 2, :figures)
    enter(josef, telc, february(8), Report { ..found(70), is_adjusted: each(true, false) })
    enter(josef, telc, february(15), found(77))

    expect josef.send(Server.charts.runs_of(telc)).size == 2
    tab = josef.open_tab("/clocks/{telc}")
    expect verdict(tab) == "Keeping time" and rate(tab) == "+1.0 s/day"
    expect dial(tab) == "1 min 17 s fast" and resets(tab) == "0 times"
    expect tab.texts(css(".runs tbody tr"))
      == ["8 Feb 2027 Adjustment 7 days +1.0 s/day", "1 Feb 2027 First reading 7 days +10.0 s/day"]
  })
}

test "a corrected restart is one stoppage, and the rate is measured from it" {
  play(() => {
    Cast { restorer, josef, telc, .. } = cast()
    enter(josef, telc, february(8), Report { finding: :stopped, hands_set_to: 500 })
    strike(restorer, telc, 1, :figures)
    enter(josef, telc, february(8), Report { finding: :stopped, hands_set_to: 5 })
    enter(josef, telc, february(15), found(19))

    tab = josef.open_tab("/clocks/{telc}")
    expect verdict(tab) == "Keeping time" and rate(tab) == "+2.0 s/day" and dial(tab) == "19 s fast"
    expect resets(tab) == "0 times"
    expect josef.send(Server.charts.runs_of(telc)).count(run => run.cause is :stoppage) == 1
  })
}

test "a reading that was made just now is corrected by the minute that the log shows" {
  play(() => {
    Cast { restorer, josef, telc, .. } = cast()
    enter(josef, telc, "2027-02-22T10:00", found(0))
    wait(20s)
    josef.send(Server.readings.check_in(telc, reset(700), none))
    strike(restorer, telc, 2, :figures)
    enter(josef, telc, "2027-03-01T10:00", reset(70))

    tab = josef.open_tab("/clocks/{telc}")
    expect verdict(tab) == "Gaining" and rate(tab) == "+10.0 s/day" and dial(tab) == "exactly right"
    expect resets(tab) == "1 time"
  })
}

test "if a correction leaves a reset out, the reset counts and the next week can't be measured" {
  play(() => {
    Cast { restorer, josef, telc, .. } = cast()
    strike_mistyped_second_week(restorer, telc)
    enter(josef, telc, february(15), found(70))
    enter(josef, telc, february(22), reset(133))

    tab = josef.open_tab("/clocks/{telc}")
    expect verdict(tab) == "Only looks right" and rate(tab) == "+10.0 s/day"
    expect dial(tab) == "exactly right" and resets(tab) == "3 times"
    expect tab.is_visible("Over 14 days measured since 1 Feb 2027")
  })
}

// ## Minutes that are taken

const taken = "The log already has a reading for that time."

test "a typed time is refused in the minute of a reading that was made just now" {
  play(() => {
    Cast { restorer, josef, telc, .. } = cast()
    enter(josef, telc, "2027-02-22T10:00", found(0))
    wait(20s)
    josef.send(Server.readings.check_in(telc, reset(70), none))
    same_minute = Server.readings.check_in(telc, found(0), local("2027-03-01T10:00"))
    expect restorer.send(same_minute) fails e and e.message == taken

    wound = Report { finding: :not_checked, is_wound: true }
    josef.send(Server.readings.check_in(telc, wound, none))
    tab = josef.open_tab("/clocks/{telc}")
    expect verdict(tab) == "Gaining" and rate(tab) == "+10.0 s/day" and dial(tab) == "exactly right"
    expect resets(tab) == "1 time"
    expect tab.count(css(".log tbody tr")) == 3
  })
}

type Pause = Int where 0 <= it <= 70
type Action = check_in_now | type_this_minute | strike_newest(StrikeScope)
type Actions = List<(Pause, Action)> where it.size <= 12

test "a typed time is refused just when the log shows a reading for it that isn't struck out" (
  actions: Actions,
) {
  play(() => {
    Cast { restorer, josef, telc, .. } = cast()
    for (pause, action) in actions {
      wait(1s * pause)
      standing = josef.send(Server.readings.log(telc)).filter(row => row.strikes.is_empty())
      match action {
        :check_in_now => josef.send(Server.readings.check_in(telc, found(0), none))
        :strike_newest(scope) => if standing.first() is some(row) {
          restorer.send(Server.readings.strike_out(telc, row.number, scope, "Mistyped"))
        }
        :type_this_minute => {
          shown = czech_time.date_and_time(Clock.now())
          typed = local(shown.replace("1 Mar 2027, ", "2027-03-01T"))
          typing = Server.readings.check_in(telc, found(0), typed)
          if standing.any(row => czech_time.date_and_time(row.made_at) == shown) {
            expect josef.send(typing) fails e and e.message == taken
          } else {
            josef.send(typing)
          }
        }
      }
    }
  })
}

test "a reading in autumn's second hour takes the minute that it shows, and no other" {
  play(() => {
    telc = cast().telc
    second_half_past = time.parse("2027-10-31T01:30:20Z") else panic("that's a time")
    wait(second_half_past - Clock.now())
    restorer = signed_in("restorer")
    for _ in 0..2 {
      restorer.send(Server.readings.check_in(telc, found(0), none))
    }

    for minute in [29, 31] { enter(restorer, telc, "2027-10-31T02:{minute}", found(0)) }

    // Both of the readings that share the minute have to be struck.
    typing = Server.readings.check_in(telc, found(0), local("2027-10-31T02:30"))
    for number in [1, 2] {
      expect restorer.send(typing) fails e and e.message == taken
      strike(restorer, telc, number, :figures)
    }

    restorer.send(typing)
  })
}
