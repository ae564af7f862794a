import tasks
import test_tabs { BrowserTab, css }
import time
import server/scenarios { anonymous, becomes_true, kill, start, wait }
import ../share/report { Finding, Offset }
import ./main { play }
import ./people { invited }
import ./scenes { Cast, cast, cast_in_2026, enter, enter_weekly_resets, february, local, strike }
import ./screens { dial, rate, resets, winding }
import ./visits { lowered, raised }

with scenarios

const on_time = Report { finding: :running(0) }

test "a late report takes its place in the log by when it was made, in Czech time" {
  play(() => {
    Cast { restorer, josef, telc, .. } = cast()
    josef.send(Server.readings.check_in(telc, on_time, none))
    enter(restorer, telc, "2026-07-01T12:00", on_time)
    enter(josef, telc, "2027-02-01T12:00", on_time)

    lines = josef.send(Server.readings.log(telc))
    expect lines.map(line => "{line.number} {line.author}") == ["1 Josef", "3 Josef", "2 Restorer"]
    expect lines[1].made_at == time.parse("2027-02-01T11:00:00Z")
    expect lines[2].made_at == time.parse("2026-07-01T10:00:00Z")
  })
}

test "another keeper or a stranger can neither report on a clock nor read its log" {
  play(() => {
    (Cast { josef, telc, .. }, (marie, _)) = (cast(), invited("Marie"))
    reporting = Server.readings.check_in(telc, on_time, none)
    expect marie.send(reporting) fails e and e.message == "That isn't one of your clocks."
    expect marie.send(Server.readings.log(telc)) fails e and e.kind is :not_found
    expect anonymous().send(reporting) fails e and e.kind is :signed_out
    expect josef.send(Server.readings.log(telc)).is_empty()
  })
}

test "a time that can't be right is refused, with the reason" {
  play(() => {
    Cast { josef, telc, .. } = cast()
    enter(josef, telc, "2026-03-01T10:05", on_time)
    for (typed, reason) in [
      ("2027-03-01T10:05", "That time hasn't come yet."),
      ("9999-12-31T23:59", "That time hasn't come yet."),
      ("2026-03-01T09:55", "That's over a year ago. Check the date."),
      ("2026-03-29T02:30", "That hour was skipped for summer time."),
      ("2026-03-01T10:05", "The log already has a reading for that time."),
    ] {
      expect josef.send(Server.readings.check_in(telc, on_time, local(typed))) fails e
        and e.message == reason
    }
  })
}

test "a report has to say something" {
  play(() => {
    Cast { josef, telc, .. } = cast()
    blank = Report { finding: :not_checked, note: " " }
    expect josef.send(Server.readings.check_in(telc, blank, none)) fails e
      and e.message == "Say what you did, or leave a note."
    for report in [
      Report { ..blank, is_wound: true },
      Report { ..blank, is_adjusted: true },
      Report { ..blank, hands_set_to: 0 },
      Report { ..blank, note: "Pigeons again." },
    ] {
      josef.send(Server.readings.check_in(telc, report, none))
    }
  })
}

test "turns are from ⅛ to 10, and need both a direction and an adjustment" {
  play(() => {
    Cast { josef, telc, .. } = cast()
    for (work, status) in [
      (`"is_adjusted":true,"move":{"direction":"raise","eighths":0}`, 400),
      (`"is_adjusted":true,"move":{"direction":"raise","eighths":81}`, 400),
      (`"is_adjusted":true,"move":{"eighths":4}`, 400),
      (`"is_adjusted":true,"move":{"direction":"raise"}`, 400),
      (`"is_adjusted":false,"move":{"direction":"raise","eighths":4}`, 400),
      (`"is_adjusted":true,"move":{"direction":"raise","eighths":1}`, 200),
      (`"is_adjusted":true,"move":{"direction":"lower","eighths":80}`, 200),
    ] {
      body = `{"id":"ID","report":{"finding":"stopped",WORK},"earlier":null}`
      call = body.replace("WORK", work).replace(`"ID"`, "\"{telc}\"")
      expect josef.post("/_calls/readings/check_in", call).status() == status
    }

    expect josef.send(Server.readings.log(telc)).map(row => row.report.move)
      == [lowered(80), raised(1)]
  })
}

test "a reading is saved once, even if it's sent again after the server is killed" {
  play(() => {
    Cast { josef, telc, .. } = cast()
    same_call = josef.with_header("idempotency-key", "first")
    same_call.send(Server.readings.check_in(telc, on_time, none))
    kill()
    start([])
    same_call.send(Server.readings.check_in(telc, on_time, none))
    expect josef.send(Server.readings.log(telc)).size == 1
  })
}

test "when two people enter the same visit at once, it's saved once" {
  play(() => {
    Cast { restorer, josef, telc, .. } = cast()
    (both, visit) = ([restorer, copy josef], local("2027-02-28T09:00"))
    simulate(only: [], () => {
      replies =
        tasks.map_index(2, i => both[i].post_call(Server.readings.check_in(telc, on_time, visit)))
      expect replies.count(reply => reply.status() == 200) == 1
    })

    expect josef.send(Server.readings.log(telc)).size == 1
  })
}

test "only the restorer strikes out a reading, once, and it stays in the log" {
  play(() => {
    Cast { restorer, josef, telc, .. } = cast()
    josef.send(Server.readings.check_in(telc, on_time, none))
    striking = Server.readings.strike_out(telc, 1, :figures, "Misread")
    expect josef.send(striking) fails e and e.kind is :forbidden
    expect anonymous().send(striking) fails e and e.kind is :signed_out

    restorer.send(striking)
    expect restorer.send(Server.readings.strike_out(telc, 1, :figures, "Again")) fails e
      and e.message == "That reading's figures are already struck out."
    expect restorer.send(Server.readings.strike_out(telc, 2, :figures, "Early")) fails e
      and e.message == "There's no such reading."

    [row] = josef.send(Server.readings.log(telc)) else panic("there's one reading")
    expect row.report == on_time
    expect row.strikes
      is [ShownStrike { scope: :figures, reason: "Misread", restorer: "Restorer", .. }]
  })
}

test "a reading that's struck out can be entered again for the same time" {
  play(() => {
    Cast { restorer, josef, telc, .. } = cast()
    reporting = Server.readings.check_in(telc, on_time, local("2027-02-28T09:00"))
    josef.send(reporting)
    restorer.send(Server.readings.strike_out(telc, 1, each(:figures, :everything), "Misread"))
    josef.send(reporting)
    expect josef.send(Server.readings.log(telc)).size == 2
  })
}

// ## The log on the page

fn strike_by_form(tab: BrowserTab, number: Int, scope: Str, reason: Str) {
  tab.click("Strike out reading {number}")
  tab.click(scope)
  tab.type("Reason", reason)
  tab.click("Strike it out")
}

test "the log says what was found and done, newest first" with test_tabs {
  play(() => {
    Cast { restorer, josef, telc, .. } = cast()
    expect josef.open_tab("/clocks/{telc}").is_visible("Nobody has checked in yet.")
    enter(josef, telc, february(3), Report {
      finding: :stopped,
      hands_set_to: 0,
      note: "Ice on the hands",
    })

    enter(josef, telc, february(1), Report {
      finding: :running(-75),
      hands_set_to: 5,
      is_wound: true,
    })

    enter(restorer, telc, february(2), Report { finding: :not_checked, is_adjusted: true })
    josef.send(Server.readings.check_in(telc, on_time, none))

    expect josef.open_tab("/clocks/{telc}").texts(css(".log tbody tr")) == [
      "1 Mar 2027, 10:00 Exactly right Josef",
      "3 Feb 2027, 09:00 Entered 1 Mar Stopped Restarted “Ice on the hands” Josef",
      "2 Feb 2027, 09:00 Entered 1 Mar Not checked Pendulum adjusted Restorer",
      "1 Feb 2027, 09:00 Entered 1 Mar 1 min 15 s slow Hands reset, left 5 s fast · Wound Josef",
    ]
  })
}

test "striking out a figure doesn't turn its reset into drift, and the keeper sees why"
    with test_tabs {
  play(() => {
    Cast { restorer, josef, telc, .. } = cast()
    enter_weekly_resets(josef, telc)
    (office, tower) = (restorer.open_tab("/clocks/{telc}"), josef.open_tab("/clocks/{telc}"))
    strike_by_form(office, 2, "Only its figures", "Misread")

    // Only the last week is left, in which it gained 98 seconds.
    expect office.is_visible("+14.0 s/day") and office.is_visible("3 times")
    expect not office.is_visible("Strike out reading 2")
    expect becomes_true(
      5s,
      () => tower.is_visible("Figures struck out by Restorer on 1 Mar 2027: Misread"),
    )
    expect tower.texts(css("del")) == ["1 min 15 s fast"]

    // The correction leaves the reset out. It brings back the first week, of 56 seconds, and no
    // more.
    enter(josef, telc, february(12), Report { finding: :running(61) })
    expect becomes_true(5s, () => office.is_visible("+11.0 s/day"))
  })
}

test "a reading that's struck out whole counts for nothing" with test_tabs {
  play(() => {
    Cast { restorer, josef, telc, .. } = cast()
    enter_weekly_resets(josef, telc)
    enter(josef, telc, february(28), Report {
      finding: :stopped,
      is_adjusted: true,
      is_wound: true,
    })

    tab = restorer.open_tab("/clocks/{telc}")
    expect rate(tab) == "—" and dial(tab) == "—" and resets(tab) == "0 times"
    expect winding(tab) == "Due in 6 days"

    strike_by_form(tab, 5, "All of it", " ")
    expect tab.is_visible("Say why, in up to 300 characters.")
    tab.type("Reason", "Meant for Dačice")
    tab.click("Strike it out")
    expect rate(tab) == "+12.0 s/day" and dial(tab) == "12 s slow" and resets(tab) == "3 times"
    expect winding(tab) == "Due in 4 days"
    expect tab.texts(css("del")) == ["28 Feb 2027, 09:00", "Stopped", "Pendulum adjusted · Wound"]
  })
}

test "a struck restart has a line through its figure, and not through the stoppage" with test_tabs {
  play(() => {
    Cast { restorer, josef, telc, .. } = cast()
    enter(josef, telc, february(8), Report { finding: :stopped, hands_set_to: 500 })
    restorer.send(Server.readings.strike_out(telc, 1, :figures, "Mistyped"))
    enter(josef, telc, february(8), Report { finding: :stopped, hands_set_to: 5 })
    expect josef.open_tab("/clocks/{telc}").texts(css("del")) == ["8 min 20 s fast"]
  })
}

test "struck turns have a line through them, and the adjustment doesn't" with test_tabs {
  play(() => {
    Cast { restorer, josef, telc, .. } = cast()
    work = Report { finding: :not_checked, is_adjusted: true, move: raised(4), is_wound: true }
    enter(josef, telc, february(8), Report { ..work, hands_set_to: 5 })
    enter(josef, telc, february(9), Report { ..work, move: lowered(9) })
    for number in [1, 2] {
      restorer.send(Server.readings.strike_out(telc, number, :figures, "Mistyped"))
    }

    tab = josef.open_tab("/clocks/{telc}")
    expect tab.texts(css("del")) == ["Lowered 1⅛", "5 s fast", "Raised ½"]
    expect tab.has_text(
      css(".log tbody"),
      "Hands reset, left 5 s fast · Pendulum adjusted · Raised ½ · Wound",
    )
  })
}

test "the line leaves a note that repeats a figure alone, and struck work can be searched for"
    with test_tabs {
  play(() => {
    report = Report {
      finding: :running(-12),
      hands_set_to: -12,
      is_adjusted: true,
      move: lowered(9),
      is_wound: true,
      note: "12 s slow again",
    }

    people = cast_in_2026([("11-02", report)])
    strike(people.restorer, people.telc, 1, :figures)
    tab = people.screen()
    expect tab.texts(css(".log tbody td:nth-child(3)")) == [
      "Hands reset, left 12 s slow · Pendulum adjusted · Lowered 1⅛ · Wound “12 s slow again” Figures struck out by Restorer on 1 Mar 2027: A mistake",
    ]
    expect tab.texts(css("del")) == ["12 s slow", "12 s slow", "Lowered 1⅛"]
    expect tab.count(css(".written del")) == 0

    for (words, count) in [("Lowered", 1), ("Raised", 0), ("reset, left 12", 1)] {
      tab.type(css("input[type=search]"), words)
      wait(1s)
      expect tab.count(css(".log .strike")) == count
    }
  })
}

test "whatever a reading says, the line goes through just what its strike takes away"
    with test_tabs {
  play(() => {
    Cast { restorer, josef, telc, .. } = cast()
    (finding, found, reset) = each(
      (Finding.running(-12), "12 s slow", "Hands reset"),
      (Finding.running(0), "Exactly right", "Hands reset"),
      (Finding.stopped, "Stopped", "Restarted"),
      (Finding.not_checked, "Not checked", "Hands reset"),
    )
    hands: [(Offset?, Text)] = [
      (none, "Wound"),
      (0, "{reset} · Wound"),
      (-12, "{reset}, left 12 s slow · Wound"),
    ]
    (hands_set_to, work) = hands[each(0..3)]
    for day in 1..=3 {
      enter(josef, telc, february(day), Report { finding, hands_set_to, is_wound: true })
    }

    restorer.send(Server.readings.strike_out(telc, 3, :everything, "Misread"))
    restorer.send(Server.readings.strike_out(telc, 2, :figures, "Misread"))

    var struck: List<Text> = ["3 Feb 2027, 09:00", found, work]
    if finding is :running(_) { struck.push(found) }
    if hands_set_to == -12 { struck.push("12 s slow") }
    tab = josef.open_tab("/clocks/{telc}")
    expect tab.texts(css("del")) == struck
    expect tab.texts(css(".log tbody tr")).count(row => row.contains("{found} {work} ")) == 3
  })
}
