// A keeper fills in the check-in form.
import test_tabs { BrowserTab, css, open_blank_tab }
import time
import server/scenarios { TestClient, wait }
import ../share/report { Report }
import ./account { sign_in_by_form }
import ./main { play }
import ./readings
import ./scenes { Cast, cast }
import ./visits { lowered, raised }

with scenarios, test_tabs

fn reports(person: TestClient, id: Str) -> List<Report> {
  person.send(Server.readings.log(id)).map(row => row.report)
}

fn click_all(tab: BrowserTab, targets: [Str]) {
  for target in targets { tab.click(target) }
}

test "slow is saved as a loss and fast as a gain, both as found and as left" {
  play(() => {
    Cast { josef, telc, .. } = cast()
    (found, left, sign) = each(("Slow", "fast", -1), ("Fast", "slow", 1))
    tab = josef.open_tab("/clocks/{telc}")
    click_all(tab, ["Check in", found, "Wound it", "Reset the hands"])
    tab.type("Seconds {found.lower_ascii()}", "40")
    tab.type("I left them", left)
    tab.type("By how many seconds", "5")
    tab.type("Note (optional)", "Frost")
    tab.click("Save reading")

    expect tab.address() == "/clocks/{telc}" and tab.is_visible("Thank you. It's in the log.")
    expect reports(josef, telc) == [
      Report {
        finding: :running(40 * sign),
        hands_set_to: -5 * sign,
        is_wound: true,
        note: "Frost",
      },
    ]
  })
}

test "a keeper restarts a clock, adjusts it, and finds it right, on a fresh form each time" {
  play(() => {
    Cast { josef, telc, .. } = cast()
    tab = josef.open_tab("/clocks/{telc}")
    click_all(tab, ["Check in", "Stopped", "Restarted it and set the hands", "Save reading"])
    click_all(tab, ["Check in", "Didn't check", "Adjusted the pendulum", "Save reading"])
    click_all(tab, ["Check in", "Exactly right", "Save reading"])
    expect reports(josef, telc) == [
      Report { finding: :running(0) },
      Report { finding: :not_checked, is_adjusted: true },
      Report { finding: :stopped, hands_set_to: 0 },
    ]
  })
}

test "an adjustment's turns are saved and shown in the log, and start blank each time" {
  play(() => {
    Cast { josef, telc, .. } = cast()
    tab = josef.open_tab("/clocks/{telc}")
    for (direction, turns) in [("Raised", "⅛"), ("Lowered", "1⅜"), ("Raised", "10")] {
      click_all(tab, ["Check in", "Didn't check", "Adjusted the pendulum"])
      expect tab.value("The bob was") == "" and tab.value("By how many turns") == ""
      tab.type("The bob was", direction)
      tab.type("By how many turns", turns)
      tab.click("Save reading")
      expect tab.has_text(css(".log tbody"), "Pendulum adjusted · {direction} {turns}")
    }

    expect reports(josef, telc).map(it => it.move) == [raised(80), lowered(11), raised(1)]
  })
}

test "half of a move is refused, and none is sent once the adjustment is unticked" {
  play(() => {
    Cast { josef, telc, .. } = cast()
    tab = josef.open_tab("/clocks/{telc}/check-in")
    click_all(tab, ["Exactly right", "Adjusted the pendulum"])
    (field, choice) = each(("The bob was", "Raised"), ("By how many turns", "½"))
    tab.type(field, choice)
    tab.click("Save reading")
    expect tab.is_visible("Say both which way the bob went and by how many turns, or neither.")
    expect reports(josef, telc).is_empty()

    click_all(tab, ["Adjusted the pendulum", "Save reading"])
    expect reports(josef, telc) == [Report { finding: :running(0) }]
  })
}

test "each mistake is explained, and the form can then be put right" {
  play(() => {
    Cast { josef, telc, .. } = cast()
    tab = open_blank_tab()
    tab.set_time_zone("America/New_York")
    tab.visit("/clocks/{telc}/check-in")
    sign_in_by_form(tab, "josef", "a-password")
    click_all(tab, ["Didn't check", "Save reading"])
    expect tab.is_visible("Say what you did, or leave a note.")
    click_all(tab, ["Slow", "Save reading"])
    expect tab.count(css(".field-error")) == 1
    tab.type("Seconds slow", "-8")
    tab.click("Save reading")
    expect tab.is_visible("Enter from 0 to 21,600 seconds, with no sign.")

    tab.type("Seconds slow", "8")
    tab.click("This visit wasn't just now")
    tab.type("When, in Czech time", "2027-03-02T09:00")
    tab.click("Save reading")
    expect tab.is_visible("That time hasn't come yet.")
    tab.type("When, in Czech time", "2027-02-28T09:00")
    tab.click("Save reading")
    expect josef.send(Server.readings.log(telc)).map(row => time.format(row.made_at))
      == ["2027-02-28T08:00:00.000Z"]
  })
}

test "a reading is saved once, whatever the signal in the tower is like" {
  play(() => {
    Cast { josef, telc, .. } = cast()
    tab = josef.open_tab("/clocks/{telc}/check-in")
    tab.set_network(each(:lost_request(1), :lost_reply(1), :repeat(5s)))
    click_all(tab, ["Exactly right", "Save reading"])
    wait(45s)
    expect reports(josef, telc).size == 1 and tab.address() == "/clocks/{telc}"
  })
}

test "a reload doesn't drop the reset from a form that's half filled in" {
  play(() => {
    Cast { josef, telc, .. } = cast()
    tab = josef.open_tab("/clocks/{telc}/check-in")
    click_all(tab, ["Fast", "Reset the hands", "Wound it"])
    tab.type("Seconds fast", "30")
    tab.reload()
    tab.click("Save reading")
    expect reports(josef, telc)
      == [Report { finding: :running(30), hands_set_to: 0, is_wound: true }]
  })
}

test "nor does it drop the turns" {
  play(() => {
    Cast { josef, telc, .. } = cast()
    tab = josef.open_tab("/clocks/{telc}/check-in")
    click_all(tab, ["Exactly right", "Adjusted the pendulum"])
    tab.type("The bob was", "Lowered")
    tab.type("By how many turns", "¾")
    tab.reload()
    tab.click("Save reading")
    expect reports(josef, telc)
      == [Report { finding: :running(0), is_adjusted: true, move: lowered(6) }]
  })
}
