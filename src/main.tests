// Scenes run the real main on a simulated network, disk and clock.
import test_tabs { css, open_tab }
import server/scenarios { wait }
import ../share/czech_time
import ./account { sign_in_by_form }
import ./people { invited }  // so that stet eval has it
import ./scenes { local }
import ./screens { advice, dial, rate, verdict }

// Starts the server and runs a scene.
pub fn play(scene: fn()) {
  settings: [Str] = [
    "ADMIN_EMAIL=restorer@example.com",
    "ADMIN_PASSWORD=a-password",
    "SMTP={scenarios.mail_relay_address("smtp")}",
    "MAIL_FROM=app@example.com",
    "SITE_URL=https://app.example",
  ]

  scenarios.run(main, settings: settings, scene)
}

test "the server starts with no settings and no data, and offers only a sign-in"
    with scenarios, test_tabs {
  scenarios.run(main, () => {
    tab = open_tab("/")
    expect tab.is_visible("New keeper? Ask your restorer for an invitation.")
    expect tab.is_visible("Sign in") and not tab.is_visible("Create an account")
  })
}

// The last two days have a change of summer time in one of the example's weeks.
test "the example in README.md gives the answers that it says, on whichever day it's tried"
    with scenarios, test_tabs {
  play(() => {
    today = each("2027-03-02T12:00", "2027-04-01T12:00", "2027-11-12T12:00")
    wait((czech_time.moment(local(today)) else panic("that hour isn't skipped")) - Clock.now())
    tab = open_tab("/")
    sign_in_by_form(tab, "restorer", "a-password")
    tab.click("Add a clock")
    tab.type("Town", "Telč")
    tab.type("Building", "Town hall")
    tab.type("Pendulum length, in mm (optional)", "994")
    tab.type("Thread pitch, in mm (optional)", "1.00")
    tab.click("Add this clock")

    for days_ago in [15, 8, 1] {
      tab.click("Check in")
      if days_ago == 15 {
        tab.click("Exactly right")
      } else {
        tab.click("Slow")
        tab.type("Seconds slow", "140")
        tab.click("Reset the hands")
      }

      tab.click("Wound it")
      tab.click("This visit wasn't just now")
      tab.type("When, in Czech time", "{czech_time.date(Clock.now() - 24h * days_ago)}T09:00")
      tab.click("Save reading")
    }

    expect dial(tab) == "exactly right" and rate(tab) == "−20.0 s/day"
    expect verdict(tab) == "Only looks right" and advice(tab) == "Raise the bob by ½ a turn."
    tab.click("Board")
    expect tab.texts(css(".to-regulate a")) == ["Telč, Town hall"]
  })
}
