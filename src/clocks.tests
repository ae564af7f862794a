import test_tabs { css }
import server/scenarios { anonymous, wait }
import ../share/report { Report }
import ./account { signed_in }
import ./board
import ./main { play }
import ./people { id_of, invited }
import ./readings
import ./scenes { Cast, cast, change_setup, town_hall }

with scenarios

test "the restorer sees every clock, a keeper their own, and a stranger none" {
  play(() => {
    Cast { restorer, josef, .. } = cast()
    _ = restorer.send(Server.clocks.add(town_hall("Dačice", invited("Marie").1)))
    _ = restorer.send(Server.clocks.add(town_hall("Jemnice", none)))
    expect restorer.send(Server.board.list()).map(it => it.keeper else "") == ["Josef", "Marie", ""]
    expect josef.send(Server.board.list()).map(it => it.details.town) == ["Telč"]
    expect anonymous().send(Server.board.list()) fails e and e.kind is :signed_out
  })
}

test "a keeper can't add or edit a clock, even their own" {
  play(() => {
    Cast { josef, josef_id, telc, .. } = cast()
    setup = town_hall("Telč", josef_id)
    retiring = Edit.of(setup, Setup { ..setup, is_retired: true })
    expect josef.send(Server.clocks.add(setup)) fails e and e.kind is :forbidden
    expect josef.send(Server.clocks.update(telc, retiring)) fails e and e.kind is :forbidden
  })
}

test "the server takes a pitch from 0.25 to 10.00 mm, in hundredths" {
  play(() => {
    restorer = signed_in("restorer")
    for (pitch, status) in [
      ("0.24", 400), ("10.01", 400), ("1.005", 400), ("0.25", 200), ("10.00", 200),
    ] {
      body = `{"setup":{"details":{"town":"Telč","building":"St James","pitch_mm":"PITCH"}}}`
      expect restorer.post("/_calls/clocks/add", body.replace("PITCH", pitch)).status() == status
    }

    expect restorer.send(Server.board.list()).map(it => it.details.pitch_mm) == [0.25, 10.00]
  })
}

test "a clock isn't given to someone who is disabled or unknown" {
  play(() => {
    (restorer, (_, josef_id)) = (signed_in("restorer"), invited("Josef"))
    restorer.send(Server.people.set_disabled(josef_id, true))
    for keeper_id in [josef_id, "nobody"] {
      expect restorer.send(Server.clocks.add(town_hall("Telč", keeper_id))) fails e
        and e.message == "That person no longer has an account. Choose another keeper."
    }

    expect restorer.send(Server.board.list()).is_empty()
  })
}

test "someone who leaves gives up just their own clocks, and their readings keep their name" {
  play(() => {
    Cast { restorer, josef, josef_id, telc } = cast()
    restorer.send(Server.people.invite("Marie", "marie@example.com", :keeper))
    _ = restorer.send(Server.clocks.add(town_hall("Dačice", id_of(restorer, "Marie"))))
    josef.send(Server.readings.check_in(telc, Report { finding: :stopped }, none))

    restorer.send(Server.people.set_disabled(josef_id, true))
    expect restorer.send(Server.board.list()).map(it => it.keeper else "") == ["", "Marie"]
    expect restorer.send(Server.readings.log(telc))[0].author == "Josef"
    restorer.send(Server.people.withdraw(id_of(restorer, "Marie")))
    expect restorer.send(Server.board.list()).all(it => it.keeper is none)
  })
}

test "editing a clock doesn't put off its first winding" {
  play(() => {
    Cast { restorer, telc, .. } = cast()
    wait(24h)
    change_setup(restorer, telc, setup => { setup.details.winding_days = 3 })
    expect restorer.send(Server.board.one(telc)).winding.days_left == 2
  })
}

// ## Through the page

test "the restorer adds a clock, and its keeper can read its instructions" with test_tabs {
  play(() => {
    (restorer, (josef, josef_id)) = (signed_in("restorer"), invited("Josef"))
    tab = restorer.open_tab("/add-clock")
    tab.type("Town", "Telč")
    tab.type("Building", "St James")
    tab.type("Keeper", "Josef (josef@example.com)")
    tab.type("Days between windings", "0")
    tab.type("Tolerance, in seconds a day", "5")
    tab.type("Pendulum length, in mm (optional)", "994")
    tab.type("Thread pitch, in mm (optional)", "1.25")
    tab.type("Instructions for the keeper (optional)", "Ask for the key.")
    tab.click("Add this clock")
    expect tab.is_visible("Enter from 1 to 366 days.")
    tab.type("Days between windings", "1")
    tab.click("Add this clock")

    id = copy josef.send(Server.board.list())[0].id
    details = Details {
      town: "Telč",
      building: "St James",
      winding_days: 1,
      tolerance: 5,
      pendulum_mm: 994,
      pitch_mm: 1.25,
      instructions: "Ask for the key.",
    }

    expect restorer.send(Server.clocks.setup_of(id)) == Setup { details, keeper_id: josef_id }
    his = josef.open_tab(tab.address())
    expect his.is_visible("Ask for the key.") and his.is_visible("Due tomorrow")
    expect not his.is_visible("Edit")
  })
}

test "a pitch that's out of range is explained, and a blank one is removed" with test_tabs {
  play(() => {
    Cast { restorer, telc, .. } = cast()
    change_setup(restorer, telc, setup => { setup.details.pitch_mm = 1.00 })
    tab = restorer.open_tab("/clocks/{telc}/edit")
    tab.type("Thread pitch, in mm (optional)", each("0.24", "10.01"))
    tab.click("Save")
    expect tab.is_visible("Enter from 0.25 to 10.00 millimetres.")
    expect restorer.send(Server.board.one(telc)).details.pitch_mm == 1.00

    tab.type("Thread pitch, in mm (optional)", "")
    tab.click("Save")
    expect restorer.send(Server.board.one(telc)).details.pitch_mm is none
  })
}

test "a retired clock takes no readings until it's brought back" with test_tabs {
  play(() => {
    Cast { restorer, josef, telc, .. } = cast()
    tab = restorer.open_tab("/clocks/{telc}")
    tab.click("Edit")
    tab.click("Retired: keep its log, but take no more readings")
    tab.click("Save")
    expect tab.is_visible("Retired") and not tab.is_visible("Check in")

    reporting = Server.readings.check_in(telc, Report { finding: :stopped }, none)
    expect josef.send(reporting) fails e
      and e.message == "This clock has been retired, so it takes no more readings."
    change_setup(restorer, telc, setup => { setup.is_retired = false })
    josef.send(reporting)
  })
}

test "a reading that arrives after the clock has changed hands is refused" with test_tabs {
  play(() => {
    (Cast { restorer, josef, telc, .. }, (marie, marie_id)) = (cast(), invited("Marie"))
    tab = josef.open_tab("/clocks/{telc}/check-in")
    tab.click("Exactly right")
    tab.set_network(:late_request(2s))
    tab.click("Save reading")
    change_setup(restorer, telc, setup => { setup.keeper_id = marie_id })
    wait(5s)
    expect tab.has_text(css("body"), "That isn't one of your clocks.")
    expect marie.send(Server.readings.log(telc)).is_empty()
  })
}

test "an edit from a screen that's behind doesn't give a clock back to its old keeper" {
  play(() => {
    Cast { restorer, josef, josef_id, telc } = cast()
    change_setup(restorer, telc, setup => { setup.keeper_id = none })
    stale = Edit.of(town_hall("Telč", josef_id), town_hall("Třešť", josef_id))
    expect restorer.send(Server.clocks.update(telc, stale)) fails e
      and e.code == "changed_elsewhere"
    expect josef.send(Server.board.list()).is_empty()
  })
}
