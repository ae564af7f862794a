import server/access_test { Customer }
import server/scenarios { anonymous }
import server/two_worlds
import ../share/report { Report }
import ./account { signed_in }
import ./clocks
import ./main { play }
import ./people { invited }
import ./readings
import ./scenes { Cast, cast, town_hall }
import ./visits { raised }

// This fails if a keeper can see or change what's another's, or use what's only for the restorer.
// It finds each export by itself.
test "each route keeps users apart" with scenarios {
  set_time_limit(5m)
  access_test.run(play, set_up_users, [
    :shared("/_calls/account/join"),
    :shared("/_calls/reset/*"),
  ])
}

// The next two tests play a scene twice, changing only a secret, and fail if any route then sends
// an outsider something different.
test "only the restorer can tell what a keeper's email address is" with scenarios {
  set_time_limit(5m)
  two_worlds.run(play, worlds => {
    (restorer, (bo, _)) = (signed_in("restorer"), invited("bo"))
    _ = worlds.secretly_either(
      owner: restorer,
      outsiders: [bo, anonymous()],
      () => restorer.post_call(Server.people.invite("Ann", "ann@example.com", :keeper)),
      () => restorer.post_call(Server.people.invite("Ann", "amy@example.com", :keeper)),
    )

    // The test can't make up this call's arguments.
    _ = bo.post_call(Server.readings.check_in("unknown", Report { finding: :stopped }, none))
  })
}

test "a keeper can't tell what's in another clock's log, or what was struck from it"
    with scenarios {
  set_time_limit(5m)
  two_worlds.run(play, worlds => {
    (Cast { restorer, josef, telc, .. }, (marie, marie_id)) = (cast(), invited("Marie"))
    dacice = restorer.send(Server.clocks.add(town_hall("Dačice", marie_id)))
    report = Report { finding: :stopped, note: "The door was unlocked." }
    _ = worlds.secretly(owner: josef, outsiders: [copy marie, anonymous()], () => {
      josef.send(Server.readings.check_in(telc, report, none))
      restorer.send(Server.readings.strike_out(telc, 1, :figures, "Misread"))
      restorer.post_call(Server.readings.strike_out(telc, 1, :everything, "Wrong tower"))
    })

    expect marie.send(Server.readings.check_in(telc, Report { finding: :stopped }, none)) fails _
    marie.send(Server.readings.check_in(dacice, Report { finding: :stopped }, none))
  })
}

// This is called for each of two users, on one server. If the test can't make an export work, it
// prints a line to add here, and a release waits for that.
fn set_up_users(name: Str) -> Customer {
  (restorer, (keeper, keeper_id)) = (signed_in("restorer"), invited(name))
  id = restorer.send(Server.clocks.add(town_hall("Town of {name}", keeper_id)))
  report = Report { finding: :running(12), note: "Seen by {name}" }
  keeper.send(Server.readings.check_in(id, report, none))
  keeper.send(Server.readings.check_in(id, Report { ..report, finding: :not_checked }, none))
  adjustment = Report { ..report, is_adjusted: true, move: raised(4) }
  keeper.send(Server.readings.check_in(id, adjustment, none))

  (signed_out, (leaver, leaver_id)) = (invited("old-{name}").0, invited("left-{name}", :restorer))
  expect signed_out.post("/_calls/sign_out", "").status() == 204
  Customer {
    people: [keeper],
    staff: [copy restorer],
    staff_only: ["/_calls/people/*", "/_calls/clocks/*", "/_calls/readings/strike_out"],
    refused: [(signed_out, "/_calls/account/my_name")],
    leavers: [(leaver, restorer.new_call(Server.people.set_disabled(leaver_id, true)))],
  }
}
