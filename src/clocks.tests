import server/scenarios { TestClient, anonymous }
import ./account { signed_in }
import ./board
import ./main { play }
import ./people { invited }

with scenarios

pub fn town_hall(town: Str, keeper_id: Text?) -> Setup {
  Setup { details: Details { town, building: "Town hall" }, keeper_id }
}

// Most scenes begin with the restorer, and Josef, who keeps the clock in Telč.
pub data Cast { restorer: TestClient, josef: TestClient, josef_id: Text, telc: Text }

pub fn cast() -> Cast {
  (restorer, (josef, josef_id)) = (signed_in("restorer"), invited("Josef"))
  telc = restorer.send(Server.clocks.add(town_hall("Telč", josef_id)))
  Cast { restorer, josef, josef_id, telc }
}

test "the restorer sees every clock, a keeper their own, and a stranger none" {
  play(() => {
    Cast { restorer, josef, .. } = cast()
    _ = restorer.send(Server.clocks.add(town_hall("Dačice", invited("Marie").1)))
    _ = restorer.send(Server.clocks.add(town_hall("Jemnice", none)))
    expect restorer.send(Server.board.list()).map(it => it.keeper else "") == ["Josef", "Marie", ""]
    expect josef.send(Server.board.list()).map(it => it.details.town) == ["Telč"]
    expect anonymous().send(Server.board.list()) fails e and e.kind is :signed_out
  })
}

test "a keeper can't add a clock" {
  play(() => {
    (josef, josef_id) = invited("Josef")
    expect josef.send(Server.clocks.add(town_hall("Telč", josef_id))) fails e
      and e.kind is :forbidden
  })
}

test "a clock isn't given to someone who is disabled or unknown" {
  play(() => {
    (restorer, (_, josef_id)) = (signed_in("restorer"), invited("Josef"))
    restorer.send(Server.people.set_disabled(josef_id, true))
    for keeper_id in [josef_id, "nobody"] {
      expect restorer.send(Server.clocks.add(town_hall("Telč", keeper_id))) fails e
        and e.message == "That person no longer has an account. Choose another keeper."
    }

    expect restorer.send(Server.board.list()).is_empty()
  })
}
