import test_tabs { css }
import server/scenarios { TestClient, anonymous, checkpoint, wait }
import ./account { mailed_code, signed_in }
import ./main { play }
import ./people
import ./reset
import ./roles { Role }
import ./scenes { Cast, cast, town_hall }

// Returns someone whom the restorer has invited, and their account's id.
pub fn invited(name: Str, role: Role = :keeper) -> (TestClient, Text) {
  (restorer, since) = (signed_in("restorer"), checkpoint())
  restorer.send(Server.people.invite(name, "{name.lower_ascii()}@example.com", role))
  anonymous().send(Server.reset.set_password(mailed_code(name, since), "a-password"))
  (signed_in(name), id_of(restorer, name))
}

pub fn id_of(staff: TestClient, name: Str) -> Text {
  everyone = staff.send(Server.people.list())
  copy (everyone.first_where(it => it.email == "{name.lower_ascii()}@example.com")
    else panic("not listed")).id
}

test "the restorer invites another restorer, demotes them, and disables them"
    with scenarios, test_tabs {
  play(() => {
    (office, since) = (signed_in("restorer").open_tab("/"), checkpoint())
    office.click("People")
    office.type("Their name", "ann")
    office.type("Their email", "ann@example.com")
    office.type("Their role", "restorer")
    office.click("Invite")
    anonymous().send(Server.reset.set_password(mailed_code("ann", since), "a-password"))

    ann = signed_in("ann")
    expect ann.send(Server.people.list()).size == 2
    wait(1s)  // The page ignores a click on a row that has only just changed.
    office.click("Change ann@example.com")
    office.click("Make a keeper")
    expect ann.send(Server.people.list()) fails e and e.kind is :forbidden
    for target in ["Change ann@example.com", "Disable", "Yes"] { office.click(target) }
    expect ann.send(Server.people.list()) fails e and e.kind is :signed_out
  })
}

test "a keeper can't invite anyone, give a role or change an account" with scenarios {
  play(() => {
    ((ann, _), _) = (invited("ann"), invited("bo"))
    inviting = Server.people.invite("cy", "cy@example.com", :keeper)
    expect ann.send(inviting) fails e and e.kind is :forbidden
    for person in signed_in("restorer").send(Server.people.list()) {
      expect ann.send(Server.people.set_disabled(person.id, true)) fails e and e.kind is :forbidden
      expect ann.send(Server.people.set_role(person.id, :restorer)) fails e and e.kind is :forbidden
      expect ann.send(Server.people.withdraw(person.id)) fails e and e.kind is :forbidden
    }
  })
}

test "a restorer can disable another, even the first, but not themselves" with scenarios {
  play(() => {
    ((ann, ann_id), first) = (invited("ann", :restorer), signed_in("restorer"))
    ann.send(Server.people.set_disabled(id_of(ann, "restorer"), true))
    expect first.send(Server.people.list()) fails e and e.kind is :signed_out
    expect ann.send(Server.people.set_disabled(ann_id, true)) fails e and e.kind is :forbidden
  })
}

test "the list says who keeps what, and the restorer promotes one and uninvites another"
    with scenarios, test_tabs {
  play(() => {
    Cast { restorer, josef, josef_id, .. } = cast()
    _ = restorer.send(Server.clocks.add(town_hall("Dačice", josef_id)))
    restorer.send(Server.people.invite("Marie", "marie@example.com", :keeper))
    tab = restorer.open_tab("/people")
    expect tab.texts(css(".people li > div")) == [
      "Restorer restorer@example.com",
      "Josef josef@example.com Keeps Telč, Town hall · Dačice, Town hall",
      "Marie marie@example.com",
    ]

    for target in ["Change josef@example.com", "Make a restorer", "Yes"] { tab.click(target) }
    for target in ["Change marie@example.com", "Withdraw invitation", "Yes"] { tab.click(target) }
    expect josef.send(Server.people.list()).map(person => person.name) == ["Restorer", "Josef"]
  })
}

test "the restorer can change a name, but a keeper can't change even their own"
    with scenarios, test_tabs {
  play(() => {
    ((josef, josef_id), restorer) = (invited("Josef"), signed_in("restorer"))
    tab = restorer.open_tab("/people")
    tab.click("Change restorer@example.com")
    expect not tab.is_visible("Disable")
    tab.click("Change name")
    tab.type("Name", "Eva Skálová")
    tab.click("Save")
    expect restorer.send(Server.account.my_name()) == "Eva Skálová"

    posing = Server.people.rename(josef_id, Edit.of("Josef", "Eva Skálová"))
    expect josef.send(posing) fails e and e.kind is :forbidden
  })
}
