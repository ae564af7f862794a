// What becomes of the invitations that a restorer sent, once they're disabled or made a keeper.
import server/scenarios { TestClient, anonymous, checkpoint, kill, start }
import ./account { mailed_code, signed_in }
import ./board
import ./clocks { town_hall }
import ./main { play }
import ./people { id_of, invited }
import ./reset
import ./roles { Role }

with scenarios

// Returns the code in the link that's mailed.
fn invite(sender: TestClient, name: Str, role: Role) -> Text {
  since = checkpoint()
  sender.send(Server.people.invite(name, "{name.lower_ascii()}@example.com", role))
  mailed_code(name, since)
}

// Returns whether the link worked.
fn accept(code: Str) -> Bool {
  anonymous().send(Server.reset.set_password(code, "a-password")) catch e {
    expect e.message.contains("link")
    return false
  }

  true
}

fn listed(staff: TestClient) -> List<Text> {
  staff.send(Server.people.list()).map(person => Text(person.name)).sorted()
}

type Leaving = disabled | demoted

fn remove(staff: TestClient, id: Str, how: Leaving) {
  match how {
    :disabled => staff.send(Server.people.set_disabled(id, true))
    :demoted => staff.send(Server.people.set_role(id, :keeper))
  }
}

fn restore(staff: TestClient, id: Str, how: Leaving) {
  match how {
    :disabled => staff.send(Server.people.set_disabled(id, false))
    :demoted => staff.send(Server.people.set_role(id, :restorer))
  }
}

test "a restorer's open invitations end with their powers, and don't come back" {
  play(() => {
    (restorer, (eva, eva_id)) = (signed_in("restorer"), invited("Eva", :restorer))
    (jan, karel) = (invite(eva, "Jan", :restorer), invite(eva, "Karel", :keeper))
    telc = eva.send(Server.clocks.add(town_hall("Telč", id_of(eva, "Karel"))))
    expect accept(invite(eva, "Marie", :keeper))
    petrs_role = each(Role.keeper, :restorer)
    _ = invite(eva, "Petr", petrs_role)
    petr = invite(restorer, "Petr", petrs_role)
    if each(false, true) {
      kill()
      start([])
    }

    how = each(Leaving.disabled, :demoted)
    remove(restorer, eva_id, how)
    expect not accept(jan) and not accept(karel)
    expect listed(restorer) == ["Eva", "Marie", "Petr", "Restorer"]
    expect restorer.send(Server.board.one(telc)).keeper is none
    expect signed_in("Marie").send(Server.account.my_name()) == "Marie"
    expect accept(petr)

    restore(restorer, eva_id, how)
    expect not accept(jan) and not accept(karel)
    expect listed(restorer) == ["Eva", "Marie", "Petr", "Restorer"]
    expect accept(invite(restorer, "Jan", :restorer))
  })
}

test "an invitation to be a restorer can be withdrawn by hand" {
  play(() => {
    restorer = signed_in("restorer")
    jan = invite(restorer, "Jan", :restorer)
    restorer.send(Server.people.withdraw(id_of(restorer, "Jan")))
    expect not accept(jan) and listed(restorer) == ["Restorer"]
  })
}
