// What becomes of the invitations that a restorer sent, once they're disabled or made a keeper.
import calls { Edit }
import tasks
import server/scenarios { TestClient, anonymous, checkpoint, kill, start }
import ./account { mailed_code, signed_in }
import ./board
import ./clocks
import ./main { play }
import ./people { id_of, invited }
import ./reset
import ./roles { Role }
import ./scenes { town_hall }

with scenarios

// Returns the code in the link that's mailed.
fn invite(sender: TestClient, name: Str, role: Role) -> Text {
  since = checkpoint()
  sender.send(Server.people.invite(name, "{name.lower_ascii()}@example.com", role))
  mailed_code(name, since)
}

// Returns whether the link worked.
fn accept(code: Str) -> Bool {
  anonymous().send(Server.reset.set_password(code, "a-password")) catch e {
    expect e.message.contains("link")
    return false
  }

  true
}

fn listed(staff: TestClient) -> List<Text> {
  staff.send(Server.people.list()).map(person => Text(person.name)).sorted()
}

type Leaving = disabled | demoted

fn remove(staff: TestClient, id: Str, how: Leaving) {
  match how {
    :disabled => staff.send(Server.people.set_disabled(id, true))
    :demoted => staff.send(Server.people.set_role(id, :keeper))
  }
}

fn restore(staff: TestClient, id: Str, how: Leaving) {
  match how {
    :disabled => staff.send(Server.people.set_disabled(id, false))
    :demoted => staff.send(Server.people.set_role(id, :restorer))
  }
}

test "a restorer's open invitations end with their powers, and don't come back" {
  play(() => {
    (restorer, (eva, eva_id)) = (signed_in("restorer"), invited("Eva", :restorer))
    (jan, karel) = (invite(eva, "Jan", :restorer), invite(eva, "Karel", :keeper))
    telc = eva.send(Server.clocks.add(town_hall("Telč", id_of(eva, "Karel"))))
    expect accept(invite(eva, "Marie", :keeper))
    petrs_role = each(Role.keeper, :restorer)
    _ = invite(eva, "Petr", petrs_role)
    petr = invite(restorer, "Petr", petrs_role)
    if each(false, true) {
      kill()
      start([])
    }

    how = each(Leaving.disabled, :demoted)
    remove(restorer, eva_id, how)
    expect not accept(jan) and not accept(karel)
    expect listed(restorer) == ["Eva", "Marie", "Petr", "Restorer"]
    expect restorer.send(Server.board.one(telc)).keeper is none
    expect signed_in("Marie").send(Server.account.my_name()) == "Marie"
    expect accept(petr)

    restore(restorer, eva_id, how)
    expect not accept(jan) and not accept(karel)
    expect listed(restorer) == ["Eva", "Marie", "Petr", "Restorer"]
    expect accept(invite(restorer, "Jan", :restorer))
  })
}

test "changing an invited person's name or role doesn't make you their sender" {
  play(() => {
    (restorer, (eva, eva_id)) = (signed_in("restorer"), invited("Eva", :restorer))
    (jan, petr) = (invite(eva, "Jan", :keeper), invite(restorer, "Petr", :keeper))
    for (changer, name) in [(copy restorer, "Jan"), (eva, "Petr")] {
      id = id_of(changer, name)
      _ = changer.send(Server.people.rename(id, Edit.of(name, "{name} Novák")))
      changer.send(Server.people.set_role(id, :restorer))
    }

    remove(restorer, eva_id, :disabled)
    expect not accept(jan) and listed(restorer) == ["Eva", "Petr Novák", "Restorer"]
    expect accept(petr)
    expect signed_in("Petr").send(Server.account.is_restorer())
    expect signed_in("Petr").send(Server.account.my_name()) == "Petr Novák"
  })
}

test "an invitation to be a restorer can be withdrawn by hand" {
  play(() => {
    restorer = signed_in("restorer")
    jan = invite(restorer, "Jan", :restorer)
    restorer.send(Server.people.withdraw(id_of(restorer, "Jan")))
    expect not accept(jan) and listed(restorer) == ["Restorer"]
  })
}

test "an invitation that's sent just as its sender is removed doesn't outlast them" {
  play(() => {
    (restorer, (eva, eva_id)) = (signed_in("restorer"), invited("Eva", :restorer))
    how = each(Leaving.disabled, :demoted)
    simulate(only: [], () => {
      _ = tasks.map_index(2, i => {
        if i == 0 { return remove(restorer, eva_id, how) }
        _ = eva.post_call(Server.people.invite("Jan", "jan@example.com", :restorer))
      })
    })

    expect listed(restorer) == ["Eva", "Restorer"]
  })
}

// ## People who come and go in any order

// Eva and Filip begin as restorers. The first restorer, who stays one, changes the accounts.
type Who = eva | filip | jan | karel

type Step =
  | invite(sender: Who, guest: Who, role: Role)
  | accept(Who)
  | withdraw(Who)
  | remove(Who, Leaving)
  | restore(Who, Leaving)
  | restart

// `sender` is who last invited them, until they accept. Disabling them ends their link.
data Known { role: Role, is_disabled: Bool = false, sender: Who? = none, has_link: Bool = false }

// `codes` has the last link that each was sent, whether or not it still works.
data Model { known: Map<Who, Known>, codes: Map<Who, Text> = Map() }

fn Model.is_restorer(self, who: Who) -> Bool {
  @known.get(who) is some(Known { role: :restorer, is_disabled: false, sender: none, .. })
}

fn Model.take_step(edit self, staff: TestClient, step: Step) {
  match step {
    :invite(sender, guest, role) => {
      is_taken = @known.get(guest) is some(it) and (it.sender is none or it.is_disabled)
      if is_taken or not @is_restorer(sender) { return }
      @codes[guest] = invite(signed_in(sender.name), guest.name, role)
      @known[guest] = Known { role, sender, has_link: true }
    }
    :accept(who) => {
      code = @codes.get(who) else return
      expect accept(code) == (@known.get(who)?.has_link == true)
      if edit @known.get(who) is some(it) and it.has_link { it = Known { role: it.role } }
    }
    :withdraw(who) => if @known.get(who)?.sender is not none {
      staff.send(Server.people.withdraw(id_of(staff, who.name)))
      _ = @known.swap_remove(who)
    }
    :remove(who, how) => if edit @known.get(who) is some(it) {
      remove(staff, id_of(staff, who.name), how)
      if how is :disabled {
        (it.is_disabled, it.has_link) = (true, false)
      } else {
        it.role = :keeper
      }
    }
    :restore(who, how) => if edit @known.get(who) is some(it) {
      restore(staff, id_of(staff, who.name), how)
      if how is :disabled { it.is_disabled = false } else { it.role = :restorer }
    }
    :restart => {
      kill()
      start([])
    }
  }

  // An invitation only lasts while its last sender is a restorer.
  restorers = Who.all.filter(who => @is_restorer(who))
  @known.retain((_, it) => it.sender is none or restorers.any(who => who == it.sender))
}

type Steps = List<Step> where it.size <= 20

test "a link works just while its last sender has been a restorer ever since" (steps: Steps) {
  play(() => {
    staff = signed_in("restorer")
    var model = Model { known: Map() }
    for who in [Who.eva, :filip] {
      _ = invited(who.name, :restorer)
      model.known[who] = Known { role: :restorer }
    }

    opening = [Step.invite(:eva, :jan, :restorer), :invite(:filip, :karel, :keeper)]
    for step in opening + steps + Who.all.map(who => Step.accept(who)) {
      model.take_step(staff, step)
      expect listed(staff) == ["Restorer"] + model.known.keys().map(who => Text(who.name)).sorted()
    }
  })
}
