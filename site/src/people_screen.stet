// The restorer's list of accounts. For anyone else the query is refused.
import avatar { Avatar }
import icons { Icon }
import widgets/dialog
import widgets/menus
import widgets/toasts
import ../../src/people { Person }
import ../../src/roles { Role }
import ./layout { Field, Shell }
import ./rename_dialog { RenameDialog }

view PeopleScreen() at "/people" in Shell {
  live everyone = await Server.people.list()

  <title>"People"</title>
  <main class="flow">
    <h1>"People"</h1>
    <div class="columns">
      <section class="wide">
        <h2>"Keepers and restorers"</h2>
        <ul class="list people">
          for person in @everyone { <PersonRow person={person}/> }
        </ul>
      </section>
      <section>
        <h2>"Invite someone"</h2>
        <InviteForm/>
      </section>
    </div>
  </main>
  <dialog.ConfirmDialog/>
}

view InviteForm() {
  <form
    key={1}
    on.submit={
      await Server.people.invite(form)
      form.reset()
      toasts.show("Their invitation is on its way.", kind: :success)
    }
  >
    <Field label="Their name" name="name" required autocomplete="off"/>
    <Field label="Their email" name="email" type="email" required autocomplete="off"/>
    <label>
      "Their role"
      <select name="role">
        for role in Role.all key role { <option value={role}>{role.name}</option> }
      </select>
    </label>
    <p class="muted">{restorers_powers}</p>
    <button class="primary">"Invite"</button>
  </form>
}

const restorers_powers =
  "A restorer sees every clock, strikes out readings, and can demote or disable you."

view PersonRow(person: Person) {
  var is_renaming = false

  <li tabindex="-1">
    <Avatar name={person.name}/>
    <div>
      <strong>{person.name}</strong>
      <small>{person.email}</small>
      if not person.clocks.is_empty() {
        <small class="written">"Keeps {person.clocks.join(" · ")}"</small>
      }
    </div>
    if person.role is :restorer { <span class="badge primary">"Restorer"</span> }
    if person.is_invited { <span class="badge warning">"Invited"</span> }
    if person.is_disabled { <span class="badge danger">"Disabled"</span> }
    <PersonMenu person={person} on.rename={@is_renaming = true}/>
    if @is_renaming {
      <RenameDialog person={person} on.close={@is_renaming = false}/>
    }
  </li>
}

view PersonMenu(person: Person, on.rename) {
  fn promote() {
    if await dialog.confirm(
      "Make {person.name} a restorer?",
      detail: restorers_powers,
      accept: "Yes",
    ) {
      await Server.people.set_role(person.id, :restorer)
    }
  }

  fn disable() {
    if await confirm_leaving("Disable {person.name}?") {
      await Server.people.set_disabled(person.id, true)
    }
  }

  fn withdraw() {
    if await confirm_leaving("Withdraw {person.name}'s invitation?") {
      await Server.people.withdraw(person.id)
    }
  }

  <menus.Menu class="ghost icon" aria-label="Change {person.email}">
    view label() { <Icon name={icons.ellipsis}/> }
    <menus.MenuItem on.click={on.rename()}>"Change name"</menus.MenuItem>
    if person.may_change {
      if person.role is :keeper {
        <menus.MenuItem on.click={await promote()}>"Make a restorer"</menus.MenuItem>
      } else {
        <menus.MenuItem on.click={await Server.people.set_role(person.id, :keeper)}>
          "Make a keeper"
        </menus.MenuItem>
      }
      if person.is_disabled {
        <menus.MenuItem on.click={await Server.people.set_disabled(person.id, false)}>
          "Enable"
        </menus.MenuItem>
      } else if person.is_invited {
        <menus.MenuItem on.click={await withdraw()}>"Withdraw invitation"</menus.MenuItem>
      } else {
        <menus.MenuItem on.click={await disable()}>"Disable"</menus.MenuItem>
      }
    }
  </menus.Menu>
}

fn confirm_leaving(question: Str) -> Bool {
  detail = "They won't be able to sign in, and their clocks will have no keeper."
  await dialog.confirm(question, detail: detail, accept: "Yes", is_destructive: true)
}
