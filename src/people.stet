// What a restorer does to other people's accounts. Restorers can demote or disable each other, but
// nobody can change their own account, so one is always left.
//
// Nothing here sets a password or an address, since whoever can do that can sign in as anyone, and
// read what's private to them. People choose their own passwords, by a link that's mailed to them.
import calls { Edit }
import server/backend { After, Staff, Tx, User }
import server/members
import server/password_reset
import ./access
import ./account
import ./account { UserName }
import ./account_mail
import ./clocks
import ./roles
import ./roles { Role }
import ./state { database, State }

// If the role went to whoever joined first, a stranger could take over a new server. If no restorer
// can sign in, a new ADMIN_EMAIL adds another, who can then disable the old ones.
pub fn add_first_restorer() {
  members.add_admin_from_env_with(
    "ADMIN_EMAIL",
    "ADMIN_PASSWORD",
    database,
    Role.restorer.rank(),
    (draft, restorer) => { draft.state.names.insert(restorer.id, "Restorer") },
  )
}

pub data Person {
  key id: Text,
  name: UserName,
  email: Text,
  role: Role,
  clocks: List<Text>,
  is_invited: Bool,
  is_disabled: Bool,
  may_change: Bool,
}

export query list(staff: Staff) -> List<Person> {
  kept = kept_clocks(database.state(), User.of_staff(staff))
  database.members().list().items.map(member => Person {
    id: member.id,
    name: account.name_of(database.state(), member.id),
    email: member.name,
    role: roles.with_rank(member.role),
    clocks: kept.get(member.id) else [],
    is_invited: member.invited,
    is_disabled: member.disabled,
    may_change: member.id != staff.id,
  })
}

// Gives the titles of the clocks, by their keeper's id.
fn kept_clocks(db: State, user: User) -> Map<Text, List<Text>> {
  var titles = Map<Text, List<Text>>()
  for tower in access.towers(db, user) {
    keeper_id = db.keepers.get(tower.id) else continue
    titles.get_or_insert(keeper_id, []).push(tower.clock.details.title())
  }

  titles
}

// Adds a member, and mails them a link. Until they've used it, inviting them again sends a new one.
// Checking the mail settings needs a port, which a transaction can't use. So this returns `After`,
// and Invitation's `save` is the transaction.
export mutation invite(_: Staff, name: UserName, email: Text, role: Role) -> After<Invitation, ()> {
  account_mail.check_can_send()
  After(Invitation { name, email, role })
}

data Invitation { name: UserName, email: Text, role: Role }

Invitation is backend.Change {
  fn save(self, staff: Staff, edit db: State, edit tx: Tx) {
    member = password_reset.invite(edit tx, @email, members.as_staff(staff), database)
    members.set_role(edit tx, member.id, @role.rank(), members.as_staff(staff), database)
    db.names.put(member.id, @name)
    db.inviters.put(member.id, tx.user_id)
  }
}

// Keepers can't change their own names, so that nobody's readings can pass for someone else's.
export mutation rename(_: Staff, edit db: State, id: Text, change: Edit<UserName>) -> UserName {
  saved = db.names.get(id) else fail calls.not_found("That person no longer has an account.")
  name = change.over(saved)
  db.names.put(id, name)
  name
}

export mutation withdraw(staff: Staff, edit db: State, edit tx: Tx, id: Text) {
  uninvite(staff, edit db, edit tx, id)
}

// Removes someone who hasn't accepted, which ends their link and frees their address.
fn uninvite(staff: Staff, edit db: State, edit tx: Tx, id: Str) {
  members.withdraw_invitation(edit tx, id, members.as_staff(staff), database)
  db.names.remove(id)
  db.inviters.remove(id)
  clocks.release_all(edit db, id)
}

// Otherwise a restorer who's removed could get back in, by a link to another address of theirs.
fn withdraw_sent_by(staff: Staff, edit db: State, edit tx: Tx, sender_id: Str) {
  for id in db.inviters.all().keys() {
    if db.inviters.get(id) == sender_id and tx.members.get(id)?.invited == true {
      uninvite(staff, edit db, edit tx, id)
    }
  }
}

export mutation set_role(staff: Staff, edit db: State, edit tx: Tx, id: Text, role: Role) {
  members.set_role(edit tx, id, role.rank(), members.as_staff(staff), database)
  if role is not :restorer { withdraw_sent_by(staff, edit db, edit tx, id) }
}

// For someone who has left. They're signed out and can't sign in, and their rows stay.
export mutation set_disabled(
  staff: Staff,
  edit db: State,
  edit tx: Tx,
  id: Text,
  is_disabled: Bool,
) {
  if is_disabled {
    members.disable(edit tx, id, members.as_staff(staff), database)
    clocks.release_all(edit db, id)
    withdraw_sent_by(staff, edit db, edit tx, id)
  } else {
    members.enable(edit tx, id, members.as_staff(staff), database)
  }
}
