// What the server saves, and the rules that it follows. Rows are held in memory, and each change is
// synced to a log on disk before the reply is sent.
import server/members
import server/private_rows { Private }
import server/saved_state
import server/store
import ../share/clock_details { Details }
import ./roles { Role }

pub type UserName = Text
  where not it.is_blank() and it.char_count() <= 100, "Enter a name of up to 100 characters."

pub data TowerClock { details: Details, added_at: Moment, is_retired: Bool = false }

// Each private row's owner is its clock's id, and access.stet says who may look inside.
pub type State {
  // By user id. Others are shown these, and not email addresses.
  pub names: store.Table<Text, UserName> = store.Table(),
  pub clocks: store.Table<Text, Private<TowerClock>> = store.Table(),
  pub keepers: store.Table<Text, Text> = store.Table(),  // the keeper's user id, by clock id
}

pub State is store.Tables

pub const database = saved_state.Database<State>.new()

// Users sign in with an email address that they've shown is theirs. Their session is in a cookie.
pub const store_options: saved_state.Options = saved_state.Options {
  members: members.Options {
    token_transport: :cookie,
    names: :confirmed_emails,
    top_role: Role.restorer.rank(),  // so that a restorer who leaves can be removed by another
  },
}

pub State is saved_state.Stored {
  keeps_members = true
  keeps_jobs = true
  staff_role = Role.restorer.rank()  // The lowest rank for an export that takes `Staff`.

  // This runs after every change, and nothing is saved if a rule is broken. Each `proved require`
  // also has `stet prove` show that no mutation can break that rule.
  fn rules(before: State, after: State, edit tx: saved_state.Tx) {
    State { names, clocks, keepers } = after
    is_restorer = roles.is_restorer(tx.role)

    only_own_name = names.all_changes(before.names, (member_id, _, _) => member_id == tx.user_id)
    tx.guard_rule("only the restorer can set someone else's name", is_restorer or only_own_name)

    same_clocks = clocks.all_changes(before.clocks, (_, _, _) => false)
      and keepers.all_changes(before.keepers, (_, _, _) => false)
    kept_setup =
      tx.keeps_rule("only the restorer changes a clock or its keeper", is_restorer or same_clocks)
    proved require kept_setup

    none_deleted = clocks.all_changes(before.clocks, (_, _, clock) => clock is not none)
    kept_clocks = tx.keeps_rule("a clock is never deleted", none_deleted)
    proved require kept_clocks
  }
}
