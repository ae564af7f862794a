// What the server saves, and the rules that it follows. Rows are held in memory, and each change is
// synced to a log on disk before the reply is sent.
import server/members
import server/private_rows { Private, Reader }
import server/saved_state
import server/store
import ../share/clock_details { Details }
import ../share/report { Report, StrikeReason, StrikeScope }
import ./roles { Role }

pub type UserName = Text
  where not it.is_blank() and it.char_count() <= 100, "Enter a name of up to 100 characters."

pub data TowerClock { details: Details, added_at: Moment, is_retired: Bool = false }

pub data Reading { report: Report, made_at: Moment, entered_at: Moment, author_id: Text }

// A check-in for "just now" is made at the very moment that it's entered.
pub fn Reading.is_typed(self) -> Bool { @made_at != @entered_at }

// A strike is saved beside its reading, so that the reading itself never has to change.
pub data Strike { scope: StrikeScope, reason: StrikeReason, restorer_id: Text, at: Moment }

// A clock's id, and a reading's number in that clock's log.
pub type ReadingKey = (Text, Int)

// Each private row's owner is its clock's id, and access.stet says who may look inside.
pub type State {
  // By user id. Others are shown these, and not email addresses.
  pub names: store.Table<Text, UserName> = store.Table(),
  pub clocks: store.Table<Text, Private<TowerClock>> = store.Table(),
  pub keepers: store.Table<Text, Text> = store.Table(),  // the keeper's user id, by clock id
  pub readings: store.Table<ReadingKey, Private<Reading>> = store.Table(),
  pub strikes: store.Table<ReadingKey, Private<Strike>> = store.Table(),
  // A second strike, of the whole reading, where the first was only of its figures.
  pub widenings: store.Table<ReadingKey, Private<Strike>> = store.Table(),
  // Who last invited each person, by user id. Older builds didn't save this.
  pub inviters: store.Table<Text, Text> = store.Table(),
}

pub State is store.Tables

pub const database = saved_state.Database<State>.new()

// Users sign in with an email address that they've shown is theirs. Their session is in a cookie.
pub const store_options: saved_state.Options = saved_state.Options {
  members: members.Options {
    token_transport: :cookie,
    names: :confirmed_emails,
    top_role: Role.restorer.rank(),  // so that a restorer who leaves can be removed by another
  },
}

pub State is saved_state.Stored {
  keeps_members = true
  keeps_jobs = true
  staff_role = Role.restorer.rank()  // The lowest rank for an export that takes `Staff`.

  // This runs after every change, and nothing is saved if a rule is broken. Each `proved require`
  // also has `stet prove` show that no mutation can break that rule.
  fn rules(before: State, after: State, edit tx: saved_state.Tx) {
    State { names, clocks, keepers, readings, strikes, widenings, inviters } = after
    is_restorer = roles.is_restorer(tx.role)

    only_own_name = names.all_changes(before.names, (member_id, _, _) => member_id == tx.user_id)
    tx.guard_rule("only the restorer can set someone else's name", is_restorer or only_own_name)

    names_stay = names.all_old_rows(before.names, _ => false)
    kept_names = tx.keeps_rule("only the restorer can change a name", is_restorer or names_stay)
    proved require kept_names

    are_own_invitations = inviters.all_changes(before.inviters, (_, _, sender_id) => {
      is_restorer and (sender_id is none or sender_id == tx.user_id)
    })

    kept_senders = tx.keeps_rule("an invitation says which restorer sent it", are_own_invitations)
    proved require kept_senders

    same_clocks = clocks.all_changes(before.clocks, (_, _, _) => false)
      and keepers.all_changes(before.keepers, (_, _, _) => false)
    kept_setup =
      tx.keeps_rule("only the restorer changes a clock or its keeper", is_restorer or same_clocks)
    proved require kept_setup

    none_deleted = clocks.all_changes(before.clocks, (_, _, clock) => clock is not none)
    kept_clocks = tx.keeps_rule("a clock is never deleted", none_deleted)
    proved require kept_clocks

    own_clocks = readings.all_changes(before.readings, ((clock_id, _), _, _) => {
      is_restorer or before.keepers.get(clock_id) == tx.user_id
    })

    kept_own_clocks = tx.keeps_rule("keepers report only on their own clocks", own_clocks)
    proved require kept_own_clocks

    are_genuine = readings.all_changes(before.readings, ((clock_id, _), _, row) => {
      stored = row else return true
      reading = stored.read(private_rows.read_as(clock_id)) else return false
      reading.author_id == tx.user_id and reading.made_at <= tx.now
    })

    kept_genuine = tx.keeps_rule("nobody reports in another's name, or ahead of time", are_genuine)
    proved require kept_genuine

    // What a reading corrects depends on both of these.
    are_in_turn = readings.all_changes(before.readings, ((clock_id, number), _, row) => {
      stored = row else return true
      stored.read(private_rows.read_as(clock_id))?.entered_at == tx.now
        and before.readings.count_under(clock_id) < number <= readings.count_under(clock_id)
    })

    kept_in_turn = tx.keeps_rule("a reading is numbered and dated as it's entered", are_in_turn)
    proved require kept_in_turn

    are_in_service = readings.all_changes(before.readings, ((clock_id, _), _, _) => {
      stored = clocks.get(clock_id) else return false
      stored.read(private_rows.read_as(clock_id))?.is_retired == false
    })

    kept_in_service = tx.keeps_rule("only a clock that's in service takes readings", are_in_service)
    proved require kept_in_service

    readings_stay = readings.all_old_rows(before.readings, _ => false)
    kept_readings = tx.keeps_rule("a reading is never changed or removed", readings_stay)
    proved require kept_readings

    restorer_strikes = strikes.all_changes(before.strikes, (key, _, _) => {
      is_restorer and readings.has(key)
    }) and widenings.all_changes(before.widenings, (_, _, _) => is_restorer)

    kept_striker = tx.keeps_rule("only the restorer can strike out a reading", restorer_strikes)
    proved require kept_striker

    strikes_signed = strikes.all_changes(before.strikes, ((clock_id, _), _, row) => {
      is_signed(row, private_rows.read_as(clock_id), tx)
    })

    widenings_signed = widenings.all_changes(before.widenings, ((clock_id, _), _, row) => {
      is_signed(row, private_rows.read_as(clock_id), tx)
    })

    are_signed = strikes_signed and widenings_signed
    kept_signed = tx.keeps_rule("a strike says who made it, and when", are_signed)
    proved require kept_signed

    strikes_stay = strikes.all_old_rows(before.strikes, _ => false)
      and widenings.all_old_rows(before.widenings, _ => false)
    kept_strikes = tx.keeps_rule("a strike is never changed or taken back", strikes_stay)
    proved require kept_strikes

    are_wider = widenings.all_changes(before.widenings, (key, _, row) => {
      (some(first), some(second)) = (before.strikes.get(key), row) else return false
      reader = private_rows.read_as(key.0)
      first.read(reader)?.scope == :figures and second.read(reader)?.scope == :everything
    })

    kept_wider = tx.keeps_rule("a second strike only widens one of the figures", are_wider)
    proved require kept_wider
  }
}

fn is_signed(row: Private<Strike>?, reader: Reader, tx: saved_state.Tx) -> Bool {
  stored = row else return true
  strike = stored.read(reader) else return false
  strike.restorer_id == tx.user_id and strike.at == tx.now
}
