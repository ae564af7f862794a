// A clock's log: reading it, adding to it, and striking from it.
import calls
import zone { LocalTime }
import server/backend { Staff, Tx, User }
import server/private_rows { Private }
import ../share/czech_time
import ../share/report { Report, StrikeReason, StrikeScope }
import ./access { Tower }
import ./account
import ./state { Reading, State, Strike }

// An older date is far likelier to be a mistyped year than a late report.
const max_days_late = 365

pub data ShownStrike { scope: StrikeScope, reason: Text, restorer: Text, at: Moment }

pub data LogRow {
  key number: Int,
  made_at: Moment,
  entered_at: Moment,
  author: Text,
  report: Report,
  strikes: List<ShownStrike>,  // A second one widens the first.
}

// Gives the newest readings first, including those that are struck out.
export query log(user: User, db: State, id: Text) -> List<LogRow> {
  // A reading that's struck out stays visible, and is marked.
  claim if succeeds {
    every number: Int {
      if db.readings.row((id, number)) is not none {
        any row in result { row.number == number }
      }
    }
  }

  claim if succeeds {
    every row in result { shows_every_strike(db, id, row) }
  }

  tower = access.tower(db, user, id)
  tower.entries(db).reversed().map(entry => LogRow {
    number: entry.number,
    made_at: entry.reading.made_at,
    entered_at: entry.reading.entered_at,
    author: account.name_of(db, entry.reading.author_id),
    report: entry.reading.report,
    strikes: tower.strikes(db, entry.number).map(strike => shown(db, strike)),
  })
}

fn shown(db: State, strike: Strike) -> ShownStrike {
  Strike { scope, reason, restorer_id, at } = strike
  ShownStrike { scope, reason, restorer: account.name_of(db, restorer_id), at }
}

// `earlier` is when the visit was, or none if it was just now.
export mutation check_in(
  user: User,
  edit db: State,
  edit tx: Tx,
  id: Text,
  report: Report,
  earlier: LocalTime?,
) {
  tower = access.tower(db, user, id)
  if tower.clock.is_retired {
    fail calls.invalid("This clock has been retired, so it takes no more readings.")
  }

  if report.says_nothing() { fail calls.invalid("Say what you did, or leave a note.") }

  made_at: Moment = if earlier is some(typed) {
    past_moment(db, tower, typed, tx.now)
  } else {
    tx.now
  }

  reading = Reading { report, made_at, entered_at: tx.now, author_id: user.id }
  db.readings.insert((id, db.readings.count_under(id) + 1), Private(id, reading))
}

fn past_moment(db: State, tower: Tower, typed: LocalTime, now: Moment) -> Moment {
  at = czech_time.moment(typed) else fail bad_time("That hour was skipped for summer time.")
  if at > now { fail bad_time("That time hasn't come yet.") }
  if now - at > 24h * max_days_late { fail bad_time("That's over a year ago. Check the date.") }

  // Nobody could tell which of the two came first, so a reset in one might be taken for drift.
  minute = czech_time.minute(at)
  for entry in tower.entries(db) {
    if entry.strike is none and czech_time.minute(entry.reading.made_at) == minute {
      fail bad_time("The log already has a reading for that time.")
    }
  }

  at
}

fn bad_time(message: Str) -> calls.CallError { calls.invalid(message, field: "earlier") }

// A reading never changes, so its number is enough to say what the restorer was looking at.
// Striking out all of one whose figures are struck widens that strike.
export mutation strike_out(
  staff: Staff,
  edit db: State,
  edit tx: Tx,
  id: Text,
  number: Int,
  scope: StrikeScope,
  reason: StrikeReason,
) {
  if not db.readings.has((id, number)) { fail calls.not_found("There's no such reading.") }

  so_far = access.tower(db, User.of_staff(staff), id).strikes(db, number).map(it => it.scope)
  strike = Private(id, Strike { scope, reason, restorer_id: tx.user_id, at: tx.now })
  match (so_far, scope) {
    ([], _) => db.strikes.insert((id, number), strike)
    ([:figures], :everything) => db.widenings.insert((id, number), strike)
    ([:figures], :figures) => fail calls.invalid("That reading's figures are already struck out.")
    else => fail calls.invalid("That reading is already struck out.")
  }
}

// ## What's proved

spec fn shows_every_strike(db: State, id: Text, row: LogRow) -> Bool {
  first = db.strikes.row((id, row.number)) else return row.strikes.is_empty()
  second = db.widenings.row((id, row.number))
    else return row.strikes.size == 1 and is_shown_as(id, first, row.strikes[0])
  row.strikes.size == 2
    and is_shown_as(id, first, row.strikes[0])
    and is_shown_as(id, second, row.strikes[1])
}

spec fn is_shown_as(id: Text, saved: Private<Strike>, sent: ShownStrike) -> Bool {
  any strike: Strike {
    saved == Private(id, strike)
      and (sent.scope, sent.reason, sent.at) == (strike.scope, strike.reason, strike.at)
  }
}
