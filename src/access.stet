// Who may see which clock. A clock's rows are private, and a `Tower` is the only way to read them,
// as the claim in main.stet shows. What only the restorer may do takes `Staff` instead of `User`.
import calls
import server/backend { User }
import server/private_rows { Private, Reader }
import ./roles
import ./state { Reading, State, Strike, TowerClock }

// Someone's way in to one clock. It's only given to those who may both see it and report on it.
pub check Tower { pub readonly id: Text, pub readonly clock: TowerClock, reader: Reader }

pub fn find_tower(db: State, user: User, id: Str) -> Tower? {
  claim if result is some(found) {
    found.id == id
      and found.reader.owner == id
      and (roles.is_restorer(user.role) or db.keepers.row(id) == user.id)
  }

  // Neither of those is turned away, and they get the clock as it's saved.
  claim if roles.is_restorer(user.role) or db.keepers.row(id) == user.id {
    (result is not none) == (db.clocks.row(id)?.owner == id)
  }

  claim if result is some(found) { db.clocks.row(id) == Private(id, found.clock) }

  if not roles.is_restorer(user.role) and db.keepers.get(id) != user.id { return none }
  reader = private_rows.read_as(id)
  stored = try db.clocks.get(id)
  clock: TowerClock = try stored.read(reader)
  Tower { id, clock, reader }
}

pub fn towers(db: State, user: User) -> List<Tower> {
  // No clock that they may see is left off their board.
  claim every id: Text {
    if find_tower(db, user, id) is not none {
      any found in result { found.id == id }
    }
  }

  db.clocks.all().keys().filter_map(id => find_tower(db, user, id))
}

// Someone else's clock gets the same answer as one that doesn't exist.
pub fn tower(db: State, user: User, id: Str) -> Tower {
  find_tower(db, user, id) else fail calls.not_found("That isn't one of your clocks.")
}

// If a strike was widened, this has only the second, so no figure can depend on the first.
pub data Entry { number: Int, reading: Reading, strike: Strike? }

// The clock's whole log, in the order that the readings were made.
pub fn Tower.entries(self, db: State) -> List<Entry> {
  // It has each of the clock's readings once, with that reading's last strike, and nothing else.
  claim every number: Int {
    if db.readings.row((@id, number)) is not none {
      any entry in result { entry.number == number }
    }
  }

  claim are_numbered_apart(result)
  claim every entry in result { @has_saved(db, entry) }
  claim every i in 1..result.size { result[i - 1].reading.made_at <= result[i].reading.made_at }

  var entries = List<Entry>()
  for row in db.readings.all().under(@id) {
    invariant every number: Int {
      if db.readings.row((@id, number)) is not none
          and _rest.rows_left().get((@id, number)) is none {
        any entry in entries { entry.number == number }
      }
    }

    invariant are_numbered_apart(entries)
    invariant every entry in entries {
      @has_saved(db, entry) and _rest.rows_left().get((@id, entry.number)) is none
    }

    number = row.key().1
    strike = @strikes(db, number).last()
    entries.push(Entry { number, reading: @open(row.value()), strike })
  }

  // The tie only settles the order of the log's rows, where a struck reading shows above its
  // correction, as it does anyway if it was made some seconds past the minute. No figure depends on
  // it, since visits.stet sorts the entries again by number.
  entries.sort_by(entry => (entry.reading.made_at, entry.strike is not none))
  entries
}

// A reading's strikes, in the order that they were made. A second one widens the first.
pub fn Tower.strikes(self, db: State, number: Int) -> List<Strike> {
  first = db.strikes.get((@id, number)) else return []
  second = db.widenings.get((@id, number)) else return [@open(first)]
  [@open(first), @open(second)]
}

fn Tower.open<T: Copy + Owned>(self, stored: Private<T>) -> T {
  stored.read(@reader) else panic("a row is saved under the clock that owns it")
}

// ## What's proved

pub spec fn are_numbered_apart(entries: [Entry]) -> Bool {
  every j in 0..entries.size {
    every i in 0..j { entries[i].number != entries[j].number }
  }
}

spec fn Tower.has_saved(self, db: State, entry: Entry) -> Bool {
  key = (@id, entry.number)
  last_strike = db.strikes.row(key).map(first => db.widenings.row(key) else first)
  db.readings.row(key) == Private(@reader.owner, entry.reading)
    and last_strike == entry.strike.map(strike => Private(@reader.owner, strike))
}
