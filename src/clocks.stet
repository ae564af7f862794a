// The restorer sets up the clocks.
import calls { Edit }
import server/backend { Staff, Tx, User }
import server/private_rows { Private }
import ../share/clock_details { Details }
import ./access { Tower }
import ./state { State, TowerClock }

// All that the restorer chooses for a clock.
pub data Setup { details: Details, keeper_id: Text?, is_retired: Bool = false }

// Returns the new clock's id.
export mutation add(_: Staff, edit db: State, edit tx: Tx, setup: Setup) -> Text {
  id = tx.new_id()
  save(edit db, tx, id, setup, added_at: tx.now)
  id
}

export query setup_of(staff: Staff, db: State, id: Text) -> Setup {
  saved_setup(db, access.tower(db, User.of_staff(staff), id))
}

export mutation update(
  staff: Staff,
  edit db: State,
  edit tx: Tx,
  id: Text,
  change: Edit<Setup>,
) -> Setup {
  tower = access.tower(db, User.of_staff(staff), id)
  setup = change.over(saved_setup(db, tower))
  save(edit db, tx, id, setup, added_at: tower.clock.added_at)
  setup
}

fn saved_setup(db: State, tower: Tower) -> Setup {
  TowerClock { details, is_retired, .. } = tower.clock
  Setup { details, keeper_id: db.keepers.get(tower.id), is_retired }
}

fn save(edit db: State, tx: Tx, id: Str, setup: Setup, added_at: Moment) {
  Setup { details, keeper_id, is_retired } = setup
  db.clocks.put(id, Private(id, TowerClock { details, added_at, is_retired }))
  set_keeper(edit db, tx, id, keeper_id)
}

fn set_keeper(edit db: State, tx: Tx, clock_id: Str, keeper_id: Text?) {
  id = keeper_id else return db.keepers.remove(clock_id)
  if tx.members.get(id)?.disabled != false {
    fail calls.invalid("That person no longer has an account. Choose another keeper.")
  }

  db.keepers.put(clock_id, id)
}

// For someone who has left, so that the board shows that nobody is looking after their clocks.
pub fn release_all(edit db: State, keeper_id: Str) {
  for clock_id in db.keepers.all().keys() {
    if db.keepers.get(clock_id) == keeper_id { db.keepers.remove(clock_id) }
  }
}
