// The restorer sets up the clocks.
import calls
import server/backend { Staff, Tx }
import server/private_rows { Private }
import ../share/clock_details { Details }
import ./state { State, TowerClock }

// All that the restorer chooses for a clock.
pub data Setup { details: Details, keeper_id: Text? }

// Returns the new clock's id.
export mutation add(_: Staff, edit db: State, edit tx: Tx, setup: Setup) -> Text {
  id = tx.new_id()
  db.clocks.insert(id, Private(id, TowerClock { details: setup.details, added_at: tx.now }))
  set_keeper(edit db, tx, id, setup.keeper_id)
  id
}

fn set_keeper(edit db: State, tx: Tx, clock_id: Str, keeper_id: Text?) {
  id = keeper_id else return db.keepers.remove(clock_id)
  if tx.members.get(id)?.disabled != false {
    fail calls.invalid("That person no longer has an account. Choose another keeper.")
  }

  db.keepers.put(clock_id, id)
}
