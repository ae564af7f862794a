// Who may see which clock. A clock's rows are private, and a `Tower` is the only way to read them,
// as the claim in main.stet shows. What only the restorer may do takes `Staff` instead of `User`.
import calls
import server/backend { User }
import server/private_rows { Reader }
import ./roles
import ./state { State, TowerClock }

// Someone's way in to one clock. It's only given to those who may both see it and report on it.
pub check Tower { pub readonly id: Text, pub readonly clock: TowerClock, reader: Reader }

pub fn find_tower(db: State, user: User, id: Str) -> Tower? {
  claim if result is some(tower) {
    tower.id == id
      and tower.reader.owner == id
      and (roles.is_restorer(user.role) or db.keepers.row(id) == user.id)
  }

  if not roles.is_restorer(user.role) and db.keepers.get(id) != user.id { return none }
  reader = private_rows.read_as(id)
  stored = try db.clocks.get(id)
  clock: TowerClock = try stored.read(reader)
  Tower { id, clock, reader }
}

pub fn towers(db: State, user: User) -> List<Tower> {
  db.clocks.all().keys().filter_map(id => find_tower(db, user, id))
}
