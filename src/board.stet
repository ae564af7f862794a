// How each clock is keeping, for those who may see it.
import server/backend { User }
import ../share/clock_details { Details }
import ./access { Tower }
import ./account
import ./state { State }

pub data Summary { key id: Text, details: Details, keeper: Text?, is_retired: Bool }

// The restorer gets every clock, and a keeper gets their own.
export query list(user: User, db: State) -> List<Summary> {
  access.towers(db, user).map(tower => summary(db, tower))
}

fn summary(db: State, tower: Tower) -> Summary {
  Summary {
    id: tower.id,
    details: tower.clock.details,
    keeper: db.keepers.get(tower.id).map(id => account.name_of(db, id)),
    is_retired: tower.clock.is_retired,
  }
}
