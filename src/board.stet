// How each clock is keeping, for those who may see it.
import fields
import server/backend { Now, User }
import ../share/clock_details { Details }
import ../share/condition { Condition, Winding }
import ../share/regulation { Advice, Worth }
import ./access { Tower }
import ./account
import ./adjustments
import ./advice
import ./assessment
import ./runs
import ./state { State, TowerClock }
import ./visits
import ./worth

pub data Summary {
  key id: Text,
  details: Details,
  keeper: Text?,
  is_retired: Bool,
  condition: Condition,
  winding: Winding,
  worth: Worth?,
  advice: Advice?,
}

pub Summary is fields.Fields

// The restorer gets every clock, and a keeper gets their own.
export query list(user: User, db: State, now: Now) -> List<Summary> {
  claim succeeds and result.map(it => it.id) == access.towers(db, user).map(it => it.id)

  access.towers(db, user).map(tower => summary(db, tower, now))
}

export query one(user: User, db: State, now: Now, id: Text) -> Summary {
  summary(db, access.tower(db, user, id), now)
}

fn summary(db: State, tower: Tower, now: Moment) -> Summary {
  // A clock is judged by its own whole log, and by its own settings.
  spec clock = tower.clock
  spec own_log = visits.from_log(tower.entries(db))
  claim result.id == tower.id
    and result.details == clock.details
    and result.is_retired == clock.is_retired
  claim assessment.is_condition_of(own_log, clock.details.tolerance, result.condition)
  claim assessment.is_winding_of(
    own_log, clock.details.winding_days, clock.added_at, now, result.winding,
  )
  claim worth.is_worth_of(adjustments.all(own_log), clock.details, result.worth)
  claim if clock.is_retired {
    result.advice is none
  } else {
    advice.is_advice_for(result.condition, result.worth, result.advice)
  }

  // This is of the very rate and worth that are sent with the advice.
  claim if result.advice is some(given) {
    advice.does_no_harm(given, result.condition.rate, result.worth)
  }

  // Nobody is told to move the bob while the recent stretches disagree.
  spec run = runs.current(own_log)
  claim every first in 0..=run.stretches.size {
    if run.is_recent_from(first) and runs.disagree(run.stretches[first..]) {
      result.advice is not some(:move_bob(_) | :under_an_eighth | :turn(_, _))
    }
  }

  TowerClock { details, added_at, is_retired } = tower.clock
  log = visits.from_log(tower.entries(db))
  keeping = assessment.condition(log, details.tolerance)
  per_turn = worth.of(adjustments.all(log), details)
  Summary {
    id: tower.id,
    details,
    keeper: db.keepers.get(tower.id).map(id => account.name_of(db, id)),
    is_retired,
    condition: keeping,
    winding: assessment.winding(log, details.winding_days, added_at, now),
    worth: per_turn,
    advice: if is_retired { none } else { advice.of(keeping, per_turn) },
  }
}
