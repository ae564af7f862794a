// What each adjustment of a clock's pendulum did to its rate.
import server/backend { User }
import ../share/rate { Rate, is_firm }
import ../share/regulation { Adjustment, Outcome }
import ./access
import ./runs { Run }
import ./state { State }
import ./stretches { Stretch }
import ./visits { Visit }

// A smaller change than this could be the weather's.
const clear_change: Rate = 2.0

export query newest_first(user: User, db: State, id: Text) -> List<Adjustment> {
  all(visits.from_log(access.tower(db, user, id).entries(db))).reversed()
}

// The oldest is first.
pub fn all(log: [Visit]) -> List<Adjustment> {
  claim are_adjustments_of(log, result)

  var found = List<Adjustment>()
  for position, visit in log {
    if visit.is_adjusted { found.push(made_at(log, position)) }
  }

  found
}

fn made_at(log: [Visit], position: Size) -> Adjustment {
  require position < log.size and log[position].is_adjusted
  claim is_adjustment_at(log, position, result)

  visit = log[position]
  before = runs.closed_by(log, position).recent()
  after = runs.opened_by(log, position).earliest()
  Adjustment {
    at: visit.at,
    move: visit.move,
    before: before.rate(),
    after: after.rate(),
    outcome: outcome(visit, before, after),
  }
}

fn outcome(visit: Visit, before: Run, after: Run) -> Outcome {
  (some(move), some(from), some(to)) =
    (visit.move, firm_rate(before), firm_rate(after)) else return :not_measured
  if visit.finding is :stopped { return :not_measured }
  if (to - from).abs() < clear_change { return :no_clear_effect }
  if (to > from) == (move.direction is :raise) { :as_expected } else { :wrong_way }
}

fn firm_rate(run: Run) -> Rate? {
  if is_firm(run.gain(), run.length()) { run.rate() } else { none }
}

// ## What's proved

// There's one for each visit that adjusted the pendulum, in the same order, and no other.
pub spec fn are_adjustments_of(log: [Visit], listed: [Adjustment]) -> Bool {
  positions = range_list(0, log.size).filter(i => log.get(i)?.is_adjusted == true)
  listed.size == positions.size
    and every i in 0..listed.size { is_adjustment_at(log, positions[i], listed[i]) }
}

// Its rates are from the end of the run that it ends, and the start of the run that it begins.
spec fn is_adjustment_at(log: [Visit], position: Int, shown: Adjustment) -> Bool {
  if not (0 <= position < log.size and log[position].is_adjusted) { return false }
  (ended, begun) = (runs.closed_by(log, position), runs.opened_by(log, position))
  any first in 0..=ended.stretches.size {
    ended.is_recent_from(first) and any end in 0..=begun.stretches.size {
      begun.is_earliest_until(end)
        and is_judged_by(log[position], ended.stretches[first..], begun.stretches[..end], shown)
    }
  }
}

// The limits here are those in NOTES.md, written out so that a slip in a constant would show.
spec fn is_judged_by(visit: Visit, before: [Stretch], after: [Stretch], shown: Adjustment) -> Bool {
  can_be_measured = visit.finding is not :stopped and are_firm(before) and are_firm(after)
  shown.at == visit.at
    and shown.move == visit.move
    and runs.have_rate(before, shown.before)
    and runs.have_rate(after, shown.after)
    and shown.outcome == if can_be_measured { due_outcome(shown) } else { :not_measured }
}

spec fn are_firm(stretches: [Stretch]) -> Bool {
  stretches.sum(it => it.length) >= 120h or stretches.sum(it => it.gain) is not -60..=60
}

spec fn due_outcome(shown: Adjustment) -> Outcome {
  (some(move), some(before), some(after)) =
    (shown.move, shown.before, shown.after) else return :not_measured
  tenths_the_right_way = match move.direction {
    :raise => after.units - before.units
    :lower => before.units - after.units
  }

  if tenths_the_right_way >= 20 { return :as_expected }
  if tenths_the_right_way <= -20 { :wrong_way } else { :no_clear_effect }
}
