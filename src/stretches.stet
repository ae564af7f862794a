// Measuring drift. A stretch goes from how one visit left the hands to how the next time check
// found them. A reset is always between two stretches and never inside one, so it can't count as
// drift.
import ./visits { Visit }

// Over less than this, misreading the dial by a second would swamp the rate.
const shortest = 6h

// Six hours, in seconds. A dial that passes six hours slow is next read as six hours fast, so one
// that seems to have moved by more than this has more likely gone a little the other way.
const most_gain = 21_600

// `from` and `to` are positions in the log. `gain` is in seconds, and is negative for a loss.
pub data Stretch { from: Size, to: Size, gain: Int, length: Duration }
  where from < to and length >= shortest

// Returns the stretch that ends at a visit, if one can be measured.
pub fn ending_at(log: [Visit], to: Size) -> Stretch? {
  require to < log.size
  claim every start in 0..to { is_measurable(log, start, to) == (result?.from == start) }
  claim if result is some(stretch) {
    stretch.to == to and stretch.length == log[to].at - log[stretch.from].at
  }

  claim if result is some(stretch) {
    log[to].finding is :running(found)
      and log[stretch.from].left() is some(left)
      and stretch.gain == found - left
  }

  Leg { from, gain } = try leg_ending_at(log, to)
  length = log[to].at - log[from].at
  if length < shortest { return none }
  Stretch { from, to, gain, length }
}

// How far the dial moved by itself between two stretches, in legs too short for a rate to count.
// It's none if any part of that gap can't be measured.
pub fn gain_between(log: [Visit], earlier: Stretch, later: Stretch) -> Int? {
  require earlier.to <= later.from < log.size

  var gain = 0, to = later.from
  while to > earlier.to {
    leg = try leg_ending_at(log, to)
    gain += leg.gain
    to = leg.from
  }

  gain
}

// From how one visit left the hands to how the next time check found them, however soon that was.
data Leg { from: Size, gain: Int }

// Whatever can spoil a measurement is ruled out here, both for a stretch and for a gap.
fn leg_ending_at(log: [Visit], to: Size) -> Leg? {
  proved require to < log.size
  claim if result is some(leg) { leg.from < to }

  found = try log[to].found()
  from = try log[..to].find_last_where(visit => not is_passed_over(visit))
  left = try log[from].left()

  // Across a change of summer time, nobody can tell the hour from drift. A check with no season
  // could be on either side of one.
  if log[from].season is none or log[from].season != log[to].season { return none }

  gain = Int(found) - left
  if gain.abs() > most_gain { return none }
  Leg { from, gain }
}

// A visit just to wind the clock doesn't interrupt a leg.
fn is_passed_over(visit: Visit) -> Bool {
  visit.finding is :not_checked and visit.hands is :untouched and not visit.is_adjusted
}

// ## What's proved

pub spec fn is_measurable(log: [Visit], from: Int, to: Int) -> Bool {
  0 <= from < to < log.size
    and log[from].left() is some(left)
    and log[to].finding is :running(found)
    and -21_600 <= found - left <= 21_600
    and log[to].at - log[from].at >= 6h
    and log[from].season is not none
    and log[from].season == log[to].season
    and every i in from + 1..to {
      log[i].finding is :not_checked and log[i].hands is :untouched and not log[i].is_adjusted
    }
}

// Say that by visit i the movement has really gained `drifted[i]` seconds, and that before it
// people have pushed the hands on by `pushed[i]` in all. The dial shows only the sum of the two.
// It's read against Czech time, which is an hour further on if `is_summer[i]`.
spec fn is_truthful(log: [Visit], drifted: [Int], pushed: [Int], is_summer: [Bool]) -> Bool {
  drifted.size == log.size
    and is_summer.size == log.size
    and pushed.size == log.size + 1
    and every i in 0..log.size {
      hour = if is_summer[i] { 3_600 } else { 0 }
      (if log[i].season is some(season) { is_summer[i] == season.is_summer })
        and (if log[i].finding is :running(found) { found == drifted[i] + pushed[i] - hour })
        and (if log[i].hands is :set_to(left) { left == drifted[i] + pushed[i + 1] - hour })
        and (if log[i].hands is :untouched { pushed[i + 1] == pushed[i] })
    }
}

// However the hands were reset, and whenever summer time changed, a stretch's gain is the
// movement's own.
pub proof fn resets_never_count_as_drift(
  log: [Visit],
  drifted: [Int],
  pushed: [Int],
  is_summer: [Bool],
  to: Size,
) {
  require to < log.size and is_truthful(log, drifted, pushed, is_summer)
  claim if ending_at(log, to) is some(stretch) {
    stretch.gain == drifted[to] - drifted[stretch.from]
  }

  // Nobody pushed the hands inside the stretch, so the pushes cancel out.
  if ending_at(log, to) is some(stretch) { stays_level(pushed, stretch.from + 1, to) }
}

// A dial can't show twelve hours, so the reports may only be true of `seeming`, which is that far
// from the real drift any number of times. Unless the movement really drifted by six hours or more
// in one stretch, the gain is still its own.
pub proof fn the_dials_edge_never_counts_as_drift(
  log: [Visit],
  drifted: [Int],
  seeming: [Int],
  pushed: [Int],
  is_summer: [Bool],
  to: Size,
) {
  require to < log.size and is_truthful(log, seeming, pushed, is_summer)
  require drifted.size == log.size
    and every i in 0..log.size { (seeming[i] - drifted[i]) % 43_200 == 0 }
  claim if ending_at(log, to) is some(stretch) {
    real = drifted[to] - drifted[stretch.from]
    stretch.gain == real or real.abs() >= 21_600
  }

  resets_never_count_as_drift(log, seeming, pushed, is_summer, to)
}

proof fn stays_level(values: [Int], from: Int, to: Int) {
  require 0 <= from <= to < values.size
  require every i in from..to { values[i + 1] == values[i] }
  claim values[to] == values[from]

  if from < to { stays_level(values, from, to - 1) }
}
