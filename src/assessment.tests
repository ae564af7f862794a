import ./visits { adjusted, checked, day, reset, restarted, stopped, wound }

fn verdict(log: [Visit]) -> Verdict { condition(log, 3).verdict }

test "a clock that's reset at every visit shows its true drift" {
  expect condition([checked(0, 0), reset(7, 84), reset(14, 91, to: 5), wound(15)], 3) == Condition {
    verdict: :only_looks_right,
    rate: 12.5,
    gain: 175,
    measured_over: 24h * 14,
    measured_from: day(0),
    is_whole_run: true,
    resets: 2,
    checks_disagree: false,
    dial: 5,
    last_checked: day(14),
  }
}

test "a clock keeps time up to its tolerance, however often it's reset" {
  expect verdict([reset(0, 0), reset(30, each(90, -90))]) is :keeping_time
  expect verdict([checked(0, 0), checked(10, 31)]) is :gaining
  expect verdict([checked(0, 0), checked(10, -31)]) is :losing
}

test "only looking right takes a right dial, two resets, and drift that would have shown" {
  expect verdict([checked(0, 0), reset(1, -30), reset(2, -31, to: -60)]) is :only_looks_right
  expect verdict([checked(0, 0), reset(1, -30), reset(2, -31, to: -61)]) is :losing
  expect verdict([checked(0, 0), checked(1, -30), reset(2, -61)]) is :losing
  expect verdict([checked(0, 0), reset(1, -30), reset(2, -30)]) is :losing
}

test "the resets up to an adjustment aren't held against the clock after it" {
  adjustment = Visit { ..adjusted(2, 50), hands: :set_to(0) }
  expect condition([reset(0, 50), reset(1, 50), adjustment, reset(3, 1)], 3).resets == 1
}

test "gains and losses still cancel within the recent stretches" {
  log = [checked(0, 0), reset(7, -140), reset(14, -140), reset(21, 140), reset(28, 140)]
  expect verdict(log) is :keeping_time
}

test "a stretch is taken whole, and one that's a minute short of 28 days isn't enough" {
  log = [checked(0, 0), reset(7, 700)]
  expect condition(log + [checked(35, 28)], 3)
    is Condition { verdict: :keeping_time, gain: 28, resets: 0, .. }

  short = condition(log + [Visit { ..checked(35, 28), at: day(35) - 1m }], 3)
  expect short is Condition { verdict: :gaining, gain: 728, resets: 1, .. }
  expect short.rate == 20.8 and short.measured_over == 24h * 35 - 1m
}

test "a reset before a run's first stretch only counts until 28 days are measured" {
  three_weeks = [reset(0, 0), checked(7, 70), checked(14, 140), reset(21, 210)]
  expect condition(three_weeks, 3) is Condition { verdict: :only_looks_right, resets: 2, .. }
  expect condition(three_weeks + [checked(28, 60)], 3)
    is Condition { verdict: :gaining, resets: 1, .. }
  expect condition(three_weeks + [reset(28, 60)], 3)
    is Condition { verdict: :only_looks_right, resets: 2, .. }
}

test "a clock is stopped until its hands are set or a time is read from it" {
  expect verdict([]) is :unknown
  expect verdict([checked(0, 0), stopped(1), wound(2)]) is :stopped
  expect verdict([stopped(1), each(restarted(2), checked(2, 5))]) is :unknown
  expect condition([checked(0, 0), stopped(1)], 3).dial is none
}

test "winding is overdue from Czech midnight after the day that it's due" {
  log = [wound(-9), wound(0), checked(5, 0)]
  midnight = day(7) + 15h
  expect winding(log, 7, day(-20), day(0)).days_left == 7
  expect not winding(log, 7, day(-20), midnight - 1s).is_overdue()
  expect winding(log, 7, day(-20), midnight).is_overdue()
}

test "a clock that's never wound becomes overdue too" {
  expect winding([], 2, day(0), day(5)) is Winding { last_wound: none, days_left: -3, .. }
}

// ## A clock whose pace changes from one check to the next

type Days = Int where 1 <= it <= 30
type Pace = Int where -20 <= it <= 20  // seconds gained in a day
data Spell { days: Days, pace: Pace, is_checked: Bool, is_reset: Bool }

// More than this could take the dial over six hours out, which no report can say.
type Spells = List<Spell> where it.size <= 25

// There's a visit at the end of each spell. The dial is right on the first day.
fn visits_over(spells: [Spell], first_day: Int) -> List<Visit> {
  var log = List<Visit>(), today = first_day, dial = 0
  for spell in spells {
    today += spell.days
    dial += spell.pace * spell.days
    var visit = if spell.is_checked { checked(today, dial) } else { wound(today) }
    if spell.is_reset { (dial, visit.hands) = (0, :set_to(0)) }
    log.push(visit)
  }

  log
}

test "after 28 measured days, a clock is judged the same whatever its past was" (
  past: Spells,
  drawn: Spells,
  last_pace: Pace,
  ends_reset: Bool,
) {
  var present = drawn.map(spell => Spell { ..spell, is_checked: true })
  days = max(28 - present.sum(spell => Int(spell.days)), 1)
  present.push(Spell { days, pace: last_pace, is_checked: true, is_reset: ends_reset })
  since = visits_over(present, 0)

  // The past ends on day 0 with the hands set right, whether or not the dial was read first.
  before = visits_over(past, -1 - past.sum(spell => Int(spell.days)))
  turning_point = each(reset(0, 500), Visit { ..wound(0), hands: :set_to(0) })
  with_past = condition(before + [turning_point] + since, 3)
  without = condition([checked(0, 0)] + since, 3)
  expect with_past == without
}
