import ./visits { adjusted, checked, day, reset, restarted, stopped, wound }

fn verdict(log: [Visit]) -> Verdict { condition(log, 3).verdict }

test "a clock that's reset at every visit shows its true drift" {
  expect condition([checked(0, 0), reset(7, 84), reset(14, 91, to: 5), wound(15)], 3) == Condition {
    verdict: :only_looks_right,
    rate: 12.5,
    gain: 175,
    measured_over: 24h * 14,
    resets: 2,
    dial: 5,
    last_checked: day(14),
  }
}

test "a clock keeps time up to its tolerance, however often it's reset" {
  expect verdict([reset(0, 0), reset(30, each(90, -90))]) is :keeping_time
  expect verdict([checked(0, 0), checked(10, 31)]) is :gaining
  expect verdict([checked(0, 0), checked(10, -31)]) is :losing
}

test "only looking right takes a right dial, two resets, and drift that would have shown" {
  expect verdict([checked(0, 0), reset(1, -30), reset(2, -31, to: -60)]) is :only_looks_right
  expect verdict([checked(0, 0), reset(1, -30), reset(2, -31, to: -61)]) is :losing
  expect verdict([checked(0, 0), checked(1, -30), reset(2, -61)]) is :losing
  expect verdict([checked(0, 0), reset(1, -30), reset(2, -30)]) is :losing
}

test "the resets up to an adjustment aren't held against the clock after it" {
  adjustment = Visit { ..adjusted(2, 50), hands: :set_to(0) }
  expect condition([reset(0, 50), reset(1, 50), adjustment, reset(3, 1)], 3).resets == 1
}

test "a clock is stopped until its hands are set or a time is read from it" {
  expect verdict([]) is :unknown
  expect verdict([checked(0, 0), stopped(1), wound(2)]) is :stopped
  expect verdict([stopped(1), each(restarted(2), checked(2, 5))]) is :unknown
  expect condition([checked(0, 0), stopped(1)], 3).dial is none
}

test "winding is overdue from Czech midnight after the day that it's due" {
  log = [wound(-9), wound(0), checked(5, 0)]
  midnight = day(7) + 15h
  expect winding(log, 7, day(-20), day(0)).days_left == 7
  expect not winding(log, 7, day(-20), midnight - 1s).is_overdue()
  expect winding(log, 7, day(-20), midnight).is_overdue()
}

test "a clock that's never wound becomes overdue too" {
  expect winding([], 2, day(0), day(5)) is Winding { last_wound: none, days_left: -3, .. }
}
