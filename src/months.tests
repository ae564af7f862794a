import ./visits { adjusted, checked, day, reset, restarted, stopped, wound }

// Day 0 is 15 January 2027, so February has days 17 to 44.
fn in_2027(month: Int) -> YearMonth {
  YearMonth.parse("2027-{month.zero_pad(2)}") else panic("that isn't a month")
}

fn rates(log: [Visit]) -> List<Text> { lines(log).map(it => it.rate?.text() else "none") }

test "there are no lines until two checks can be compared" {
  expect lines([]).is_empty()
  expect lines([checked(0, 30), wound(20), restarted(50)]).is_empty()
}

test "a stretch counts whole in the month in which it ends, and a month with none has no figures" {
  expect lines([checked(0, 0), reset(2, 8), reset(52, -100), checked(53, -2), wound(90)]) == [
    MonthLine { month: in_2027(3), measured_over: 24h * 51, gain: -102, rate: -2.0 },
    MonthLine { month: in_2027(2) },
    MonthLine { month: in_2027(1), measured_over: 48h, gain: 8, rate: 4.0, is_rough: true },
  ]
}

test "a rate is rough unless it has 120 hours, or over 60 s once gains and losses have cancelled" {
  expect lines([checked(0, 0), checked(1, -60)])[0].is_rough
  expect not lines([checked(0, 0), checked(1, -61)])[0].is_rough
  expect lines([checked(0, 0), reset(1, 100), reset(2, -90)])[0].is_rough
  expect lines([checked(0, 0), Visit { ..checked(5, 1), at: day(5) - 1m }])[0].is_rough
  expect not lines([checked(0, 0), checked(5, 1)])[0].is_rough
}

test "a month that's measured on both sides of an adjustment or a stoppage has no rate" {
  log = each<List<Visit>>(
    [checked(0, 0), adjusted(2, 40), checked(4, 38)],
    [
      checked(0, 0),
      checked(2, 40),
      Visit { ..wound(3), is_adjusted: true },
      checked(4, 9),
      checked(6, 7),
    ],
    [checked(0, 0), checked(2, 40), restarted(3), checked(5, -2)],
    [checked(0, 0), checked(2, 40), stopped(3), checked(4, 9), checked(6, 7)],
  )
  expect lines(log) == [MonthLine { month: in_2027(1), measured_over: 96h, gain: 38 }]
}

test "an adjustment or a stoppage with all of a month's stretches on one side leaves it its rate" {
  expect rates([adjusted(0, 0), checked(1, 20), adjusted(2, 40), restarted(3)]) == ["20.0"]
  expect rates([checked(0, 0), adjusted(2, 40), checked(22, 20)]) == ["-1.0", "20.0"]
  expect rates([checked(0, 0), checked(2, 40), restarted(20), checked(22, 6)]) == ["3.0", "20.0"]
}

test "months with no stretch count towards the 24 lines" {
  // The second stretch ends in December 2028, or in January 2029.
  (last_day, oldest_gain) = each<(Int, Int?)>((716, 7), (717, none))
  found = lines([checked(0, 0), reset(1, 7), checked(last_day, 0)])
  expect found.size == 24 and found[23].gain == oldest_gain
}
