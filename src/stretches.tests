import ./visits { adjusted, checked, day, reset, restarted, stopped, summer, winter, wound }

// Gives each stretch's gain in seconds, and its length in hours.
fn measured(log: [Visit]) -> List<(Int, Int)> {
  var found = List<(Int, Int)>()
  for to in 0..log.size {
    if ending_at(log, to) is some(stretch) { found.push((stretch.gain, stretch.length / 1h)) }
  }

  found
}

test "drift is measured from where the hands were left" {
  expect measured([checked(0, 10), checked(1, 14), checked(3, 2)]) == [(4, 24), (-12, 48)]
  expect measured([reset(0, 90), reset(1, 12, to: -20), checked(2, -8)]) == [(12, 24), (12, 24)]
}

test "a visit just to wind the clock is passed over" {
  expect measured([checked(0, 0), wound(1), checked(2, 6)]) == [(6, 48)]
}

test "nothing is measured across work that came with no time check" {
  between = each(
    stopped(1),
    Visit { ..wound(1), is_adjusted: true },
    Visit { ..wound(1), hands: :set_to_unknown },
  )
  expect measured([checked(0, 40), between, checked(2, 6)]).is_empty()
}

test "measuring begins again wherever the hands were set to a known time" {
  between = each(restarted(1), Visit { ..wound(1), hands: :set_to(0) })
  expect measured([checked(0, 40), between, checked(2, 6)]) == [(6, 24)]
}

test "a check that comes with an adjustment ends one stretch and begins the next" {
  expect measured([checked(0, 0), adjusted(1, 20), checked(2, 21)]) == [(20, 24), (1, 24)]
}

test "checks under six hours apart aren't compared" {
  gap = each(0s, 2m, 6h - 1s, 6h)
  again = Visit { at: day(0) + gap, finding: :running(45), season: winter }
  expect measured([reset(0, 45), again]).is_empty() == (gap != 6h)
}

test "the hour of summer time isn't drift" {
  not_yet_changed = Visit { ..checked(1, -3_590), season: summer }
  already_changed = Visit { ..checked(1, 10), season: summer }
  expect measured([checked(0, 0), not_yet_changed]).is_empty()
  expect measured([reset(0, 0, to: 3_600), already_changed]).is_empty()
  expect measured([checked(0, 0), already_changed]).is_empty()
  expect measured([checked(0, 0), checked(30, -3_590)]) == [(-3_590, 720)]
}
