import ../share/regulation { Outcome }
import ../share/report { Move }
import ./visits { day, lowered, raised }

const unknown = Details { town: "Telč", building: "Town hall" }

fn made(move: Move, before: Rate, after: Rate, outcome: Outcome = :as_expected) -> Adjustment {
  Adjustment { at: day(0), move, before, after, outcome }
}

test "an estimate needs both the pitch and the length" {
  expect of([], Details { ..unknown, pitch_mm: 1.00 }) is none
  expect of([], Details { ..unknown, pendulum_mm: 994 }) is none
}

test "a turn is worth something at each end of the limits" {
  expect of([], Details { ..unknown, pitch_mm: 0.25, pendulum_mm: 30_000 })?.per_turn == 0.4
  expect of([], Details { ..unknown, pitch_mm: 10.00, pendulum_mm: 100 })?.per_turn == 4_320.0
  expect of([made(raised(80), 0.0, 2.0)], unknown)?.per_turn == 0.2
  expect of([made(lowered(1), 172_800.0, -172_800.0)], unknown)?.per_turn == 2_764_800.0
}

test "a tie is rounded up, as a rate is" {
  expect of([], Details { ..unknown, pitch_mm: 0.25, pendulum_mm: 1_600 })?.per_turn == 6.8
  expect of([made(raised(16), 0.0, 2.1)], unknown)?.per_turn == 1.1
}

test "adjustments that didn't go as expected take none of the three places" {
  other = made(raised(8), 0.0, -90.0, outcome: each(Outcome.wrong_way, :not_measured))
  adjustments = [
    made(raised(8), 0.0, 500.0),
    made(raised(8), 0.0, 10.0),
    other,
    made(lowered(8), 0.0, -20.0),
    made(raised(16), 0.0, 50.0),
    other,
  ]
  expect of(adjustments, unknown)
    == Worth { per_turn: 20.0, basis: :learned(adjustments: 3, eighths: 32) }
}
