import ../share/report { Offset }
import ./assessment
import ./visits { Visit, checked, day, lowered, raised, reset, stopped }

// The advice for a clock that's this far out after ten days.
fn after_ten_days(offset: Offset, worth: Worth?) -> Advice? {
  of(assessment.condition([checked(0, 0), checked(10, offset)], 3), worth)
}

fn estimated(per_turn: Rate) -> Worth { Worth { per_turn, basis: :estimated } }
fn in_full(move: Move) -> Advice { :turn(move: move, is_cut_short: false) }
fn cut_short(move: Move) -> Advice { :turn(move: move, is_cut_short: true) }

test "a clock that keeps time, has stopped or has no rate gets no advice" {
  expect after_ten_days(each(30, -30), estimated(4.0)) is none
  expect of(assessment.condition([checked(0, 0)], 3), estimated(4.0)) is none
  expect of(assessment.condition([checked(0, 0), checked(7, 700), stopped(8)], 3), none) is none
}

test "a tie goes to the smaller move, in either direction" {
  worth = estimated(80.0)
  expect after_ten_days(each(50, -50), worth) == :under_an_eighth
  expect after_ten_days(each(51, 150), worth) == in_full(lowered(1))
  expect after_ten_days(each(-51, -150), worth) == in_full(raised(1))
  expect after_ten_days(-151, worth) == in_full(raised(2))
}

test "advice is only cut short if it would have been over its limit" {
  expect after_ten_days(-805, estimated(8.0)) == in_full(raised(80))
  expect after_ten_days(-806, estimated(8.0)) == cut_short(raised(80))

  (eighths, most) = each((3, 6), (39, 78), (41, 80))
  worth = Worth { per_turn: 8.0, basis: :learned(adjustments: 2, eighths: eighths) }
  expect after_ten_days(10 * most, worth) == in_full(lowered(most))
  expect after_ten_days(10 * most + 10, worth) == cut_short(lowered(most))
}

// ## A clock with a steady pace, one of whose checks is wild

type Pace = Int where -3 <= it <= 3  // seconds gained in an hour
type Hours = Int where 6 <= it <= 168

// These all come before summer time does.
type Gaps = List<Hours> where it.size <= 4

test "however wild one check is, following the advice leaves a clock near its right rate" (
  pace: Pace,
  before: Gaps,
  wild_gap: Hours,
  wild: Offset,
  after: Gaps,
) {
  var log: List<Visit> = [checked(0, 0)], at = day(0)
  for i, hours in [120] + before + [wild_gap] + after {
    at += 1h * hours
    log.push(Visit { ..reset(0, if i == before.size + 1 { wild } else { pace * hours }), at })
  }

  // An eighth of a turn is worth 5 s/day.
  some(:turn(move, _)) = of(assessment.condition(log, 3), estimated(40.0)) else return
  new_rate = 24 * pace + if move.direction is :raise { 5 * move.eighths } else { -5 * move.eighths }

  // It may be misled by 20 s/day, and by half an eighth in rounding.
  expect new_rate.abs() <= 22
}
