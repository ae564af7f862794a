import ../share/report { Move, Offset }
import ./visits { checked, day, lowered, raised, reset, restarted, wound }

// Finds the clock this far out, sets it right and turns the nut.
pub fn turned(number: Int, offset: Offset, move: Move?) -> Visit {
  Visit { ..reset(number, offset), is_adjusted: true, move }
}

fn outcomes(log: [Visit]) -> List<Outcome> { all(log).map(it => it.outcome) }

test "it takes a change of 2.0 s a day to tell which way an adjustment went" {
  (found, if_raised, if_lowered) = each<(Offset, Outcome, Outcome)>(
    (-126, :as_expected, :wrong_way),
    (-127, :no_clear_effect, :no_clear_effect),
    (-153, :no_clear_effect, :no_clear_effect),
    (-154, :wrong_way, :as_expected),
  )
  expect outcomes([checked(0, 0), turned(7, -140, raised(4)), checked(14, found)]) == [if_raised]
  expect outcomes([checked(0, 0), turned(7, -140, lowered(4)), checked(14, found)]) == [if_lowered]
}

test "each rate has to rest on 120 hours, or on more than a minute of drift" {
  (length, gain, outcome) = each<(Duration, Offset, Outcome)>(
    (120h, 0, :as_expected),
    (120h - 1m, 60, :not_measured),
    (24h, -60, :not_measured),
    (119h, 61, :as_expected),
    (119h, -61, :as_expected),
  )
  later = Visit { ..checked(7, gain), at: day(7) + length }
  expect outcomes([checked(0, 0), turned(7, -700, raised(4)), later]) == [outcome]

  earlier = Visit { ..checked(7, 0), at: day(7) - length }
  expect outcomes([earlier, turned(7, gain, raised(4)), checked(14, 700)]) == [outcome]
}

test "a stoppage isn't listed, and neither rate reaches across one" {
  before = [checked(0, 0), reset(7, 700), restarted(8)]
  after = [reset(22, -56), restarted(23), checked(30, 700)]
  expect all(before + [turned(15, -140, raised(4))] + after) == [
    Adjustment { at: day(15), move: raised(4), before: -20.0, after: -8.0, outcome: :as_expected },
  ]
}

test "the rate after takes whole stretches, until they make 28 days" {
  log = [checked(0, 0), turned(7, -140, raised(4))]
  expect all(log + [reset(35, 28), reset(42, 700)])[0].after == 1.0
  short = Visit { ..reset(35, 28), at: day(35) - 1m }
  expect all(log + [short, reset(42, 700), reset(49, 7_000)])[0].after == 20.8
}

test "two adjustments with no check between them are both unmeasured" {
  second = Visit { ..wound(8), hands: :set_to(0), is_adjusted: true, move: raised(2) }
  expect outcomes([checked(0, 0), turned(7, -140, raised(4)), second, checked(15, 0)])
    == [:not_measured, :not_measured]
}
