import ../share/report { Report, StrikeScope }
import ./state { Reading, Strike }

// Day 0 is Friday 15 January 2027, at 09:00 in Czech time.
pub fn day(number: Int) -> Moment { Moment.from_seconds(1_800_000_000) + 24h * number }

pub fn checked(number: Int, offset: Offset) -> Visit {
  Visit { at: day(number), finding: :running(offset) }
}

pub fn reset(number: Int, offset: Offset, to: Offset = 0) -> Visit {
  Visit { ..checked(number, offset), hands: :set_to(to) }
}

pub fn adjusted(number: Int, offset: Offset) -> Visit {
  Visit { ..checked(number, offset), is_adjusted: true }
}

pub fn wound(number: Int) -> Visit {
  Visit { at: day(number), finding: :not_checked, is_wound: true }
}

pub fn stopped(number: Int) -> Visit { Visit { at: day(number), finding: :stopped } }
pub fn restarted(number: Int) -> Visit { Visit { ..stopped(number), hands: :set_to(0) } }

fn full_entry(scope: StrikeScope?, at: Moment = day(0)) -> Entry {
  report = Report { finding: :running(45), hands_set_to: -5, is_adjusted: true, is_wound: true }
  Entry {
    number: 1,
    reading: Reading { report, made_at: at, entered_at: day(300), author_id: "josef" },
    strike: scope.map(it => Strike {
      scope: it,
      reason: "Misread",
      restorer_id: "eva",
      at: day(301),
    }),
  }
}

test "a strike takes away a reading's figures, or all of it" {
  whole = Visit { ..reset(0, 45, to: -5), is_adjusted: true, is_wound: true }
  expect from_log([full_entry(none)]) == [whole]
  expect from_log([full_entry(:figures)])
    == [Visit { ..whole, finding: :not_checked, hands: :set_to_unknown }]
  expect from_log([full_entry(:everything)]).is_empty()
}

test "a visit knows whether it was in summer time" {
  (march_27, march_28) = (full_entry(none, at: day(71)), full_entry(none, at: day(72)))
  expect from_log([march_27, march_28]).map(visit => visit.is_summer_time) == [false, true]
}
