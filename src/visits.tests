import time
import ../share/report { Eighths, Report, StrikeScope }
import ./assessment
import ./runs
import ./state { Reading, Strike }

// Day 0 is Friday 15 January 2027, at 09:00 in Czech time.
pub fn day(number: Int) -> Moment { Moment.from_seconds(1_800_000_000) + 24h * number }

// A visit that's made by hand is in the winter of day 0, whatever its own day, unless a test says.
pub const winter = czech_time.season(day(0))
pub const summer = czech_time.season(day(100))

pub fn checked(number: Int, offset: Offset) -> Visit {
  Visit { at: day(number), finding: :running(offset), season: winter }
}

pub fn reset(number: Int, offset: Offset, to: Offset = 0) -> Visit {
  Visit { ..checked(number, offset), hands: :set_to(to) }
}

pub fn adjusted(number: Int, offset: Offset) -> Visit {
  Visit { ..checked(number, offset), is_adjusted: true }
}

pub fn wound(number: Int) -> Visit {
  Visit { at: day(number), finding: :not_checked, is_wound: true, season: winter }
}

pub fn stopped(number: Int) -> Visit {
  Visit { at: day(number), finding: :stopped, season: winter }
}

pub fn restarted(number: Int) -> Visit { Visit { ..stopped(number), hands: :set_to(0) } }

pub fn raised(eighths: Eighths) -> Move { Move { direction: :raise, eighths } }
pub fn lowered(eighths: Eighths) -> Move { Move { direction: :lower, eighths } }

fn full_entry(scope: StrikeScope?, at: Moment = day(0)) -> Entry {
  report = Report {
    finding: :running(45),
    hands_set_to: -5,
    is_adjusted: true,
    move: raised(4),
    is_wound: true,
  }

  Entry {
    number: 1,
    reading: Reading { report, made_at: at, entered_at: day(300), author_id: "josef" },
    strike: scope.map(it => Strike {
      scope: it,
      reason: "Misread",
      restorer_id: "eva",
      at: day(301),
    }),
  }
}

test "a strike takes away a reading's figures, or all of it" {
  whole = Visit { ..reset(0, 45, to: -5), is_adjusted: true, move: raised(4), is_wound: true }
  expect from_log([full_entry(none)]) == [whole]
  expect from_log([full_entry(:figures)])
    == [Visit { ..whole, finding: :not_checked, hands: :set_to_unknown, move: none }]
  expect from_log([full_entry(:everything)]).is_empty()
}

test "a visit knows whether it was in summer time" {
  (march_27, march_28) = (full_entry(none, at: day(71)), full_entry(none, at: day(72)))
  expect from_log([march_27, march_28]).map(visit => visit.season) == [winter, summer]
}

test "the first visit keeps its figures, however early it is" {
  expect from_log([full_entry(none, at: Moment.epoch() - 1s)])[0].found() == 45
}

// ## Corrections

// Readings as they're saved, with none of the refusals that checking in makes.
pub data Book { entries: List<Entry> = [] }
pub type When = typed(Moment) | just_now(Moment)

pub fn Book.add(edit self, when: When, report: Report, struck: StrikeScope? = none) {
  (made_at, entered_at) = match when {
    :typed(at) => (at, at + 24h)
    :just_now(at) => (at, at)
  }

  @entries.push(Entry {
    ..full_entry(struck),
    number: @entries.size + 1,
    reading: Reading { report, made_at, entered_at, author_id: "josef" },
  })
}

pub fn Book.visits(self) -> List<Visit> {
  from_log(@entries.sorted_by(entry => entry.reading.made_at))
}

const wrong_reset = Report { finding: :running(700), hands_set_to: 500 }
const right_reset = Report { finding: :running(70), hands_set_to: 0 }
const only_a_look = Report { finding: :running(70) }

test "a reset that's noted again in a correction counts once" {
  var book = Book {}
  book.add(each(When.typed(day(1)), When.just_now(day(1) + 59s)), wrong_reset, struck: :figures)
  book.add(:typed(day(1)), right_reset)
  expect assessment.condition(book.visits(), 3).resets == 1
}

test "work that a correction leaves out still counts, however often it's corrected" {
  var book = Book {}
  book.add(:just_now(day(0) + 5s), Report { ..wrong_reset, is_wound: true }, struck: :figures)
  book.add(:just_now(day(0) + 9s), Report { ..only_a_look, is_adjusted: true }, struck: :figures)
  book.add(:typed(day(0)), Report { finding: :running(7) }, struck: :figures)
  work = Visit { ..wound(0), hands: :set_to_unknown, is_adjusted: true }
  expect book.visits() == [work]

  book.add(:typed(day(0)), only_a_look)
  expect book.visits() == [Visit { ..work, finding: :running(70) }]
}

test "a corrected visit has only its correction's turns" {
  var book = Book {}
  book.add(
    :typed(day(0)),
    Report { ..only_a_look, is_adjusted: true, move: raised(4) },
    struck: :figures,
  )
  (is_adjusted, move) = each<(Bool, Move?)>((true, lowered(2)), (true, none), (false, none))
  book.add(:typed(day(0)), Report { ..only_a_look, is_adjusted, move })
  expect book.visits() == [Visit { ..adjusted(0, 70), move }]
}

test "a correction that reads a time from a stopped clock leaves it going, after a stoppage" {
  var book = Book {}
  book.add(:typed(day(0)), Report { finding: :running(0) })
  book.add(:typed(day(7)), Report { finding: :stopped }, struck: :figures)
  book.add(:typed(day(7)), only_a_look)
  now = assessment.condition(book.visits(), 3)
  expect now.verdict is :unknown and now.dial == 70 and now.resets == 0

  book.add(:typed(day(14)), Report { finding: :running(77) })
  expect runs.all(book.visits()).map(run => run.rate()) == [none, 1.0]
}

test "a check-in made just now, or typed for another minute, corrects nothing" {
  var book = Book {}
  book.add(:typed(day(0)), wrong_reset, struck: :figures)
  later = each(When.just_now(day(0)), When.just_now(day(0) + 30s), When.typed(day(0) + 1m))
  book.add(later, right_reset)
  expect book.visits().map(visit => visit.hands) == [:set_to_unknown, :set_to(0)]
}

test "a reading doesn't correct one that was entered after it" {
  var book = Book {}
  book.add(:typed(day(0)), right_reset)
  book.add(:just_now(day(0) + 30s), wrong_reset, struck: :figures)
  expect book.visits().map(visit => visit.hands) == [:set_to(0), :set_to_unknown]
}

test "a reading between two that one correction joins keeps its work, but not its figures" {
  var book = Book {}
  book.add(:just_now(day(0) + 10s), wrong_reset, struck: :figures)
  book.add(:just_now(day(0) + 20s), Report {
    ..only_a_look,
    is_wound: true,
    is_adjusted: true,
    move: raised(4),
  })

  book.add(:just_now(day(0) + 30s), wrong_reset, struck: :figures)
  book.add(:just_now(day(0) + 40s), Report { finding: :running(0) })
  book.add(:typed(day(0)), right_reset)
  expect book.visits() == [
    reset(0, 70),
    Visit { ..wound(0), at: day(0) + 20s, is_adjusted: true },
    Visit { ..checked(0, 0), at: day(0) + 40s },
  ]
}

test "a reading from autumn's second hour can be corrected, and stays after those of the first" {
  first_half_past = time.parse("2026-10-25T00:30:00Z") else panic("that's a time")
  var book = Book {}
  book.add(:just_now(first_half_past + 15m), only_a_look)
  book.add(:just_now(first_half_past + 1h + 20s), wrong_reset, struck: :figures)
  book.add(:typed(first_half_past), right_reset)
  expect book.visits() == [
    Visit { ..checked(0, 70), at: first_half_past + 15m, season: none },
    Visit { ..reset(0, 70), at: first_half_past, season: none },
  ]
}

type Second = Int where 0 <= it < 60

// An attempt at a report, with any figures at all, and perhaps without the work.
data Slip { found: Offset, left: Offset, move: Move?, notes_work: Bool }

fn mistyped(right: Report, slip: Slip) -> Report {
  if not slip.notes_work { return Report { finding: :running(slip.found) } }
  Report {
    ..right,
    finding: if right.finding is :stopped { :stopped } else { :running(slip.found) },
    hands_set_to: right.hands_set_to.map(_ => slip.left),
    move: if right.is_adjusted { slip.move } else { none },
  }
}

// `just_now` is how far past the minute the first slip was made, unless its time was typed.
// `stray` is a reading for the same time that's struck out whole.
data Story { right: Report, slips: List<Slip>, just_now: Second?, stray: Report? }

test "visits that are corrected in full are as if they'd been entered rightly" (
  stories: List<Story>,
) {
  var corrected = Book {}, faultless = Book {}
  for week, story in stories {
    at = day(7 * week)
    for attempt, slip in story.slips {
      when: When = if attempt == 0 and story.just_now is some(second) {
        :just_now(at + 1s * second)
      } else {
        :typed(at)
      }

      corrected.add(when, mistyped(story.right, slip), struck: :figures)
      if story.stray is some(stray) { corrected.add(:typed(at), stray, struck: :everything) }
    }
  }

  for week, story in reverse stories {
    corrected.add(:typed(day(7 * week)), story.right)
    faultless.add(:typed(day(7 * week)), story.right)
  }

  expect corrected.visits() == faultless.visits()
  expect faultless.visits().size == stories.size
}

type Small = Int where -30 <= it <= 30
type Work = look | wind | reset(Small) | restart(Small)
type Step = check_in(Work) | mistype(Work) | correct(notes_reset: Bool)

// What's known of a visit to the perfect clock, without its figures.
data Trace {
  is_found_known: Bool = false,
  is_left_known: Bool = false,
  is_moved: Bool = false,
  is_stopped: Bool = false,
  is_mistyped: Bool = false,
}

// What a day's steps leave known, by the rules in NOTES.md.
fn traces(steps: [Step]) -> List<Trace> {
  var known = List<Trace>()
  for step in steps {
    match step {
      :check_in(work) | :mistype(work) => known.push(Trace {
        is_found_known: step is :check_in(:look | :reset(_)),
        is_left_known: step is :check_in(_) and work is not :wind,
        is_moved: work is :reset(_) | :restart(_),
        is_stopped: work is :restart(_),
        is_mistyped: step is :mistype(_),
      })
      :correct(notes_reset) => {
        first = known.find_where(it => it.is_mistyped) else continue
        last = known.find_last_where(it => it.is_mistyped) else continue
        was_moved = known.any(it => it.is_mistyped and it.is_moved)
        was_stopped = known.any(it => it.is_mistyped and it.is_stopped)
        for i in first..=last {
          known[i] = Trace { is_moved: known[i].is_moved and not known[i].is_mistyped }
        }

        known[first] = Trace {
          is_found_known: not was_stopped,
          is_left_known: notes_reset or not was_moved,
          is_moved: notes_reset or was_moved,
        }
      }
    }
  }

  known
}

// The first and the last day of each stretch that has to be measured.
fn measurable_days(days: [List<Step>]) -> List<(Int, Int)> {
  var spans = List<(Int, Int)>(), known_on: Int? = none
  for today, steps in days {
    for seen in traces(steps) {
      if seen.is_found_known
          and known_on is some(from)
          and from < today
          and czech_time.season(day(from)) == czech_time.season(day(today)) {
        spans.push((from, today))
      }

      if seen.is_left_known { known_on = today } else if seen.is_moved { known_on = none }
    }
  }

  spans
}

// Each day's steps fall within one minute, where their order is easiest to lose.
test "a perfect clock shows no drift, whatever is reset, mistyped and corrected" (
  days: List<List<Step>>,
) {
  var book = Book {}, dial: Small = 0
  for number, steps in days {
    // What the day's uncorrected readings should have said between them.
    var owed: Report? = none
    for i, step in steps {
      match step {
        :check_in(work) | :mistype(work) => {
          right = match work {
            :look => Report { finding: :running(dial) }
            :wind => Report { finding: :not_checked, is_wound: true }
            :reset(to) => Report { finding: :running(dial), hands_set_to: to }
            :restart(to) => Report { finding: :stopped, hands_set_to: to }
          }

          (now, on_arrival) = (day(number) + 10ms * i, copy dial)
          if work is :reset(to) | :restart(to) { dial = to }
          if step is :check_in(_) {
            book.add(:just_now(now), right)
          } else {
            slip = Slip { found: 700, left: -500, move: none, notes_work: true }
            book.add(:just_now(now), mistyped(right, slip), struck: :figures)
            owed = Report { finding: owed?.finding else :running(on_arrival), hands_set_to: dial }
          }
        }
        :correct(notes_reset) => if owed.take() is some(right) {
          said = if notes_reset { right } else { Report { finding: right.finding } }
          book.add(:typed(day(number)), said)
        }
      }
    }
  }

  log = book.visits()
  day_of = log.map(visit => (visit.at - day(0)) / 24h)
  measured = runs.all(log).flat_map(run => run.stretches)
  expect measured.all(stretch => stretch.gain == 0)
  expect measured.map(it => (day_of[it.from], day_of[it.to])) == measurable_days(days)
}
