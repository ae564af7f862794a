// A simulated clock that really drifts, whose keeper reports late, mistypes and corrects. What the
// app should say is worked out from the clock itself. The only code of the app's that it shares is
// czech_time, for dates and seasons, which share/czech_time.tests compares with the law.
import time { YearMonth }
import server/scenarios { wait }
import ../share/clock_details { Details, Tolerance }
import ../share/condition { Condition, Verdict }
import ../share/czech_time
import ../share/month { MonthLine }
import ../share/rate { Rate }
import ../share/regulation { Adjustment, Advice, Outcome, Worth }
import ../share/report { Direction, Move, Offset, Report, StrikeScope }
import ./account { signed_in }
import ./adjustments
import ./advice
import ./assessment
import ./board
import ./charts
import ./main { play }
import ./months
import ./readings
import ./runs
import ./scenes { Cast, cast, change_setup }
import ./visits { Book, day, raised }
import ./worth

type Pace = Int where -3 <= it <= 3  // seconds gained in an hour
type Hours = Int where 1 <= it <= 100
type Setting = Int where -90 <= it <= 90
type Work = nothing | reset(Setting) | adjust(Pace, Move?) | restart(Setting, Pace)

// All but the first are mistyped, and have their figures struck.
type Fate = right | never_corrected | corrected | corrected_twice | corrected_without_work

// `stray` was meant for another clock, and is struck out whole.
data Call {
  after: Hours,
  skips_check: Bool,
  work: Work,
  is_wound: Bool,
  is_late: Bool,
  fate: Fate,
  wrong_figure: Offset,
  stray: Report?,
}

// A pace of 1 is just within this.
const tolerance: Tolerance = 24

// A turn of this nut is estimated at 54 seconds a day.
const details = Details {
  town: "Telč",
  building: "Town hall",
  tolerance,
  pendulum_mm: 1_000,
  pitch_mm: 1.25,
}

// ## What really happens

// `watched` has the first and last hour of each part of the run that the reports which stand let
// anyone measure.
data TrueRun { pace: Pace, watched: List<(Int, Int)> = [], reset_at: List<Int> = [] }

fn TrueRun.hours(self) -> Int { @watched.sum(((from, to)) => to - from) }

fn TrueRun.rate(self) -> Rate? {
  if @hours() == 0 { none } else { Rate.units(@pace * 240) }
}

fn TrueRun.is_firm(self) -> Bool { @hours() >= 120 or @pace.abs() * @hours() > 60 }

// Forgets the oldest part for as long as 28 days are left. With that many, it also forgets the
// resets up to their start.
fn TrueRun.lately(self) -> TrueRun {
  var run = copy self
  while run.watched.first() is some((from, to)) and run.hours() - (to - from) >= 28 * 24 {
    run.watched.remove(0)
  }

  if run.hours() >= 28 * 24 {
    run.reset_at = @reset_at.filter(hour => hour > run.watched[0].0)
  }

  run
}

// `run` is the position of the run that it ended, and `move` is what the reports that stand say.
data Turning { hour: Int, run: Size, move: Move? }

// Times are in hours from the start. `known_at` is when the log last said how the hands were left,
// unless something has been done since.
data Movement {
  start: Moment,
  going: TrueRun,
  ended: List<TrueRun> = [],
  turnings: List<Turning> = [],
  hour: Int = 0,
  dial: Offset = 0,
  known_at: Int? = none,
  last_left: Offset? = none,
  checked_at: Int? = none,
  wound_at: Int? = none,
}

// Returns what the keeper ought to report.
fn Movement.visit(edit self, call: Call) -> Report {
  @hour += call.after
  @dial += @going.pace * call.after
  if call.is_wound { @wound_at = @hour }

  var right = Report { finding: :not_checked, is_wound: call.is_wound, note: "Called in" }
  if call.work is :restart(_, _) {
    right.finding = :stopped
  } else if not call.skips_check {
    right.finding = :running(@dial)
    if call.fate is not :never_corrected { @read_dial() }
  }

  match call.work {
    :nothing => {}
    :reset(_) => @going.reset_at.push(@hour)
    :adjust(_, _) => if @known_at != @hour { @known_at = none }
    :restart(_, _) => @checked_at = @hour
  }

  if call.work is :adjust(_, move) {
    (right.is_adjusted, right.move) = (true, move)
    is_lost = call.fate is :never_corrected | :corrected_without_work
    @turnings.push(Turning {
      hour: @hour,
      run: @ended.size,
      move: if is_lost { none } else { move },
    })
  }

  if call.work is :adjust(pace, _) | :restart(_, pace) {
    @ended.push(replace(edit @going, TrueRun { pace }))
  }

  if call.work is :reset(to) | :restart(to, _) {
    (@dial, right.hands_set_to, @known_at, @last_left) = (to, to, @hour, to)
    if call.fate is :never_corrected | :corrected_without_work {
      (@known_at, @last_left) = (none, none)
    }
  }

  right
}

fn Movement.read_dial(edit self) {
  if @known_at is some(since) and @hour - since >= 6 {
    (was, now) = (czech_time.season(@start + 1h * since), czech_time.season(@start + 1h * @hour))
    if was is not none and was == now { @going.watched.push((since, @hour)) }
  }

  (@known_at, @checked_at, @last_left) = (@hour, @hour, @dial)
}

// Each run's rate, and the time that it's measured over.
fn Movement.runs(self) -> List<(Rate?, Duration)> {
  (@ended + [@going]).map(run => (run.rate(), 1h * run.hours()))
}

// Each run has one pace, so a month that's all in one run has that run's rate.
fn Movement.months(self) -> List<MonthLine> {
  all = @ended + [@going]
  ends = all.flat_map(run => run.watched.map(((_, to)) => @month_at(to)))
  (some(first), some(last)) = (ends.first(), ends.last()) else return []
  first.through(last).reversed().map(month => {
    var parts = all.map(run => TrueRun {
      pace: run.pace,
      watched: run.watched.filter(((_, to)) => @month_at(to) == month),
    })

    parts.retain(part => part.hours() > 0)
    if parts.is_empty() { return MonthLine { month } }
    MonthLine {
      month,
      measured_over: 1h * parts.sum(part => part.hours()),
      gain: parts.sum(part => part.pace * part.hours()),
      rate: if parts is [only] { only.rate() } else { none },
      is_rough: parts is [only] and not only.is_firm(),
    }
  })
}

fn Movement.month_at(self, hour: Int) -> YearMonth {
  czech_time.date(@start + 1h * hour).year_month()
}

fn Movement.condition(self) -> Condition {
  lately = @going.lately()
  Condition {
    verdict: @verdict(),
    rate: @going.rate(),
    gain: lately.pace * lately.hours(),
    measured_over: 1h * lately.hours(),
    measured_from: lately.watched.first().map(((from, _)) => @start + 1h * from),
    is_whole_run: lately.hours() < 28 * 24,
    resets: lately.reset_at.size,
    checks_disagree: false,  // A run has one pace, so any of its stretches give the same rate.
    dial: @last_left,
    last_checked: @checked_at.map(hour => @start + 1h * hour),
  }
}

fn Movement.verdict(self) -> Verdict {
  lately = @going.lately()
  (pace, hours, resets) = (lately.pace, lately.hours(), lately.reset_at.size)
  if hours == 0 { return :unknown }
  if pace is -1..=1 { return :keeping_time }
  if @last_left is some(-60..=60) and pace.abs() * hours > 60 and resets >= 2 {
    return :only_looks_right
  }

  if pace > 0 { :gaining } else { :losing }
}

fn Movement.adjustments(self) -> List<Adjustment> {
  all = @ended + [@going]
  @turnings.map(turning => {
    (before, after) = (all[turning.run], all[turning.run + 1])
    outcome: Outcome = match turning.move?.direction {
      none => :not_measured
      some(_) if not before.is_firm() or not after.is_firm() => :not_measured
      some(_) if after.pace == before.pace => :no_clear_effect
      some(:raise) if after.pace > before.pace => :as_expected
      some(:lower) if after.pace < before.pace => :as_expected
      else => :wrong_way
    }

    at = @start + 1h * turning.hour
    Adjustment { at, move: turning.move, before: before.rate(), after: after.rate(), outcome }
  })
}

fn Movement.worth(self) -> Worth {
  var count = 0, tenths = 0, eighths = 0
  for it in @adjustments().reversed() {
    Adjustment { move: some(move), before: some(before), after: some(after), .. } = it else continue
    if it.outcome is not :as_expected or count == 3 { continue }
    count += 1
    tenths += (after.units - before.units).abs()
    eighths += move.eighths
  }

  if count == 0 { return Worth { per_turn: 54.0, basis: :estimated } }
  per_turn = Rate.units((16 * tenths + eighths) / (2 * eighths))
  Worth { per_turn, basis: :learned(adjustments: count, eighths: eighths) }
}

// Turns the nut an eighth at a time, for as long as that helps.
fn Movement.advice(self) -> Advice? {
  if @verdict() is :unknown | :keeping_time { return none }
  if not @going.lately().is_firm() { return :check_again }

  Worth { per_turn, basis } = @worth()
  var needed = 0, error = 8 * 240 * @going.pace.abs()
  while (error - per_turn.units).abs() < error {
    needed += 1
    error -= per_turn.units
  }

  if needed == 0 { return :under_an_eighth }
  var eighths = min(needed, 80)
  if basis is :learned(_, total) { eighths = min(eighths, 2 * total) }
  direction: Direction = if @going.pace < 0 { :raise } else { :lower }
  :turn(move: Move { direction, eighths }, is_cut_short: eighths != needed)
}

// ## What's reported

data CheckIn { hour: Int, is_typed: Bool = true, report: Report, struck: StrikeScope? = none }

// The first is the keeper's first try, and any others correct it.
fn attempts(call: Call, hour: Int, right: Report) -> List<CheckIn> {
  wrong = Report {
    ..right,
    finding: if right.finding is :running(_) { :running(call.wrong_figure) } else { right.finding },
    hands_set_to: right.hands_set_to.map(_ => call.wrong_figure),
    move: if right.is_adjusted { raised(77) } else { none },
  }

  slip = CheckIn { hour, report: wrong, struck: :figures }
  in_full = CheckIn { hour, report: right }
  without_work = CheckIn { hour, report: Report { finding: right.finding, note: "Corrected" } }
  match call.fate {
    :right => [in_full]
    :never_corrected => [slip]
    :corrected => [slip, in_full]
    :corrected_twice => [slip, slip, in_full]
    :corrected_without_work => [slip, without_work]
  }
}

// Returns the check-ins in the order that they're entered. Late reports and corrections come after
// the last visit, and work backward from it.
fn Movement.keep(edit self, calls: [Call]) -> List<CheckIn> {
  var prompt = List<CheckIn>(), late = List<CheckIn>()
  for call in calls {
    right = @visit(call)
    if call.stray is some(stray) {
      report = Report { ..stray, note: "For another clock" }
      prompt.push(CheckIn { hour: @hour, is_typed: false, report, struck: :everything })
    }

    var owed = attempts(call, @hour, right)
    if not call.is_late { prompt.push(CheckIn { ..owed.remove(0), is_typed: false }) }
    late = owed + late
  }

  prompt + late
}

// ## What the app makes of it

// More than this could take the dial over six hours out, which no report can say.
type Calls = List<Call> where it.size <= 70

test "a drifting clock gets its true rates, whatever is late, struck and corrected" (
  pace: Pace,
  calls: Calls,
) {
  expect_true_rates(pace, calls)
}

// Drawn calls seldom leave a run unbroken for 28 days.
test "so does one that goes for months with no stoppage or adjustment" (pace: Pace, drawn: Calls) {
  expect_true_rates(pace, drawn.map(call => Call {
    ..call,
    after: max(call.after, 101 - call.after),
    work: if call.work is :reset(_) { call.work } else { :nothing },
  }))
}

// Nor do they often leave both sides of an adjustment firm.
test "so does one that's regulated again and again" (
  pace: Pace,
  drawn: Calls,
  moves: List<(Pace, Move)>,
) {
  var calls = drawn.map(call => Call {
    ..call,
    after: max(call.after, 101 - call.after),
    skips_check: false,
    work: if call.work is :reset(_) { call.work } else { :nothing },
  })

  for i, (new_pace, move) in moves {
    if 3 * i + 2 < calls.size { calls[3 * i + 2].work = :adjust(new_pace, move) }
  }

  expect_true_rates(pace, calls)
}

fn expect_true_rates(pace: Pace, calls: [Call]) {
  start = day(65)  // Summer time begins a week later.
  var movement = Movement { start, going: TrueRun { pace } }, book = Book {}
  for entry in movement.keep(calls) {
    at = start + 1h * entry.hour
    book.add(if entry.is_typed { :typed(at) } else { :just_now(at) }, entry.report, entry.struck)
  }

  log = book.visits()
  expect runs.all(log).map(run => (run.rate(), run.length())) == movement.runs()
  expect adjustments.all(log) == movement.adjustments()
  expect months.lines(log) == movement.months()

  (keeping, per_turn) =
    (assessment.condition(log, tolerance), worth.of(adjustments.all(log), details))
  expect keeping == movement.condition()
  expect per_turn == movement.worth() and advice.of(keeping, per_turn) == movement.advice()
}

type FewCalls = List<Call> where it.size <= 10

test "the server's board and charts tell the truth about a drifting clock" (
  pace: Pace,
  calls: FewCalls,
) with scenarios {
  play(() => { _ = keep_on_server(pace, calls) })
}

// Drawn calls seldom end in a long run, so this one is written out.
test "a clock only looks right, though none of its resets was reported rightly at the time"
    with scenarios {
  play(() => {
    reset = Call {
      after: 24,
      skips_check: false,
      work: :reset(0),
      is_wound: false,
      is_late: true,
      fate: :right,
      wrong_figure: 700,
      stray: Report { finding: :stopped },
    }

    fates = [
      Fate.corrected,
      :never_corrected,
      :corrected,
      :corrected_without_work,
      :corrected_twice,
    ]
    calls = [reset] + fates.map(fate => Call { ..reset, is_late: false, fate })
    found = keep_on_server(2, calls)

    // Only the first and the fourth day are known at both ends.
    expect found is Condition { verdict: :only_looks_right, gain: 96, resets: 6, .. }
    expect found.rate == 48.0 and found.measured_over == 48h
  })
}

// Makes the calls' reports to the server, and expects its answers to be the true ones.
fn keep_on_server(pace: Pace, calls: [Call]) -> Condition {
  Cast { restorer, telc, .. } = cast()
  change_setup(restorer, telc, setup => { setup.details = details })
  start = Clock.now().round_down(1h)
  var movement = Movement { start, going: TrueRun { pace } }, person = restorer
  for index, entry in movement.keep(calls) {
    at = start + 1h * entry.hour
    if at > Clock.now() {
      wait(at + 20s - Clock.now())
      person = signed_in("restorer")  // The last session may have run out.
    }

    // Every time is typed, since one made just now would be off the hour and blur the lengths.
    person.send(Server.readings.check_in(telc, entry.report, czech_time.minute(at)))
    if entry.struck is some(scope) {
      person.send(Server.readings.strike_out(telc, index + 1, scope, "Wrong"))
    }
  }

  charted: List<(Rate?, Duration)> =
    person.send(Server.charts.runs_of(telc)).map(run => (run.rate, run.measured_over))
  expect charted == if calls.is_empty() { [] } else { movement.runs() }

  [summary] = person.send(Server.board.list()) else panic("there's one clock")
  expect summary.condition == movement.condition()
  expect person.send(Server.adjustments.newest_first(telc)) == movement.adjustments().reversed()
  expect person.send(Server.months.newest_first(telc)) == movement.months()
  expect summary.worth == movement.worth() and summary.advice == movement.advice()
  expect summary.winding.due
    == czech_time.date(start + 1h * (movement.wound_at else 0)).plus_days(7)
  summary.condition
}
