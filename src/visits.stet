// What a clock's log says once strikes and corrections are allowed for. Every figure in the app is
// worked out from these visits, and never from the readings themselves.
import zone { LocalTime }
import ../share/czech_time { Season }
import ../share/report { Finding, Move, Offset }
import ./access { Entry, are_numbered_apart }
import ./corrections {
  Event, corrects, could_correct, counts, gives_place, is_among, is_extent_of, is_last_word,
  is_noted, is_original, is_settled_before, is_visit_of, notes, place_of, speaks_for,
}
import ./stretches { ending_at, is_measurable }

part proofs/placed_visits
part proofs/log

pub type Hands = untouched | set_to(Offset) | set_to_unknown

pub data Visit {
  at: Moment,
  finding: Finding,
  hands: Hands = :untouched,
  is_adjusted: Bool = false,
  move: Move? = none,
  is_wound: Bool = false,
  season: Season?,
}

// How far out the hands were on arrival, if that's known.
pub fn Visit.found(self) -> Offset? {
  claim every offset: Offset { (result == offset) == (@finding == :running(offset)) }

  if @finding is :running(offset) { offset } else { none }
}

// How far out the hands were on leaving, if that's known.
pub fn Visit.left(self) -> Offset? {
  claim every offset: Offset {
    (result == offset)
      == (@hands == :set_to(offset) or (@hands is :untouched and @finding == :running(offset)))
  }

  match @hands {
    :untouched => @found()
    :set_to(offset) => offset
    :set_to_unknown => none
  }
}

// When a reading was made, and its number, which settles a tie.
pub type Place = (Moment, Int)

// A visit, and where it goes in the log. It's what stands of a reading and of any that it corrects.
// A correction takes their places, from `first` to `last`, since its typed minute could put it
// ahead of a reset that really came first. `latest` is the last to be entered, which only the
// proofs need.
data PlacedVisit { visit: Visit, first: Place, last: Place, latest: ProofOnly<Entry> }

// The visits are in the order that they were made.
pub fn from_log(entries: [Entry]) -> List<Visit> {
  proved require are_numbered_apart(entries)
  claim is_log_of(entries, placed_in_order(entries), result)

  // These don't rest on the rules for corrections, so they would catch a mistake in those.
  claim loses_no_work(entries, result) and invents_no_work(entries, result)
  claim every visit in result { has_no_struck_figure(entries, visit) }
  claim is_in_time_order(entries, result)
  claim every visit in result { visit.season == czech_time.season(visit.at) }

  placed = placed_in_order(entries)
  var log = List<Visit>(), reached: Place? = none
  for at, current in placed {
    invariant log.size == at and every i in 0..at { log[i] == visit_at(placed, i) }
    invariant every i in 0..at { reached is some(end) and placed[i].last <= end }
    invariant reached is none or any i in 0..at { placed[i].last == reached }

    // Nobody can say where a figure belongs that was read in the middle of another visit.
    is_inside = reached is some(end) and current.first < end
    log.push(if is_inside { current.visit.without_figures() } else { current.visit })
    reached = max(reached else current.last, current.last)
  }

  proof log_does_no_harm(entries, placed, log)
  log
}

fn placed_in_order(entries: [Entry]) -> List<PlacedVisit> {
  proved require are_numbered_apart(entries)
  claim are_visits_of(entries, result) and are_in_order(result)

  placed_visits(entries).sorted_by(it => it.first)
}

// A typed reading corrects those entered before it for the same minute whose figures are struck.
fn placed_visits(entries: [Entry]) -> List<PlacedVisit> {
  proved require are_numbered_apart(entries)
  claim are_visits_of(entries, result)

  as_entered = entries.sorted_by(it => it.number)
  proof reordering_keeps_entries(entries, as_entered)

  var standing = List<PlacedVisit>(), uncorrected = Map<LocalTime, List<PlacedVisit>>()
  spec var next = -(1 << 63)  // The readings with lower numbers have been dealt with.
  for at, entry in as_entered {
    invariant every i in 0..as_entered.size { (as_entered[i].number < next) == (i < at) }
    invariant are_piled(entries, next, standing, uncorrected)

    spec before = Piles { next, standing, uncorrected }
    prove is_next(entries, next, entry)
    proof skipping_keeps_piles(entries, before, entry)
    spec next = entry.number + 1

    visit = what_stands(entry) else continue
    minute = czech_time.minute(visit.at)
    struck = if entry.reading.is_typed() { uncorrected.swap_remove(minute) else [] } else { [] }
    newest = joined(struck, entry, visit)
    proof takes_what_it_corrects(entries, before.next, entry, struck)
    proof joins_work(entries, struck, entry, visit, newest)
    proof joins_places(entries, struck, entry, visit, newest)

    if entry.strike is none {
      standing.push(newest)
    } else {
      uncorrected.get_or_insert(minute, []).push(newest)
    }

    proof adding_keeps_piles(entries, before, newest, standing, uncorrected)
  }

  proof piles_are_complete(entries, next, standing, uncorrected)
  standing + uncorrected.values().flat_map(it => it)
}

// `visit` is what stands of `entry`, which corrects the visits in `struck`, if there are any.
fn joined(struck: [PlacedVisit], entry: Entry, visit: Visit) -> PlacedVisit {
  place = (visit.at, entry.number)
  PlacedVisit {
    visit: corrected(struck.map(it => it.visit), visit),
    first: struck.map(it => it.first).min() else place,
    last: struck.map(it => it.last).max() else place,
    latest: proof_only(entry),
  }
}

// Makes one visit of a correction and what stands of the readings that it corrects.
fn corrected(struck: [Visit], correction: Visit) -> Visit {
  spec was_stopped = struck.any(it => it.finding is :stopped)
  spec was_reset = struck.any(it => it.hands is not :untouched)

  // Its time and figures are the correction's, unless a stoppage or a reset leaves one unknown.
  claim result.at == correction.at and result.season == correction.season
  claim result.move == correction.move
  claim result.found() == if was_stopped { none } else { correction.found() }
  claim result.left()
    == if was_reset and correction.hands is :untouched { none } else { correction.left() }

  // Work counts if any of them notes it. Only a restart is ever taken for granted.
  claim (result.finding is :stopped) == (was_stopped or correction.finding is :stopped)
  claim result.is_adjusted == (correction.is_adjusted or any it in struck { it.is_adjusted })
  claim result.is_wound == (correction.is_wound or any it in struck { it.is_wound })
  claim if was_reset or correction.hands is not :untouched {
    result.hands is not :untouched
  } else {
    result.hands is :untouched or was_stopped
  }

  is_stopped = struck.any(it => it.finding is :stopped)
  Visit {
    ..correction,
    finding: if is_stopped { :stopped } else { correction.finding },
    hands: match (correction.hands, correction.finding) {
      (:untouched, _) if struck.any(it => it.hands is not :untouched) => :set_to_unknown
      // A stopped clock is going again once a time is read from it.
      (:untouched, :running(offset)) if is_stopped => :set_to(offset)
      else => correction.hands
    },
    is_adjusted: correction.is_adjusted or struck.any(it => it.is_adjusted),
    is_wound: correction.is_wound or struck.any(it => it.is_wound),
  }
}

fn what_stands(entry: Entry) -> Visit? {
  spec said = entry.reading.report
  claim (result is none) == (entry.strike?.scope == :everything)

  // A reading that isn't struck passes on its own figures.
  claim if result is some(kept) and entry.strike is none {
    kept.finding == said.finding
      and kept.move == said.move
      and if said.hands_set_to is some(offset) { kept.hands == :set_to(offset) }
  }

  // A figure that's struck out is never used.
  claim if result is some(kept) and entry.strike is not none {
    kept.finding is not :running(_) and kept.hands is not :set_to(_) and kept.move is none
  }

  // Striking out figures never hides a reset, a stoppage, an adjustment or a winding.
  claim if result is some(kept) {
    (kept.hands is :untouched) == (said.hands_set_to is none)
      and (kept.finding is :stopped) == (said.finding is :stopped)
      and kept.is_adjusted == said.is_adjusted
      and kept.is_wound == said.is_wound
  }

  // Its time is when it was made, and not when it was entered or struck.
  claim if result is some(kept) {
    kept.at == entry.reading.made_at and kept.season == czech_time.season(kept.at)
  }

  if entry.strike?.scope == :everything { return none }
  report = entry.reading.report
  visit = Visit {
    at: entry.reading.made_at,
    finding: report.finding,
    hands: if report.hands_set_to is some(offset) { :set_to(offset) } else { :untouched },
    is_adjusted: report.is_adjusted,
    move: report.move,
    is_wound: report.is_wound,
    season: czech_time.season(entry.reading.made_at),
  }

  if entry.strike is none { visit } else { visit.without_figures() }
}

fn Visit.without_figures(self) -> Visit {
  Visit {
    ..self,
    finding: if @finding is :running(_) { :not_checked } else { @finding },
    hands: if @hands is :set_to(_) { :set_to_unknown } else { @hands },
    move: none,
  }
}

// ## What's proved

spec fn is_true_visit(entries: [Entry], it: PlacedVisit) -> Bool {
  is_among(entries, it.latest)
    and is_visit_of(entries, it.latest, it.visit)
    and is_extent_of(entries, it.latest, it.first, it.last)
}

spec fn are_apart(placed: [PlacedVisit]) -> Bool {
  every j in 0..placed.size {
    every i in 0..j { placed[i].latest.number != placed[j].latest.number }
  }
}

// Each visit is there exactly once, and is what the rules in corrections.stet give.
spec fn are_visits_of(entries: [Entry], placed: [PlacedVisit]) -> Bool {
  (every it in placed {
    is_true_visit(entries, it) and is_last_word(entries, it.latest)
  })
    and (every entry in entries {
      if is_last_word(entries, entry) {
        any it in placed { it.latest.number == entry.number }
      }
    })
    and are_apart(placed)
}

spec fn are_in_order(placed: [PlacedVisit]) -> Bool {
  every j in 0..placed.size {
    every i in 0..j { placed[i].first <= placed[j].first }
  }
}

// Whether an earlier visit was still going on when this one began.
spec fn is_inside_another(placed: [PlacedVisit], position: Int) -> Bool {
  require 0 <= position < placed.size

  any i in 0..position { placed[position].first < placed[i].last }
}

spec fn visit_at(placed: [PlacedVisit], position: Int) -> Visit {
  require 0 <= position < placed.size

  visit = placed[position].visit
  if not is_inside_another(placed, position) { return visit }
  Visit {
    ..visit,
    finding: if visit.finding is :stopped { :stopped } else { :not_checked },
    hands: if visit.hands is :untouched { :untouched } else { :set_to_unknown },
    move: none,
  }
}

// The log has just the visits that the readings tell of, in the order of their first readings.
spec fn is_log_of(entries: [Entry], placed: [PlacedVisit], log: [Visit]) -> Bool {
  are_visits_of(entries, placed)
    and are_in_order(placed)
    and log.size == placed.size
    and every i in 0..log.size { log[i] == visit_at(placed, i) }
}

spec fn Visit.shows(self, event: Event) -> Bool {
  match event {
    :reset => @hands is not :untouched
    :stoppage => @finding is :stopped
    :adjustment => @is_adjusted
    :winding => @is_wound
  }
}

spec fn Visit.shares_minute(self, entry: Entry) -> Bool {
  czech_time.minute(@at) == czech_time.minute(entry.reading.made_at)
}

spec fn loses_no_work(entries: [Entry], log: [Visit]) -> Bool {
  every entry in entries {
    every event: Event {
      if entry.strike?.scope != :everything and notes(entry, event) {
        any visit in log { visit.shares_minute(entry) and visit.shows(event) }
      }
    }
  }
}

// Only the restart of a stopped clock is ever taken for granted.
spec fn invents_no_work(entries: [Entry], log: [Visit]) -> Bool {
  every visit in log {
    every event: Event {
      if visit.shows(event) and not (event is :reset and visit.finding is :stopped) {
        any entry in entries {
          entry.strike?.scope != :everything and visit.shares_minute(entry) and notes(entry, event)
        }
      }
    }
  }
}

// Each of the visit's figures is in a reading for that very time which isn't struck.
spec fn has_no_struck_figure(entries: [Entry], visit: Visit) -> Bool {
  (visit.found() is none and visit.left() is none and visit.move is none) or any entry in entries {
    said = entry.reading.report
    entry.strike is none
      and entry.reading.made_at == visit.at
      and (if visit.found() is some(found) { said.finding == :running(found) })
      and (if visit.move is some(move) { said.move == move })
      and (if visit.left() is some(left) {
        said.hands_set_to == left or (said.hands_set_to is none and said.finding == :running(left))
      })
  }
}

// Times never go backward, unless a visit is in the minute of a reading with struck figures.
spec fn is_in_time_order(entries: [Entry], log: [Visit]) -> Bool {
  every j in 0..log.size {
    every i in 0..j {
      log[i].at <= log[j].at or any entry in entries {
        entry.strike?.scope == :figures
          and (log[i].shares_minute(entry) or log[j].shares_minute(entry))
      }
    }
  }
}

// From the readings to the drift: if a reset, a stoppage or an adjustment came after one visit was
// over and before another began, nothing is measured from the one to the other. A correction is
// left out, since its time is only typed, and the reading that it corrects says when it was.
pub proof fn nothing_is_measured_across(
  entries: [Entry],
  entry: Entry,
  event: Event,
  from: Size,
  to: Size,
) {
  require are_numbered_apart(entries) and is_among(entries, entry) and is_original(entries, entry)
  require entry.strike?.scope != :everything and event is not :winding and notes(entry, event)
  claim if is_measurable(from_log(entries), from, to) {
    placed = placed_in_order(entries)
    not (placed[from].last < place_of(entry) < placed[to].first)
  }

  work_interrupts(entries, placed_in_order(entries), from_log(entries), entry, event, from, to)
}

// Summer time is kept all through a stretch or not at all, so no change falls inside one.
pub proof fn no_stretch_crosses_summer_time(entries: [Entry], to: Size, at: Moment) {
  require are_numbered_apart(entries) and to < from_log(entries).size

  spec log = from_log(entries)
  claim if ending_at(log, to) is some(stretch) and log[stretch.from].at <= at <= log[to].at {
    czech_time.is_summer(at) == czech_time.is_summer(log[to].at)
  }
}
