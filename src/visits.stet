// What a clock's log says once the restorer's strikes are allowed for. Every figure in the app is
// worked out from these visits, and never from the readings themselves.
import ../share/czech_time
import ../share/report { Finding, Offset }
import ./access { Entry }

pub type Hands = untouched | set_to(Offset) | set_to_unknown

pub data Visit {
  at: Moment,
  finding: Finding,
  hands: Hands = :untouched,
  is_adjusted: Bool = false,
  is_wound: Bool = false,
  is_summer_time: Bool = false,
}

// How far out the hands were on arrival, if that's known.
pub fn Visit.found(self) -> Offset? {
  if @finding is :running(offset) { offset } else { none }
}

// How far out the hands were on leaving, if that's known.
pub fn Visit.left(self) -> Offset? {
  match @hands {
    :untouched => @found()
    :set_to(offset) => offset
    :set_to_unknown => none
  }
}

pub fn from_log(entries: [Entry]) -> List<Visit> { entries.filter_map(what_stands) }

fn what_stands(entry: Entry) -> Visit? {
  spec said = entry.reading.report
  claim (result is none) == (entry.strike?.scope == :everything)

  // A figure that's struck out is never used.
  claim if result is some(kept) and entry.strike is not none {
    kept.finding is not :running(_) and kept.hands is not :set_to(_)
  }

  // Striking out figures never hides a reset, a stoppage or an adjustment.
  claim if result is some(kept) {
    (kept.hands is :untouched) == (said.hands_set_to is none)
      and (kept.finding is :stopped) == (said.finding is :stopped)
      and kept.is_adjusted == said.is_adjusted
  }

  if entry.strike?.scope == :everything { return none }
  (report, is_struck) = (entry.reading.report, entry.strike is not none)
  Visit {
    at: entry.reading.made_at,
    finding: if is_struck and report.finding is :running(_) {
      :not_checked
    } else {
      report.finding
    },
    hands: match report.hands_set_to {
      none => :untouched
      some(_) if is_struck => :set_to_unknown
      some(offset) => :set_to(offset)
    },
    is_adjusted: report.is_adjusted,
    is_wound: report.is_wound,
    is_summer_time: czech_time.is_summer_time(entry.reading.made_at),
  }
}
