// How a clock is keeping, as the server works it out and the page shows it.
import time
import ./rate { Rate }
import ./report { Offset }

// The most urgent is first.
pub table Verdict  | label: Str {
  stopped          | "Stopped"
  only_looks_right | "Only looks right"
  gaining          | "Gaining"
  losing           | "Losing"
  unknown          | "No rate yet"
  keeping_time     | "Keeping time"
}

// The rate, the gain and the resets are those of the current run's recent stretches.
pub data Condition {
  verdict: Verdict,
  rate: Rate?,
  gain: Int,
  measured_over: time.Seconds,
  measured_from: Moment?,  // when the earliest of them began
  is_whole_run: Bool,      // Until they make 28 days, `resets` has all of the run's.
  resets: Int,
  checks_disagree: Bool,  // Leaving out one of the stretches would change the rate by too much.
  dial: Offset?,          // how the hands were last left
  last_checked: Moment?,
}

pub data Winding { last_wound: time.Date?, due: time.Date, days_left: Int }

pub fn Winding.is_overdue(self) -> Bool { @days_left < 0 }
