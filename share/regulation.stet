// Regulating a clock by its rating nut, as the server works it out and the page shows it.
import ./rate { Rate }
import ./report { Move }

pub table Outcome | label: Str {
  as_expected     | "As expected"
  wrong_way       | "Went the wrong way"
  no_clear_effect | "No clear effect"
  not_measured    | "Not measured"
}

// What one adjustment did. A rate is given even if it isn't firm.
pub data Adjustment { at: Moment, move: Move?, before: Rate?, after: Rate?, outcome: Outcome }
