// Regulating a clock by its rating nut, as the server works it out and the page shows it.
import ./rate { Rate }
import ./report { Direction, Move }

pub table Outcome | label: Str {
  as_expected     | "As expected"
  wrong_way       | "Went the wrong way"
  no_clear_effect | "No clear effect"
  not_measured    | "Not measured"
}

// What one adjustment did. A rate is given even if it isn't firm.
pub data Adjustment { at: Moment, move: Move?, before: Rate?, after: Rate?, outcome: Outcome }

// `eighths` is the total of those adjustments' turns.
pub type Basis = estimated | learned(adjustments: Int, eighths: Int)

// How much one turn of the nut changes the rate.
pub data Worth { per_turn: Rate, basis: Basis } where per_turn > 0.0

pub type Advice =
  | check_again          // The rate isn't firm.
  | look_for_mistake     // The recent stretches disagree.
  | move_bob(Direction)  // A turn's worth isn't known.
  | under_an_eighth
  | turn(move: Move, is_cut_short: Bool)
