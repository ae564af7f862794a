// What someone reports after a visit to a clock.

// Seconds fast, or slow if it's negative. A twelve-hour dial can't be more than six hours out.
pub type Offset = Int where -21_600 <= it <= 21_600, "A dial can't be more than six hours out."

pub type Note = Text where it.char_count() <= 500, "Keep the note to 500 characters."

// How the clock was on arrival, before anything was touched.
pub type Finding = running(Offset) | stopped | not_checked

pub type Direction = raise | lower

// Turns of the rating nut are counted in eighths.
pub const most_eighths = 80

pub type Eighths = Int where 1 <= it <= most_eighths, "Give from ⅛ to 10 turns."

// Which way the bob is moved, and by how much of the nut.
pub data Move { direction: Direction, eighths: Eighths }

pub data Report {
  finding: Finding,
  hands_set_to: Offset? = none,  // Setting a stopped clock's hands also restarts it.
  is_adjusted: Bool = false,
  is_wound: Bool = false,
  note: Note = "",
  move: Move? = none,  // An adjustment without one is of unknown size.
} where move is none or is_adjusted, "Only an adjustment of the pendulum has turns."

pub fn Report.says_nothing(self) -> Bool {
  @finding is :not_checked
    and @hands_set_to is none
    and not @is_adjusted
    and not @is_wound
    and @note.is_blank()
}

// How much of a reading the restorer has struck out. If only its figures are, the work that it
// notes still stands, so that a reset beside a mistyped figure isn't taken for drift.
pub type StrikeScope = figures | everything

pub type StrikeReason = Text
  where not it.is_blank() and it.char_count() <= 300, "Say why, in up to 300 characters."
