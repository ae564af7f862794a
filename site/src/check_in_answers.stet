// What the check-in form asks. Keepers say "fast" or "slow", so that nobody has to guess a sign.
import calls
import zone { LocalTime }
import ../../share/report { Direction, Eighths, Move, Note, Offset, Report }

pub table Found | label: Str {
  fast          | "Fast"
  right         | "Exactly right"
  slow          | "Slow"
  stopped       | "Stopped"
  not_checked   | "Didn't check"
}

pub table Left | label: Str {
  right        | "Exactly right"
  fast         | "Fast"
  slow         | "Slow"
}

pub type Seconds = Int where 0 <= it <= 21_600, "Enter from 0 to 21,600 seconds, with no sign."

pub data Answers {
  found: Found,
  found_by: Seconds?,
  is_reset: Bool,
  left: Left = :right,
  left_by: Seconds?,
  is_adjusted: Bool,
  direction: Direction?,
  eighths: Eighths?,
  is_wound: Bool,
  note: Note,
  earlier: LocalTime?,
}

pub fn Answers.report(self) -> Report {
  Report {
    finding: match @found {
      :fast => :running(given(@found_by))
      :right => :running(0)
      :slow => :running(-given(@found_by))
      :stopped => :stopped
      :not_checked => :not_checked
    },
    hands_set_to: if @is_reset { @left_offset() } else { none },
    is_adjusted: @is_adjusted,
    move: if @is_adjusted { @move() } else { none },
    is_wound: @is_wound,
    note: @note,
  }
}

fn Answers.left_offset(self) -> Offset {
  match @left {
    :right => 0
    :fast => given(@left_by)
    :slow => -given(@left_by)
  }
}

fn Answers.move(self) -> Move? {
  match (@direction, @eighths) {
    (some(direction), some(eighths)) => Move { direction, eighths }
    (none, none) => none
    else => fail calls.invalid("Say both which way the bob went and by how many turns, or neither.")
  }
}

fn given(seconds: Seconds?) -> Seconds { seconds else fail calls.invalid("Say how many seconds.") }
