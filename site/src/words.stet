// Puts the figures into a keeper's words.
import time { YearMonth }
import zone
import ../../share/condition { Condition, Winding }
import ../../share/czech_time
import ../../share/rate { Rate }
import ../../share/report { Direction, Move, Offset }

// Gives the size of a number of seconds, without its sign.
pub fn amount(seconds: Int) -> Text {
  match (seconds.abs() / 60, seconds.abs() % 60) {
    (0, rest) => "{rest} s"
    (minutes, 0) => "{minutes} min"
    (minutes, rest) => "{minutes} min {rest} s"
  }
}

pub fn offset(seconds: Int) -> Text {
  if seconds == 0 { return "exactly right" }
  "{amount(seconds)} {if seconds > 0 { "fast" } else { "slow" }}"
}

pub fn dial(seconds: Offset?) -> Text {
  if seconds is some(known) { offset(known) } else { "—" }
}

fn sign(number: Int) -> Str {
  if number > 0 { "+" } else if number < 0 { "−" } else { "" }
}

pub fn daily(rate: Rate?) -> Text {
  if rate is some(known) { "{sign(known.units)}{known.abs()} s/day" } else { "—" }
}

pub fn drift(seconds: Int?) -> Text {
  if seconds is some(known) { "{sign(known)}{known.abs()} s" } else { "—" }
}

const fractions: [Str] = ["", "⅛", "¼", "⅜", "½", "⅝", "¾", "⅞"]

// Gives a number of turns, such as 1⅜.
pub fn turns(eighths: Size) -> Text {
  (whole, fraction) = (eighths / 8, fractions[eighths % 8])
  if 0 < eighths < 8 { "{fraction}" } else { "{whole}{fraction}" }
}

pub fn turns_in_full(eighths: Size) -> Text {
  match eighths {
    4 => "½ a turn"
    1..=7 => "{turns(eighths)} of a turn"
    8 => "1 turn"
    else => "{turns(eighths)} turns"
  }
}

pub table moved(direction: Direction) -> Str {
  :raise => "Raised"
  :lower => "Lowered"
}

pub fn move(made: Move) -> Text { "{moved(made.direction)} {turns(made.eighths)}" }

pub fn span(length: Duration) -> Text {
  if length < 48h { (length / 1h).with_noun("hour", "hours") } else { days((length + 12h) / 24h) }
}

pub fn days(count: Int) -> Text { count.with_noun("day", "days") }

pub fn month(shown: YearMonth) -> Text { zone.format("%B %Y", shown.first_day().start_of_day()) }

pub fn rate_period(condition: Condition) -> Text? {
  from = try condition.measured_from
  "Over {span(condition.measured_over)} measured since {czech_time.full_date(from)}"
}

pub fn resets_period(condition: Condition) -> Text {
  if not condition.is_whole_run and condition.measured_from is some(from) {
    "After the visit on {czech_time.full_date(from)}"
  } else {
    "Since any stoppage or adjustment"
  }
}

pub fn due(winding: Winding) -> Text {
  match winding.days_left {
    0 => "Due today"
    1 => "Due tomorrow"
    left if left > 0 => "Due in {days(left)}"
    late => "{days(-late)} overdue"
  }
}

pub fn last_wound(winding: Winding) -> Text {
  day = winding.last_wound else return "No winding reported yet"
  "Last wound {zone.format("%-d %b %Y", day.start_of_day())}"
}

expect [0, 59, -60, 125].map(offset)
  == ["exactly right", "59 s fast", "1 min slow", "2 min 5 s fast"]

expect daily(-0.4) == "−0.4 s/day" and daily(0.0) == "0.0 s/day" and daily(12.0) == "+12.0 s/day"
expect drift(-126) == "−126 s" and drift(0) == "0 s" and drift(210) == "+210 s"
expect [1, 2, 3, 4, 5, 6, 7, 8, 11, 80].map(it => turns(it)).join(" ") == "⅛ ¼ ⅜ ½ ⅝ ¾ ⅞ 1 1⅜ 10"
expect span(30h) == "30 hours" and span(167h) == "7 days"
