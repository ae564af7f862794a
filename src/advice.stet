// What to do to the nut of a clock that isn't keeping time.
import ../share/condition { Condition }
import ../share/rate { Rate, is_firm }
import ../share/regulation { Advice, Worth }
import ../share/report { Direction, Move, most_eighths }

pub fn of(condition: Condition, worth: Worth?) -> Advice? {
  claim is_advice_for(condition, worth, result)
  claim if result is some(given) { does_no_harm(given, condition.rate, worth) }

  if condition.verdict is :keeping_time { return none }
  rate = try condition.rate
  if condition.checks_disagree { return :look_for_mistake }
  if not is_firm(condition.gain, condition.measured_over) { return :check_again }

  direction: Direction = if rate > 0.0 { :lower } else { :raise }
  known = worth else return :move_bob(direction)
  needed = rate.units.abs().mul_div(8, known.per_turn.units, :half_down)
    else panic("no dial drifts that far")
  if needed == 0 { return :under_an_eighth }

  eighths = min(needed, limit(known))
  :turn(move: Move { direction, eighths }, is_cut_short: eighths < needed)
}

// A worth that's learned from small moves is too rough to be trusted with a large one.
fn limit(worth: Worth) -> Int {
  match worth.basis {
    :estimated => most_eighths
    :learned(_, eighths) => min(2 * eighths, most_eighths)
  }
}

// ## What's proved

// The limits here are those in NOTES.md, written out so that a slip in a constant would show.
pub spec fn is_advice_for(condition: Condition, worth: Worth?, shown: Advice?) -> Bool {
  rate = condition.rate else return shown is none
  if condition.verdict is :keeping_time { return shown is none }
  if condition.checks_disagree { return shown == :look_for_mistake }
  if condition.measured_over < 120h and condition.gain is -60..=60 { return shown == :check_again }

  direction: Direction = if rate.units > 0 { :lower } else { :raise }
  known = worth else return shown == :move_bob(direction)
  most = if known.basis is :learned(_, total) and total < 40 { 2 * total } else { 80 }
  match shown {
    some(:under_an_eighth) => is_enough(0, rate, known)
    some(:turn(move, is_cut_short)) => move.direction == direction
      and move.eighths <= most
      and not is_enough(move.eighths - 1, rate, known)
      and is_cut_short != is_enough(move.eighths, rate, known)
      and (move.eighths == most or not is_cut_short)
    else => false
  }
}

// Whether another eighth would bring the rate no nearer zero.
spec fn is_enough(eighths: Int, rate: Rate, worth: Worth) -> Bool {
  16 * rate.units.abs() <= (2 * eighths + 1) * worth.per_turn.units
}

// Whatever the rule and its rounding, a keeper who follows the advice doesn't make the clock worse.
pub spec fn does_no_harm(given: Advice, rate: Rate?, worth: Worth?) -> Bool {
  now = rate?.units else return false
  match given {
    :check_again | :look_for_mistake | :under_an_eighth => true
    :move_bob(direction) => if direction is :raise { now <= 0 } else { now >= 0 }
    :turn(move, _) => {
      per_turn = worth?.per_turn.units else return false
      eighths_up = if move.direction is :raise { Int(move.eighths) } else { -move.eighths }
      (if move.direction is :raise { now < 0 } else { now > 0 })
        and (8 * now + eighths_up * per_turn).abs() < (8 * now).abs()
    }
  }
}
