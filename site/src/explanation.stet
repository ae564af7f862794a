// Says what a verdict rests on, and what would put the clock right.
import ../../share/clock_details { Details, PendulumLength }
import ../../share/condition { Condition }
import ../../share/rate { Rate }
import ../../share/regulation { Worth }
import ../../share/report { Direction }
import ../../src/board { Summary }
import ./words

pub fn reason(condition: Condition, details: Details) -> Text {
  match condition.verdict {
    :stopped => "It was found stopped, and nobody has reported restarting it."
    :unknown => "A rate needs two time checks in a row since any stoppage or adjustment, at least six hours apart and with no change of summer time between them."
    :keeping_time => "It's within the {details.tolerance} s a day that's allowed for it."
    :gaining | :losing => "It has {drift(condition)}."
    :only_looks_right => "It has {drift(condition)}, which {condition.resets} resets have hidden."
  }
}

fn drift(condition: Condition) -> Text {
  verb = if condition.gain > 0 { "gained" } else { "lost" }
  "{verb} {words.amount(condition.gain)} in {words.span(condition.measured_over)}"
}

pub fn worth(known: Worth?) -> Text {
  Worth { per_turn, basis } = known
    else return "A turn's worth isn't known yet. That takes an adjustment that goes as expected, or else both the thread pitch and the pendulum's length."
  source = match basis {
    :estimated => "estimated from the thread pitch and the pendulum's length"
    :learned(adjustments, _) => "learned from {adjustments.with_noun("adjustment", "adjustments")}"
  }

  "A turn of the nut is worth {per_turn} s/day, {source}."
}

pub fn remedy(clock: Summary) -> Text? {
  match try clock.advice {
    :check_again => "It's too soon to be sure of the rate, so leave the nut alone and check again."
    :look_for_mistake =>
      "The recent checks disagree, so leave the nut alone and look through the log for a mistake."
    :move_bob(direction) => by_length(direction, try clock.condition.rate, clock.details)
    :under_an_eighth => "Less than an eighth of a turn is needed."
    :turn(move, is_cut_short) => {
      verb = if move.direction is :raise { "Raise" } else { "Lower" }
      more = if is_cut_short { " More may be needed." } else { "" }
      "{verb} the bob by {words.turns_in_full(move.eighths)}.{more}"
    }
  }
}

fn by_length(direction: Direction, rate: Rate, details: Details) -> Text {
  movement = if direction is :raise { "Raising" } else { "Lowering" }
  length = details.pendulum_mm else return "{movement} the bob a little should correct it."
  "{movement} the bob by about {bob_travel(rate, length).to_fixed(2)} mm should correct it."
}

// A pendulum's period goes as the square root of its length, so the length has to change by twice
// the fraction of a day that the clock is out.
fn bob_travel(rate: Rate, length: PendulumLength) -> F64 {
  seconds_a_day = F64(rate.units.abs()) / 10.0
  2.0 * F64(length) * seconds_a_day / 86_400.0
}

// Clockmakers reckon a millimetre on a seconds pendulum at 43 seconds a day.
expect bob_travel(-43.5, 994).to_fixed(2) == "1.00"
