// Says what a verdict rests on, and what would put the clock right.
import ../../share/clock_details { Details, PendulumLength }
import ../../share/condition { Condition }
import ../../share/rate { Rate }
import ../../share/regulation { Worth }
import ./words

pub fn reason(condition: Condition, details: Details) -> Text {
  match condition.verdict {
    :stopped => "It was found stopped, and nobody has reported restarting it."
    :unknown => "A rate needs two time checks in a row since any stoppage or adjustment, at least six hours apart and with no change of summer time between them."
    :keeping_time => "It's within the {details.tolerance} s a day that's allowed for it."
    :gaining | :losing => "It has {drift(condition)}."
    :only_looks_right => "It has {drift(condition)}, which {condition.resets} resets have hidden."
  }
}

fn drift(condition: Condition) -> Text {
  verb = if condition.gain > 0 { "gained" } else { "lost" }
  "{verb} {words.amount(condition.gain)} in {words.span(condition.measured_over)}"
}

pub fn worth(known: Worth?) -> Text {
  Worth { per_turn, basis } = known
    else return "A turn's worth isn't known yet. That takes an adjustment that goes as expected, or else both the thread pitch and the pendulum's length."
  source = match basis {
    :estimated => "estimated from the thread pitch and the pendulum's length"
    :learned(adjustments, _) => "learned from {adjustments.with_noun("adjustment", "adjustments")}"
  }

  "A turn of the nut is worth {per_turn} s/day, {source}."
}

pub fn remedy(condition: Condition, details: Details) -> Text? {
  if condition.verdict is :keeping_time { return none }
  rate = try condition.rate
  movement = if rate > 0.0 { "Lowering" } else { "Raising" }
  length = details.pendulum_mm else return "{movement} the bob a little should correct it."
  "{movement} the bob by about {bob_travel(rate, length).to_fixed(2)} mm should correct it."
}

// A pendulum's period goes as the square root of its length, so the length has to change by twice
// the fraction of a day that the clock is out.
fn bob_travel(rate: Rate, length: PendulumLength) -> F64 {
  seconds_a_day = F64(rate.units.abs()) / 10.0
  2.0 * F64(length) * seconds_a_day / 86_400.0
}

// Clockmakers reckon a millimetre on a seconds pendulum at 43 seconds a day.
expect bob_travel(-43.5, 994).to_fixed(2) == "1.00"
